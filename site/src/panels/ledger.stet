// Each leg written out across the page, where it's easier to read, and whether each side is held.
import icons { Icon }
import ../game
import ../keys
import ../rules/balance { left_support, right_support }
import ../rules/legs { LegState, leg_state, reading }

pub view Ledger() {
  land = game.landing.land

  <section class="ledger" aria-label="Legs">
    <Side name="Left" from={0} to={land.center} is_held={left_support(game.landing) is not none}/>
    if not land.hangers[land.center].is_empty() {
      <div class="side">
        <h3>"Center" <small>"Neither side"</small></h3>
        <LegButton column={land.center}/>
      </div>
    }
    <Side
      name="Right"
      from={land.center + 1}
      to={land.hangers.size}
      is_held={right_support(game.landing) is not none}
    />
  </section>
}

view Side(name: Str, from: Int, to: Int, is_held: Bool) {
  <div class="side" class.held={is_held}>
    <h3>
      {name} <small>
        if is_held { "Held" } else { "Needs a word" }
      </small>
    </h3>
    for column in from..to { <LegButton column={column}/> }
  </div>
}

view LegButton(column: Int) {
  state = leg_state(game.landing, column) else return
  text = if state == :over_water {
    game.landing.land.hangers[column]
  } else {
    reading(game.landing, column)
  }

  <button
    class="leg plain {state.name}"
    aria-label="{text}, {describe(state)}"
    aria-current={game.cursor?.column == column}
    on.click={
      game.choose_leg(column)
      if event.click_count > 0 { keys.take_focus() }
    }
  >
    <span class="reading">{text}</span>
    match state {
      :over_water => <Icon name={icons.waves}/>
      :unfinished => {}
      :unsound => <Icon name={icons.x}/>
      :sound => <Icon name={icons.check}/>
    }
  </button>
}

table describe(state: LegState) -> Str {
  :over_water => "over water"
  :unfinished => "unfinished"
  :unsound    => "not a word"
  :sound      => "sound"
}

// The strip below the picture: the helm, the hold and the other buttons.
import icons { Icon }
import ../game
import ../keys
import ../rules/balance { is_perfect }
import ./advice { Advice }
import ./hold { Hold }
import ./presses { absorb_echo }

pub view Controls() {
  // A click leaves the keys to the game. Someone who tabbed to a button keeps their place.
  <div
    class="console"
    class.away={game.is_down}
    on.click={if event.click_count > 0 and not game.is_down { keys.take_focus() }}
  >
    <Advice/>
    <Helm/>
    <Hold/>
    <div class="actions">
      <Control label="Undo" disabled={not game.can_undo} on.click={game.undo_step()}>
        <Icon name={icons.undo_2}/>
      </Control>
      <Control
        label="Empty the gaps"
        disabled={game.landing.is_bare()}
        on.click={game.clear_gaps()}
      >
        <Icon name={icons.eraser}/>
      </Control>
      <Control
        label="Hint"
        disabled={not game.can_hint}
        on.click={
          game.take_hint()
          absorb_echo(event)
        }
      >
        <Icon name={icons.lightbulb}/>
      </Control>
      <button
        class="land gold"
        class.ready={is_perfect(game.landing)}
        on.click={
          game.land()
          absorb_echo(event)
        }
      >
        "Land"
      </button>
    </div>
  </div>
}

view Helm() {
  <div class="helm" role="group" aria-label="Helm">
    <Nudge label="Slide left" right={-1}><Icon name={icons.arrow_left}/></Nudge>
    <Nudge label="Lower" up={-1}><Icon name={icons.arrow_down}/></Nudge>
    <Nudge label="Raise" up={1}><Icon name={icons.arrow_up}/></Nudge>
    <Nudge label="Slide right" right={1}><Icon name={icons.arrow_right}/></Nudge>
  </div>
}

view Nudge(label: Str, right: Int = 0, up: Int = 0, children: view()) {
  <Control label={label} disabled={not game.can_nudge(right, up)} on.click={game.nudge(right, up)}>
    children()
  </Control>
}

view Control(label: Str, children: view(), ...button) {
  <button class="control" aria-label={label} data-tip={label} ...>children()</button>
}

// The gaps between the hanging letters and the spires. The origin is the kingdom's.
import ../carry
import ../game
import ../rules/landing { Slot }
import ../rules/legs { is_sound, leg_state, reading }
import ./block { Block }
import ./frame { cell, left_of }

pub view Gaps() {
  for column, hanger in game.landing.land.hangers key column {
    state = leg_state(game.landing, column) else continue
    <g class="gap {state.name}" data-column={column}>
      for row in 0..game.landing.gap(column) {
        <Cell slot={Slot { column, row }} y={(hanger.size + row) * cell}/>
      }
    </g>
  }
}

// The keyboard reaches a cell through the ledger and the hold, so this is only for a pointer.
view Cell(slot: Slot, y: Int) {
  tile = game.landing.tile_at(slot)
  is_cursor = if carry.carried is some(carried) {
    carried.target == slot
  } else {
    game.cursor == slot
  }

  <g
    role="presentation"
    class="slot"
    class.cursor={is_cursor}
    class.lifted={tile is not none and carry.carried?.tile == tile}
    transform="translate({left_of(slot.column)} {y})"
    on.pointerdown={carry.lift(event, tile)}
    on.pointermove={}
    on.click={if carry.is_tap(event) { game.choose(slot) }}
  >
    <rect id="slot-{slot.column}-{slot.row}" fill="transparent" width={cell} height={cell}/>
    <rect class="socket" x="5" y="3" width={cell - 10} height={cell - 6} rx="5"/>
    if game.landing.letter_at(slot) is some(letter) {
      <g class="filling" key={letter}><Block letter={letter} material={:ivory} x={0} y={0}/></g>
    }
    if is_cursor {
      <rect class="ring" x="3" y="1" width={cell - 6} height={cell - 2} rx="6"/>
    }
  </g>
}

// A glow behind each sound leg, from the kingdom down to the ground.
pub view Pillars() {
  for column in 0..game.landing.land.hangers.size if is_sound(game.landing, column) {
    height = reading(game.landing, column).size * cell
    <rect class="pillar" x={left_of(column)} y="-4" width={cell} height={height + 6} rx="6"/>
  }
}

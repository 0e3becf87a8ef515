// The spare letters. One that is in a gap leaves its outline here, which calls it back. One that
// is in another kingdom isn't drawn.
import ../carry
import ../game

pub view Hold() {
  <div class="hold" role="group" aria-label="The hold">
    for tile in game.usable_tiles key tile {
      letter = game.landing.land.hold[tile]
      is_used = game.landing.tile_slots[tile] is not none
      <button
        class="spare plain"
        class.used={is_used}
        aria-label={if is_used { "Take back {Char(letter)}" } else { "Place {Char(letter)}" }}
        class.lifted={carry.carried?.tile == tile}
        on.pointerdown={carry.lift(event, tile)}
        on.pointermove={}
        on.click={if carry.is_tap(event) { press(tile) }}
      >
        "{Char(letter)}"
      </button>
    }
  </div>
}

// The tile that is being dragged, which follows the pointer.
pub view CarriedTile() {
  carried = carry.carried else return
  letter = game.landing.land.hold.get(carried.tile) else return

  <div
    class="spare carried"
    aria-hidden="true"
    style.left="{carried.x}px"
    style.top="{carried.y}px"
  >
    "{Char(letter)}"
  </div>
}

fn press(tile: Int) {
  if game.landing.tile_slots[tile] is some(slot) { game.choose(slot) } else { game.play_tile(tile) }
}

// The spare letters. One that is in a gap leaves its outline here, which calls it back.
import ../game

pub view Hold() {
  <div class="hold" role="group" aria-label="The hold">
    for tile, letter in game.landing.land.hold key tile {
      is_used = game.landing.places[tile] is not none
      <button
        class="spare plain"
        class.used={is_used}
        aria-label={if is_used { "Take back {Char(letter)}" } else { "Place {Char(letter)}" }}
        on.click={press(tile)}
      >
        "{Char(letter)}"
      </button>
    }
  </div>
}

fn press(tile: Int) {
  if game.landing.places[tile] is some(slot) { game.choose(slot) } else { game.play_tile(tile) }
}

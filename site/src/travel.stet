// Moves between landscapes, by changing the address that the game follows.
import router
import ./game
import ./keys
import ./rules/place { Place, seeds }
import ./rules/survey { Scale }

pub action go_to(place: Place) {
  restart if running

  if place != game.place { router.push("?land={place.code()}") }

  // A dialog that is closing hands the focus back to its button first.
  await next_draw()
  keys.take_focus()
}

pub fn somewhere_new(scale: Scale) -> Place { :uncharted(scale, Random.below(seeds)) }

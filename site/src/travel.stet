// Moves between landscapes, by changing the address that the game follows.
import router
import ./game
import ./keys
import ./rules/destination { Destination }
import ./rules/place { seeds }
import ./rules/survey { Scale }

pub action go_to(destination: Destination) {
  restart if running

  if destination != game.destination { router.push("?land={destination.code()}") }

  // A dialog that is closing hands the focus back to its button first.
  await next_draw()
  keys.take_focus()
}

pub fn somewhere_new(scale: Scale) -> Destination { :lone(:uncharted(scale, Random.below(seeds))) }

pub fn new_convoy() -> Destination { :convoy(Random.below(seeds)) }

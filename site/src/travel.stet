// Moves between landscapes, by changing the address that the game follows.
import router
import ./keys
import ./rules/place { Place, seeds }
import ./rules/survey { Scale }

pub fn go_to(place: Place) {
  router.push("?land={place.code()}")
  keys.take_focus()
}

pub fn explore(scale: Scale) { go_to(:uncharted(scale, Random.below(seeds))) }

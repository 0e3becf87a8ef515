// Decides whether the kingdom settles or tips when its weight comes onto its legs.
import ./landing { Landing }
import ./legs { is_sound, is_whole }

// A kingdom that tips turns on the sound leg that is nearest to its center. One that teeters has a
// sound leg only under the center itself, which counts for neither side.
pub type Outcome = stands | tips_left(pivot: Int) | tips_right(pivot: Int) | teeters | drops

pub type Stars = Int where 0 <= it <= 3

// The sound leg nearest to the center, on its left.
pub fn left_support(landing: Landing) -> Int? {
  claim (result is none) == every column in 0..landing.land.center { not is_sound(landing, column) }

  for column in reverse 0..landing.land.center {
    if is_sound(landing, column) { return column }
  }

  none
}

pub fn right_support(landing: Landing) -> Int? {
  claim (result is none) == every column in landing.land.center + 1..landing.land.hangers.size {
    not is_sound(landing, column)
  }

  for column in landing.land.center + 1..landing.land.hangers.size {
    if is_sound(landing, column) { return column }
  }

  none
}

pub fn outcome(landing: Landing) -> Outcome {
  spec center = landing.land.center
  spec columns = landing.land.hangers.size
  spec is_held_on_left = any column in 0..center { is_sound(landing, column) }
  spec is_held_on_right = any column in center + 1..columns { is_sound(landing, column) }
  claim (result == :stands) == (is_held_on_left and is_held_on_right)

  // It falls toward the side that has nothing under it.
  claim (result is :tips_left(_)) == (is_held_on_right and not is_held_on_left)
  claim (result is :tips_right(_)) == (is_held_on_left and not is_held_on_right)
  claim (result == :drops) == every column in 0..columns { not is_sound(landing, column) }

  // It turns on the last sound leg on the way to that side, so it never falls through one.
  claim if result is :tips_left(pivot) {
    is_sound(landing, pivot) and every column in 0..pivot { not is_sound(landing, column) }
  }

  claim if result is :tips_right(pivot) {
    is_sound(landing, pivot)
      and every column in pivot + 1..columns { not is_sound(landing, column) }
  }

  claim never panics
  claim terminates

  middle = landing.land.center
  is_center_sound = is_sound(landing, middle)
  match (left_support(landing), right_support(landing)) {
    (some(_), some(_)) => :stands
    (some(left), none) => :tips_right(if is_center_sound { middle } else { left })
    (none, some(right)) => :tips_left(if is_center_sound { middle } else { right })
    (none, none) => if is_center_sound { :teeters } else { :drops }
  }
}

// Letters hang from this column, and they bear no weight.
spec fn is_idle(landing: Landing, column: Int) -> Bool {
  landing.land.hangers.get(column) is some(hanger)
    and hanger.size > 0
    and not is_sound(landing, column)
}

// How many columns of hanging letters bear no weight.
pub fn idle_legs(landing: Landing) -> Int {
  claim result == range_list(0, landing.land.hangers.size).count(column => is_idle(landing, column))
  claim (result == 0) == every column, hanger in landing.land.hangers {
    hanger.is_empty() or is_sound(landing, column)
  }

  var count = 0
  for column, hanger in landing.land.hangers {
    if not hanger.is_empty() and not is_sound(landing, column) { count += 1 }
  }

  count
}

// The kingdom stands, and every leg is a word.
pub fn is_perfect(landing: Landing) -> Bool {
  outcome(landing) == :stands and idle_legs(landing) == 0
}

// Standing earns a star, and a kingdom with just one idle leg earns two.
pub fn stars(landing: Landing) -> Stars {
  claim (result > 0) == (outcome(landing) == :stands)
  claim (result == 3) == is_perfect(landing)
  claim (result == 2) == (outcome(landing) == :stands and idle_legs(landing) == 1)
  claim (result == 1) == (outcome(landing) == :stands and idle_legs(landing) >= 2)

  if outcome(landing) != :stands { return 0 }
  max(1, 3 - idle_legs(landing))
}

// Nothing stands on air: a kingdom that stands has, on each side, a column that is whole from its
// underside down to a spire.
pub proof fn stands_on_whole_legs(landing: Landing) {
  spec center = landing.land.center
  claim if outcome(landing) == :stands {
    any left in 0..center { is_whole(landing, left) }
      and any right in center + 1..landing.land.hangers.size { is_whole(landing, right) }
  }
}

// Making one more word never costs a star.
pub proof fn more_words_never_score_less(fewer: Landing, more: Landing) {
  require fewer.land == more.land
  require every column in 0..fewer.land.hangers.size {
    is_sound(more, column) or not is_sound(fewer, column)
  }

  claim stars(fewer) <= stars(more)
}

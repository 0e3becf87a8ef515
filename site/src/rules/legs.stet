// Reads each column downward, to find which legs bear weight.
import ./landing { Landing, Slot }
import ./words { is_word }

// Whether every cell of this column's gap has a tile in it.
pub fn is_filled(landing: Landing, column: Int) -> Bool {
  every row in 0..landing.gap(column) { landing.tile_at(Slot { column, row }) is not none }
}

// The hanging letters, the gap and the spire, from top to bottom. An empty cell reads as "_".
pub fn reading(landing: Landing, column: Int) -> Text {
  require landing.land.has_leg(landing.spot, column)
  spec plot = landing.land.ground[landing.spot.offset + column]
  spec hanger = landing.land.hangers[column]

  // A leg reaches from the kingdom's underside to the ground, and no further.
  claim result.size == landing.spot.height - plot.level
  claim result.bytes == hanger.bytes + gap_reading(landing, column).bytes + plot.spire.bytes
  claim never panics

  spire = landing.land.ground[landing.spot.offset + column].spire
  landing.land.hangers[column] + gap_reading(landing, column) + spire
}

fn gap_reading(landing: Landing, column: Int) -> Text {
  require landing.land.has_leg(landing.spot, column)
  claim result.size == landing.gap(column)
  claim every row in 0..result.size {
    result[row] == (landing.letter_at(Slot { column, row }) else '_')
  }

  claim never panics

  var text = ""
  for row in 0..landing.gap(column) { text.push(landing.letter_at(Slot { column, row }) else '_') }

  text
}

// A sound leg fills its gap exactly, and reads as a built-in word.
pub fn is_sound(landing: Landing, column: Int) -> Bool {
  claim result == (is_whole(landing, column) and is_word(reading(landing, column)))
  claim never panics
  claim terminates

  landing.land.has_leg(landing.spot, column)
    and is_filled(landing, column)
    and is_word(reading(landing, column))
}

// Letters hang here, a spire stands here, and a tile is in every row between them. This is worked
// out afresh from the heights, so that it doesn't share a slip with the code that measures gaps.
pub spec fn is_whole(landing: Landing, column: Int) -> Bool {
  hanger = landing.land.hangers.get(column) else return false
  plot = landing.land.ground[landing.spot.offset + column]
  rows = landing.spot.height - plot.level - hanger.size - plot.spire.size
  hanger.size > 0
    and plot.spire.size > 0
    and every row in 0..rows { landing.tile_slots.has(some(Slot { column, row })) }
}

pub type LegState = over_water | unfinished | unsound | sound

// How a column of hanging letters is doing. It's none for a column that has no letters.
pub fn leg_state(landing: Landing, column: Int) -> LegState? {
  require 0 <= column < landing.land.hangers.size
  claim (result == some(:sound)) == is_sound(landing, column)

  if landing.land.hangers[column].is_empty() { return none }
  if not landing.land.has_leg(landing.spot, column) { return :over_water }
  if not is_filled(landing, column) { return :unfinished }
  if is_sound(landing, column) { :sound } else { :unsound }
}

// A landscape is the ground, the kingdom above it and its hold of spare letters. Everything is
// measured in letters: one is a column wide and a row high.
import json { Json }
import ./words { longest_word }

// No leg is longer than the longest word, so the kingdom never flies higher than this.
pub const ceiling = longest_word

pub type Letter = u8 where 'A' <= it <= 'Z'
pub type Row = Int where 0 <= it <= ceiling
pub type Letters = Text where it.size <= ceiling

// One column of the ground. The letters of its spire read downward, and stand on `level`.
// A plot with no spire is open water, where no leg can stand.
pub data Plot { level: Row, spire: Letters }

// Where the kingdom is: the plot under its first column, and the row of its underside.
pub data Spot { offset: Int, height: Int }
Spot is Json

pub fn Spot.beside(self, right: Int, up: Int) -> Spot {
  Spot { offset: @offset + right, height: @height + up }
}

pub data Landscape {
  // The letters that hang from each of the kingdom's columns, which may be none.
  hangers: List<Letters>,
  // The column that is marked as the kingdom's center.
  center: Int,
  ground: List<Plot>,
  hold: List<Letter>,
  // This tells it from the other landscapes that its place has had.
  edition: Int = 0,
} where 0 <= center < hangers.size <= ground.size

pub fn Landscape.last_offset(self) -> Int { @ground.size - @hangers.size }

// The rows of air between a column's hanging letters and whatever is below them. This is negative
// if the two would overlap.
pub fn Landscape.clearance(self, spot: Spot, column: Int) -> Int {
  plot = @ground[spot.offset + column]
  spot.height - @hangers[column].size - plot.spire.size - plot.level
}

// Whether the kingdom can hover here: over the ground, under the ceiling, and clear of every spire.
pub fn Landscape.fits(self, spot: Spot) -> Bool {
  // Nothing else keeps it out, so a player can reach every spot where there is room.
  claim result
    == (0 <= spot.height <= ceiling and every column, hanger in @hangers {
      0 <= spot.offset
        and @ground.get(spot.offset + column) is some(plot)
        and plot.level + plot.spire.size + hanger.size <= spot.height
    })

  0 <= spot.offset <= @last_offset()
    and 0 <= spot.height <= ceiling
    and every column in 0..@hangers.size { @clearance(spot, column) >= 0 }
}

// A column makes a leg if letters hang from it and a spire stands below it.
pub fn Landscape.has_leg(self, spot: Spot, column: Int) -> Bool {
  0 <= column < @hangers.size
    and not @hangers[column].is_empty()
    and not @ground[spot.offset + column].spire.is_empty()
}

// How many spare letters this column's leg needs. A column with no leg takes none.
pub fn Landscape.gap(self, spot: Spot, column: Int) -> Int {
  if @has_leg(spot, column) { @clearance(spot, column) } else { 0 }
}

// The spot that a pilot who aims at `wanted` reaches. The kingdom stops at the edges of the map,
// and rises over any spire that is in its way. It's none if the spires there are too tall.
pub fn Landscape.nearest_spot(self, wanted: Spot) -> Spot? {
  claim if result is some(spot) { @fits(spot) }
  claim if @fits(wanted) { result == some(wanted) }

  // It goes no further sideways than it was asked to, and no higher than it has to.
  spec over = max(0, min(wanted.offset, @ground.size - @hangers.size))
  spec lowest = max(0, min(wanted.height, ceiling))
  claim if result is some(spot) {
    spot.offset == over
      and spot.height >= lowest
      and every height in lowest..spot.height { not @fits(Spot { offset: over, height }) }
  }

  claim (result is none) == every height in 0..=ceiling { not @fits(Spot { offset: over, height }) }

  offset = wanted.offset.clamp(0, @last_offset())
  for height in wanted.height.clamp(0, ceiling)..=ceiling {
    if @fits(Spot { offset, height }) { return Spot { offset, height } }
  }

  none
}

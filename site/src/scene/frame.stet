// The picture's coordinates. The first plot's left edge is at x = 0, and the lowest ground is at
// y = 0, so everything above it has a negative y.
import ../rules/landscape { Landscape, ceiling }

pub const cell = 40

// The view has room for the tallest tower when the kingdom is at the ceiling.
const top = -(ceiling * cell + 185)
const bottom = 26
const margin = 22

// The scenery goes on this far beyond the view, to fill a window of any shape.
pub const horizon = 2400

pub fn left_of(column: Int) -> Int { column * cell }

pub fn middle_of(column: Int) -> Int { column * cell + cell / 2 }

pub fn y_of(row: Int) -> Int { -row * cell }

pub fn view_box(land: Landscape) -> Text {
  "{-margin} {top} {left_of(land.ground.size) + 2 * margin} {bottom - top}"
}

// A number from 0 up to `limit` that looks random, but is always the same for the same `index`.
pub fn scatter(index: Int, limit: Int) -> Int {
  (index * index * 7919 + index * 104_729 + 1543).floor_mod(9973) % limit
}

// How many screen pixels a cell covers, when the view is fitted into a box of this size.
pub fn cell_pixels(land: Landscape, width: F64, height: F64) -> F64 {
  F64(cell) * min(width / F64(left_of(land.ground.size) + 2 * margin), height / F64(bottom - top))
}

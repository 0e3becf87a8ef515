// Where the cursor goes as the gaps are filled and emptied.
import ./landing { Landing, Slot }

// Every cell of every gap, from left to right and from top to bottom.
pub fn slots(landing: Landing) -> List<Slot> {
  var all = List<Slot>()
  for column in 0..landing.land.hangers.size {
    for row in 0..landing.gap(column) { all.push(Slot { column, row }) }
  }

  all
}

// The same cells, starting at `first` and wrapping round.
fn slots_from(landing: Landing, first: Slot) -> List<Slot> {
  all = slots(landing)
  start = all.find(first) else 0
  all[start..] + all[..start]
}

// The cursor finishes the leg that it's in before it goes on to the next.
pub fn next_empty(landing: Landing, from: Slot) -> Slot? {
  empty = slots_from(landing, from).filter(slot => landing.tile_at(slot) is none)
  empty.first_where(slot => slot.column == from.column) else try empty.first()
}

// What Backspace takes: the letter under the cursor, or else the nearest one before it.
pub fn last_filled(landing: Landing, from: Slot) -> Slot? {
  if landing.tile_at(from) is not none { return from }
  slots_from(landing, from).last_where(slot => landing.tile_at(slot) is not none)
}

// Where to start in a leg: its first empty cell, or its top if it's full.
pub fn entry_to(landing: Landing, column: Int) -> Slot? {
  gap = slots(landing).filter(slot => slot.column == column)
  gap.first_where(slot => landing.tile_at(slot) is none) else try gap.first()
}

pub fn next_leg(landing: Landing, from: Slot) -> Slot? {
  next = try slots_from(landing, from).first_where(slot => slot.column != from.column)
  entry_to(landing, next.column)
}

// The first empty cell, or the very last cell if they're all full.
pub fn resting_place(landing: Landing) -> Slot? {
  all = slots(landing)
  all.first_where(slot => landing.tile_at(slot) is none) else try all.last()
}

// Where the cursor goes as the gaps are filled and emptied.
import ./landing { Landing, Slot }

// Every cell of every gap, from left to right and from top to bottom.
pub fn slots(landing: Landing) -> List<Slot> {
  claim every slot: Slot { result.has(slot) == landing.has_slot(slot) }

  var all = List<Slot>()
  for column in 0..landing.land.hangers.size {
    for row in 0..landing.gap(column) {
      invariant every slot: Slot {
        all.has(slot)
          == (landing.has_slot(slot)
            and (slot.column < column or (slot.column == column and slot.row < row)))
      }

      all.push(Slot { column, row })
    }
  }

  all
}

// The same cells, starting at `first` and wrapping round.
fn slots_from(landing: Landing, first: Slot) -> List<Slot> {
  claim every slot: Slot { result.has(slot) == landing.has_slot(slot) }

  all = slots(landing)
  start = all.find(first) else 0
  all[start..] + all[..start]
}

// The cursor finishes the leg that it's in before it goes on to the next.
pub fn next_empty(landing: Landing, from: Slot) -> Slot? {
  // So typing on replaces no letter until every cell is full.
  claim if result is some(slot) {
    is_empty_cell(landing, slot)
  } else {
    every slot: Slot { not is_empty_cell(landing, slot) }
  }

  empty = slots_from(landing, from).filter(slot => landing.tile_at(slot) is none)
  empty.first_where(slot => slot.column == from.column) else try empty.first()
}

// What Backspace takes: the letter under the cursor, or else the nearest one before it.
pub fn last_filled(landing: Landing, from: Slot) -> Slot? {
  claim if result is some(slot) { landing.tile_slots.has(some(slot)) } else { landing.is_bare() }

  if landing.tile_at(from) is not none { return from }
  slots_from(landing, from).last_where(slot => landing.tile_at(slot) is not none)
}

// Where to start in a leg: its first empty cell, or its top if it's full.
pub fn entry_to(landing: Landing, column: Int) -> Slot? {
  gap = slots(landing).filter(slot => slot.column == column)
  gap.first_where(slot => landing.tile_at(slot) is none) else try gap.first()
}

pub fn next_leg(landing: Landing, from: Slot) -> Slot? {
  next = try slots_from(landing, from).first_where(slot => slot.column != from.column)
  entry_to(landing, next.column)
}

// The first empty cell, or the very last cell if they're all full.
pub fn resting_place(landing: Landing) -> Slot? {
  claim if result is some(slot) { landing.has_slot(slot) }
  claim every cell: Slot {
    if landing.has_slot(cell) {
      result is some(slot) and (is_empty_cell(landing, slot) or not is_empty_cell(landing, cell))
    }
  }

  all = slots(landing)
  all.first_where(slot => landing.tile_at(slot) is none) else try all.last()
}

spec fn is_empty_cell(landing: Landing, slot: Slot) -> Bool {
  landing.has_slot(slot) and not landing.tile_slots.has(some(slot))
}

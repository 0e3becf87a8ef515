// A landing in progress: where the kingdom hovers, and where each spare letter has been put.
import json { Json }
import ./landscape { Landscape, Letter, Spot, ceiling }

// One cell of a gap. Rows count down from the last hanging letter.
pub data Slot { column: Int, row: Int }
Slot is Json

// A tile is a position in the hold. Each has one entry in `tile_slots`, so it can't be used twice.
// That is its cell, or none while it's in the hold.
pub type Landing {
  pub readonly land: Landscape,
  pub readonly spot: Spot,
  pub readonly tile_slots: List<Slot?>,
}
  claim @land.fits(@spot)
  claim @tile_slots.size == @land.hold.size
  // A tile is in the hold or in a gap, and never shares its cell.
  claim every tile_slot in @tile_slots {
    if tile_slot is some(slot) { @has_slot(slot) }
  }
  claim every tile, tile_slot in @tile_slots {
    every other, other_slot in @tile_slots {
      tile == other or tile_slot is none or tile_slot != other_slot
    }
  }

// Starts with every tile in the hold. It's none if the kingdom doesn't fit at that spot.
pub fn Landing.at(take land: Landscape, spot: Spot) -> Landing? {
  claim (result is not none) == land.fits(spot)
  claim if result is some(landing) {
    landing.land == land and landing.spot == spot and landing.is_bare()
  }

  if not land.fits(spot) { return none }
  tile_slots = List<Slot?>.filled(land.hold.size, none)
  Landing { land, spot, tile_slots }
}

// Flies to a spot and puts each tile in its cell, leaving out any move that the rules refuse.
pub fn Landing.replay(take land: Landscape, spot: Spot, tile_slots: [Slot?]) -> Landing? {
  claim (result is not none) == land.fits(spot)
  claim if result is some(landing) { landing.land == land and landing.spot == spot }

  // If the rules allow every move, then none is lost.
  claim if result is some(landing) and are_allowed(land, spot, tile_slots) {
    landing.tile_slots == tile_slots
  }

  spec is_allowed = are_allowed(land, spot, tile_slots)
  var landing = try Landing.at(land, spot)
  for tile, tile_slot in tile_slots {
    invariant if is_allowed {
      every other, now in landing.tile_slots {
        now == if other < tile { tile_slots[other] } else { none }
      }
    }

    if tile_slot is some(slot) { landing.put(tile, slot) }
  }

  landing
}

// Each tile is in the hold or in a cell of its own.
pub spec fn are_allowed(land: Landscape, spot: Spot, tile_slots: [Slot?]) -> Bool {
  land.fits(spot)
    and tile_slots.size == land.hold.size
    and (every tile_slot in tile_slots {
      if tile_slot is some(slot) { 0 <= slot.row < land.gap(spot, slot.column) }
    })
    and every tile, tile_slot in tile_slots {
      every other, other_slot in tile_slots {
        tile == other or tile_slot is none or tile_slot != other_slot
      }
    }
}

pub fn Landing.is_bare(self) -> Bool { @tile_slots.all(tile_slot => tile_slot is none) }

pub fn Landing.gap(self, column: Int) -> Int { @land.gap(@spot, column) }

pub fn Landing.has_slot(self, slot: Slot) -> Bool { 0 <= slot.row < @gap(slot.column) }

// If not, no height over these plots has a gap.
pub fn Landing.has_gaps_at_ceiling(self) -> Bool {
  any column in 0..@land.hangers.size { @land.gap(Spot { ..@spot, height: ceiling }, column) > 0 }
}

pub fn Landing.tile_at(self, slot: Slot) -> Int? { @tile_slots.find(some(slot)) }

pub fn Landing.letter_at(self, slot: Slot) -> Letter? {
  claim (result is none) == not @tile_slots.has(some(slot))
  claim every tile, tile_slot in @tile_slots {
    if tile_slot == some(slot) { result == @land.hold[tile] }
  }

  @land.hold[try @tile_at(slot)]
}

pub fn Landing.uses(self, tile: Int) -> Bool { @tile_slots.get(tile) is some(some(_)) }

// It's at the other's spot on the same landscape, though perhaps with another hold, and each of its
// cells is empty or has the same letter as there.
pub spec fn Landing.is_part_of(self, other: Landing) -> Bool {
  @land == Landscape { ..other.land, hold: @land.hold }
    and @spot == other.spot
    and every slot: Slot {
      @letter_at(slot) is none or @letter_at(slot) == other.letter_at(slot)
    }
}

// Both draw on the same hold, and no tile is in the gaps of both.
pub fn Landing.shares_hold_with(self, other: Landing) -> Bool {
  @land.hold == other.land.hold
    and every tile, tile_slot in @tile_slots { tile_slot is none or other.tile_slots[tile] is none }
}

// Flies as near to `wanted` as the land allows. Any move changes the gaps, so it empties them.
pub fn Landing.fly_to(edit self, wanted: Spot) {
  claim identical(@land, old @land)
  claim if @land.fits(wanted) { @spot == wanted }
  claim @spot == (@land.nearest_spot(wanted) else old @spot)
  claim if @spot == old @spot { identical(self, old self) } else { @is_bare() }

  spot = @land.nearest_spot(wanted) else return
  if spot == @spot { return }
  @tile_slots.fill(none)
  @spot = spot
}

// Puts a tile in a gap. If another was there, the two change places.
pub fn Landing.put(edit self, tile: Int, slot: Slot) -> ignorable Bool {
  claim result == (0 <= tile < @tile_slots.size and @has_slot(slot))
  claim if result { @tile_slots[tile] == some(slot) } else { identical(self, old self) }
  claim identical(self, Landing { ..old self, tile_slots: @tile_slots })
  claim every other, tile_slot in old @tile_slots {
    other == tile or tile_slot == some(slot) or @tile_slots[other] == tile_slot
  }

  // A tile that is displaced goes where the other came from, which may be the hold.
  claim every other, tile_slot in old @tile_slots {
    if result and tile_slot == some(slot) { @tile_slots[other] == (old @tile_slots)[tile] }
  }

  if not (0 <= tile < @tile_slots.size and @has_slot(slot)) { return false }
  if @tile_at(slot) is some(occupant) {
    @tile_slots.swap(tile, occupant)
  } else {
    @tile_slots[tile] = slot
  }

  true
}

// Returns whatever is in this cell to the hold.
pub fn Landing.take_back(edit self, slot: Slot) {
  claim identical(self, Landing { ..old self, tile_slots: @tile_slots })
  claim every tile, tile_slot in old @tile_slots {
    @tile_slots[tile] == if tile_slot == some(slot) { none } else { tile_slot }
  }

  if @tile_at(slot) is some(tile) { @tile_slots[tile] = none }
}

pub fn Landing.take_all_back(edit self) {
  claim @is_bare() and identical(self, Landing { ..old self, tile_slots: @tile_slots })

  @tile_slots.fill(none)
}

// However the tiles were moved, two cells never show the same one.
pub proof fn no_tile_is_used_twice(landing: Landing, slot: Slot, other: Slot) {
  claim if landing.tile_at(slot) is some(tile) and landing.tile_at(other) == some(tile) {
    slot == other
  }
}

// Wherever it's flown, every column is over the ground, and none is driven into what is below it.
pub proof fn never_collides(landing: Landing) {
  claim every column, hanger in landing.land.hangers {
    landing.land.ground.get(landing.spot.offset + column) is some(plot)
      and plot.level + plot.spire.size + hanger.size <= landing.spot.height
  }
}

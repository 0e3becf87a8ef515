// A landing in progress: where the kingdom hovers, and where each spare letter has been put.
import json { Json }
import ./landscape { Landscape, Letter, Spot, ceiling }

// One cell of a gap. Rows count down from the last hanging letter.
pub data Slot { column: Int, row: Int }
Slot is Json

// A tile is a position in the hold. Each has one entry in `places`, so it can't be used twice.
pub type Landing {
  pub readonly land: Landscape,
  pub readonly spot: Spot,
  pub readonly places: List<Slot?>,
}
  claim @land.fits(@spot)
  claim @places.size == @land.hold.size
  // A tile is in the hold or in a gap, and never shares its cell.
  claim every place in @places {
    if place is some(slot) { @has_slot(slot) }
  }
  claim every tile, place in @places {
    every other, other_place in @places { tile == other or place is none or place != other_place }
  }

// Starts with every tile in the hold. It's none if the kingdom doesn't fit at that spot.
pub fn Landing.at(take land: Landscape, spot: Spot) -> Landing? {
  claim (result is not none) == land.fits(spot)
  claim if result is some(landing) {
    landing.land == land and landing.spot == spot and landing.is_bare()
  }

  if not land.fits(spot) { return none }
  places = List<Slot?>.filled(land.hold.size, none)
  Landing { land, spot, places }
}

// Flies to a spot and puts each tile in its place, leaving out any move that the rules refuse.
pub fn Landing.replay(take land: Landscape, spot: Spot, places: [Slot?]) -> Landing? {
  claim (result is not none) == land.fits(spot)
  claim if result is some(landing) { landing.land == land and landing.spot == spot }

  // If the rules allow every move, then none is lost.
  claim if result is some(landing) and are_allowed(land, spot, places) { landing.places == places }

  spec is_allowed = are_allowed(land, spot, places)
  var landing = try Landing.at(land, spot)
  for tile, place in places {
    invariant if is_allowed {
      every other, now in landing.places {
        now == if other < tile { places[other] } else { none }
      }
    }

    if place is some(slot) { landing.put(tile, slot) }
  }

  landing
}

// Each tile of the hold has a place, which is in the hold or in a cell of its own.
pub spec fn are_allowed(land: Landscape, spot: Spot, places: [Slot?]) -> Bool {
  land.fits(spot)
    and places.size == land.hold.size
    and (every place in places {
      if place is some(slot) { 0 <= slot.row < land.gap(spot, slot.column) }
    })
    and every tile, place in places {
      every other, other_place in places { tile == other or place is none or place != other_place }
    }
}

pub fn Landing.is_bare(self) -> Bool { @places.all(place => place is none) }

pub fn Landing.gap(self, column: Int) -> Int { @land.gap(@spot, column) }

pub fn Landing.has_slot(self, slot: Slot) -> Bool { 0 <= slot.row < @gap(slot.column) }

// If not, no height over these plots has a gap.
pub fn Landing.has_gaps_at_ceiling(self) -> Bool {
  any column in 0..@land.hangers.size { @land.gap(Spot { ..@spot, height: ceiling }, column) > 0 }
}

pub fn Landing.tile_at(self, slot: Slot) -> Int? { @places.find(some(slot)) }

pub fn Landing.letter_at(self, slot: Slot) -> Letter? {
  claim (result is none) == not @places.has(some(slot))
  claim every tile, place in @places {
    if place == some(slot) { result == @land.hold[tile] }
  }

  @land.hold[try @tile_at(slot)]
}

pub fn Landing.uses(self, tile: Int) -> Bool { @places.get(tile) is some(some(_)) }

// It's at the other's spot on the same landscape, though perhaps with another hold, and each of its
// cells is empty or has the same letter as there.
pub spec fn Landing.is_part_of(self, other: Landing) -> Bool {
  @land == Landscape { ..other.land, hold: @land.hold }
    and @spot == other.spot
    and every slot: Slot {
      @letter_at(slot) is none or @letter_at(slot) == other.letter_at(slot)
    }
}

// Both draw on the same hold, and no tile is in the gaps of both.
pub fn Landing.shares_hold_with(self, other: Landing) -> Bool {
  @land.hold == other.land.hold
    and every tile, place in @places { place is none or other.places[tile] is none }
}

// Flies as near to `wanted` as the land allows. Any move changes the gaps, so it empties them.
pub fn Landing.fly_to(edit self, wanted: Spot) {
  claim identical(@land, old @land)
  claim if @land.fits(wanted) { @spot == wanted }
  claim @spot == (@land.nearest_spot(wanted) else old @spot)
  claim if @spot == old @spot { identical(self, old self) } else { @is_bare() }

  spot = @land.nearest_spot(wanted) else return
  if spot == @spot { return }
  @places.fill(none)
  @spot = spot
}

// Puts a tile in a gap. If another was there, the two change places.
pub fn Landing.put(edit self, tile: Int, slot: Slot) -> ignorable Bool {
  claim result == (0 <= tile < @places.size and @has_slot(slot))
  claim if result { @places[tile] == some(slot) } else { identical(self, old self) }
  claim identical(self, Landing { ..old self, places: @places })
  claim every other, place in old @places {
    other == tile or place == some(slot) or @places[other] == place
  }

  // A tile that is displaced goes where the other came from, which may be the hold.
  claim every other, place in old @places {
    if result and place == some(slot) { @places[other] == (old @places)[tile] }
  }

  if not (0 <= tile < @places.size and @has_slot(slot)) { return false }
  if @tile_at(slot) is some(occupant) { @places.swap(tile, occupant) } else { @places[tile] = slot }

  true
}

// Returns whatever is in this cell to the hold.
pub fn Landing.take_back(edit self, slot: Slot) {
  claim identical(self, Landing { ..old self, places: @places })
  claim every tile, place in old @places {
    @places[tile] == if place == some(slot) { none } else { place }
  }

  if @tile_at(slot) is some(tile) { @places[tile] = none }
}

pub fn Landing.take_all_back(edit self) {
  claim @is_bare() and identical(self, Landing { ..old self, places: @places })

  @places.fill(none)
}

// However the tiles were moved, two cells never show the same one.
pub proof fn no_tile_is_used_twice(landing: Landing, slot: Slot, other: Slot) {
  claim if landing.tile_at(slot) is some(tile) and landing.tile_at(other) == some(tile) {
    slot == other
  }
}

// Wherever it's flown, every column is over the ground, and none is driven into what is below it.
pub proof fn never_collides(landing: Landing) {
  claim every column, hanger in landing.land.hangers {
    landing.land.ground.get(landing.spot.offset + column) is some(plot)
      and plot.level + plot.spire.size + hanger.size <= landing.spot.height
  }
}

// Taking back one kingdom's step, when the others may have drawn on the hold since.
import ./cursor { slots }
import ./fleet { Fleet }
import ./hint { Hint }
import ./landing { Landing, Slot }
import ./landscape { Letter, Spot }

// Puts a kingdom back at the spot that it had, with each letter that the others have left it.
pub fn restored(take fleet: Fleet, kingdom: Int, before: Landing) -> Fleet {
  proved require 0 <= kingdom < fleet.size() and before.land == fleet.landings[kingdom].land

  if every tile, place in before.places { place is none or fleet.can_use(kingdom, tile) } {
    fleet.set(kingdom, before)
    return fleet
  }

  // One tile is as good as another with its letter, so a cell that is already right stays as it is.
  var landing = copy fleet.landings[kingdom]
  landing.fly_to(before.spot)
  for slot in slots(before) {
    if landing.letter_at(slot) != before.letter_at(slot) { landing.take_back(slot) }
  }

  fleet.set(kingdom, landing)
  for slot in slots(before) {
    if before.letter_at(slot) is some(letter) { fleet = refilled(fleet, kingdom, slot, letter) }
  }

  fleet
}

// The first letter that `before` has in a cell which is empty now.
pub fn missing_letter(now: Landing, before: Landing) -> Letter? {
  slot = try slots(before).first_where(cell => now.letter_at(cell) != before.letter_at(cell))
  try before.letter_at(slot)
}

// A letter that a hint fetched from another kingdom, and where it was.
pub data Loan { lender: Int, spot: Spot, slot: Slot, letter: Letter }

pub fn Loan.of(fleet: Fleet, kingdom: Int, hint: Hint) -> Loan? {
  :put(tile, _) = hint else return none
  lender = try fleet.holder(tile)
  if lender == kingdom { return none }
  landing = fleet.landings[lender]
  Loan { lender, spot: landing.spot, slot: try landing.places[tile], letter: fleet.hold()[tile] }
}

// The letter stays in the hold if the lender is down, is at another spot or has filled the cell.
pub fn repaid(take fleet: Fleet, loan: Loan) -> Fleet {
  if fleet.landings.get(loan.lender)?.spot != loan.spot { return fleet }
  refilled(fleet, loan.lender, loan.slot, loan.letter)
}

// Puts a letter in a flying kingdom's cell, if that is empty and the hold has one.
fn refilled(take fleet: Fleet, kingdom: Int, slot: Slot, letter: Letter) -> Fleet {
  proved require 0 <= kingdom < fleet.size()

  var landing = copy fleet.landings[kingdom]
  if landing.tile_at(slot) is none and fleet.spare_tile(letter) is some(tile) {
    landing.put(tile, slot)
    fleet.set(kingdom, landing)
  }

  fleet
}

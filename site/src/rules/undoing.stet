// Taking back one kingdom's step, when the others may have drawn on the hold since.
import ./cursor { slots }
import ./fleet { Fleet }
import ./hint { Hint, followed, next_hint }
import ./landing { Landing, Slot }
import ./landscape { Letter, Spot }

part proofs/undoing

// A letter that a hint fetched from another kingdom, and where it was.
pub data Loan { lender: Int, spot: Spot, slot: Slot, letter: Letter }

pub fn Loan.of(fleet: Fleet, kingdom: Int, hint: Hint) -> Loan? {
  claim result?.lender != kingdom

  :put(tile, _) = hint else return none
  lender = try fleet.holder(tile)
  if lender == kingdom { return none }
  landing = fleet.landings[lender]
  Loan {
    lender,
    spot: landing.spot,
    slot: try landing.tile_slots[tile],
    letter: fleet.hold()[tile],
  }
}

// The kingdom's own cells come first, and then any letter that the step took from another.
pub fn undone(take fleet: Fleet, kingdom: Int, before: Landing, loan: Loan?) -> Fleet {
  proved require 0 <= kingdom < fleet.size() and before.land == fleet.landings[kingdom].land
  claim result.can_follow(fleet) and result.is_down == fleet.is_down
  claim fleet.is_down[kingdom] or loan?.lender == kingdom or is_back(result, kingdom, before)
  claim every other, was in fleet.landings {
    other == kingdom
      or result.landings[other] == was
      or (loan?.lender == other and loses_nothing(result.landings[other], was))
  }

  // If nothing has happened since the step, every tile goes back to just where it was.
  claim every was: Fleet {
    if is_one_step_on(fleet, was, kingdom, loan) and was.landings[kingdom] == before {
      result == was
    }
  }

  prove every was: Fleet {
    if is_one_step_on(fleet, was, kingdom, loan) { fleet.allows(kingdom, was.landings[kingdom]) }
  }

  own = restored(fleet, kingdom, before)
  if loan is some(owed) { repaid(own, owed) } else { own }
}

// Puts a kingdom back at the spot that it had, with each letter that the others have left it.
fn restored(take fleet: Fleet, kingdom: Int, before: Landing) -> Fleet {
  proved require 0 <= kingdom < fleet.size() and before.land == fleet.landings[kingdom].land
  claim changes_only(result, fleet, kingdom)
  claim fleet.is_down[kingdom] or is_back(result, kingdom, before)
  claim if not fleet.is_down[kingdom] and fleet.allows(kingdom, before) {
    result.landings[kingdom] == before
  }

  if every tile, tile_slot in before.tile_slots {
    tile_slot is none or fleet.can_use(kingdom, tile)
  } {
    fleet.set(kingdom, before)
    return fleet
  }

  fleet.set(kingdom, trimmed_to(fleet.landings[kingdom], before))
  cells = slots(before)
  for index, slot in cells {
    invariant changes_only(fleet, old fleet, kingdom)
    invariant fleet.is_down[kingdom] or fleet.landings[kingdom].is_part_of(before)
    invariant fleet.is_down[kingdom]
      or every earlier in 0..index { is_cell_back(fleet, kingdom, before, cells[earlier]) }

    if before.letter_at(slot) is some(letter) { fleet = refilled(fleet, kingdom, slot, letter) }
  }

  fleet
}

// One tile is as good as another with its letter, so a cell that is already right stays as it is.
fn trimmed_to(take landing: Landing, before: Landing) -> Landing {
  proved require landing.land == before.land
  claim result.land == before.land and result.is_part_of(before)
  claim every tile, tile_slot in result.tile_slots {
    tile_slot is none or tile_slot == landing.tile_slots[tile]
  }

  landing.fly_to(before.spot)
  cells = slots(before)
  for index, slot in cells {
    invariant every earlier in 0..index {
      landing.letter_at(cells[earlier]) is none
        or landing.letter_at(cells[earlier]) == before.letter_at(cells[earlier])
    }

    if landing.letter_at(slot) != before.letter_at(slot) { landing.take_back(slot) }
  }

  landing
}

// The letter stays in the hold if the lender is down, is at another spot or has filled the cell.
fn repaid(take fleet: Fleet, loan: Loan) -> Fleet {
  claim changes_only(result, fleet, loan.lender)
  claim every kingdom, was in fleet.landings { loses_nothing(result.landings[kingdom], was) }
  claim every was: Fleet {
    if changes_only(fleet, was, loan.lender) and has_lent(fleet, was, loan) { result == was }
  }

  prove every was: Fleet {
    if changes_only(fleet, was, loan.lender) and has_lent(fleet, was, loan) {
      fleet.spare_tile(loan.letter) == was.landings[loan.lender].tile_at(loan.slot)
        and fleet.landings[loan.lender].tile_at(loan.slot) is none
    }
  } by {
    if changes_only(fleet, was, loan.lender) and has_lent(fleet, was, loan) {
      the_lent_tile_is_the_only_spare(fleet, was, loan)
    }
  }

  if fleet.landings.get(loan.lender)?.spot != loan.spot { return fleet }
  refilled(fleet, loan.lender, loan.slot, loan.letter)
}

// Puts a letter in a flying kingdom's cell, if that is empty and the hold has one.
fn refilled(take fleet: Fleet, kingdom: Int, slot: Slot, letter: Letter) -> Fleet {
  proved require 0 <= kingdom < fleet.size()
  spec was = (old fleet).landings[kingdom]
  claim changes_only(result, fleet, kingdom) and result.landings[kingdom].spot == was.spot
  claim if not fleet.is_down[kingdom]
      and was.has_slot(slot)
      and was.tile_at(slot) is none
      and fleet.spare_tile(letter) is some(tile) {
    result.landings[kingdom].tile_slots == was.tile_slots.with_item_at(tile, some(slot))
  } else {
    result == fleet
  }

  claim every cell: Slot {
    cell == slot or result.landings[kingdom].letter_at(cell) == was.letter_at(cell)
  }

  claim every other: Letter {
    if fleet.spare_tile(other) is none { result.spare_tile(other) is none }
  }

  var landing = copy fleet.landings[kingdom]
  if landing.tile_at(slot) is none and fleet.spare_tile(letter) is some(tile) {
    landing.put(tile, slot)
    fleet.set(kingdom, landing)
  }

  fleet
}

// The first letter that Undo couldn't bring back.
pub fn missing_letter(now: Landing, before: Landing) -> Letter? {
  proved require now.land == before.land
  claim if now.is_part_of(before) {
    (result is none) == every slot: Slot { now.letter_at(slot) == before.letter_at(slot) }
  }

  claim if result is some(letter) {
    any slot: Slot {
      before.letter_at(slot) == letter and now.letter_at(slot) != letter
    }
  }

  slot = try slots(before).first_where(cell => now.letter_at(cell) != before.letter_at(cell))
  try before.letter_at(slot)
}

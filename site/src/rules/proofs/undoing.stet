// The terms that Undo's claims are stated in, and why a hint's letter finds its way back.
part of undoing

pub spec fn is_back(fleet: Fleet, kingdom: Int, before: Landing) -> Bool {
  fleet.landings[kingdom].spot == before.spot
    and every slot: Slot { is_cell_back(fleet, kingdom, before, slot) }
}

// The cell has the letter that it had, or is empty because the hold has none of that letter.
spec fn is_cell_back(fleet: Fleet, kingdom: Int, before: Landing, slot: Slot) -> Bool {
  now = fleet.landings[kingdom].letter_at(slot)
  now == before.letter_at(slot)
    or (now is none and before.letter_at(slot) is some(letter) and fleet.spare_tile(letter) is none)
}

spec fn changes_only(now: Fleet, was: Fleet, kingdom: Int) -> Bool {
  now.can_follow(was)
    and now.is_down == was.is_down
    and every other, landing in was.landings { other == kingdom or now.landings[other] == landing }
}

// It's at the same spot, and no tile has left its cell.
pub spec fn loses_nothing(now: Landing, was: Landing) -> Bool {
  now.spot == was.spot and every tile, tile_slot in was.tile_slots {
    tile_slot is none or now.tile_slots.get(tile) == some(tile_slot)
  }
}

// The other kingdoms are as they were, but for the tile that one may have lent.
pub spec fn is_one_step_on(now: Fleet, was: Fleet, kingdom: Int, loan: Loan?) -> Bool {
  now.puzzles == was.puzzles
    and now.is_down == was.is_down
    and not was.is_down[kingdom]
    and (every other, landing in was.landings {
      other == kingdom or loan?.lender == other or now.landings[other] == landing
    })
    and if loan is some(owed) { owed.lender != kingdom and has_lent(now, was, owed) }
}

// The lender has lost just this letter, and the hold had none.
spec fn has_lent(now: Fleet, was: Fleet, loan: Loan) -> Bool {
  was.landings.get(loan.lender) is some(lender)
    and now.landings.get(loan.lender) is some(left)
    and not was.is_down[loan.lender]
    and lender.spot == loan.spot
    and left.spot == loan.spot
    and lender.tile_at(loan.slot) is some(tile)
    and lender.land.hold[tile] == loan.letter
    and left.tile_slots == lender.tile_slots.with_item_at(tile, none)
    and was.spare_tile(loan.letter) is none
}

proof fn the_lent_tile_is_the_only_spare(now: Fleet, was: Fleet, loan: Loan) {
  require changes_only(now, was, loan.lender) and has_lent(now, was, loan)

  spec lent = was.landings[loan.lender].tile_at(loan.slot)
  claim now.spare_tile(loan.letter) == lent
  claim now.landings[loan.lender].tile_at(loan.slot) is none

  prove if lent is some(tile) { now.holder(tile) is none }
}

// A hint changes no other kingdom in any way that its loan doesn't record.
pub proof fn a_hint_is_one_step(fleet: Fleet, kingdom: Int, hint: Hint) {
  require 0 <= kingdom < fleet.size() and not fleet.is_down[kingdom]
  require next_hint(fleet, kingdom) == hint
  claim is_one_step_on(
    followed(fleet, kingdom, hint),
    fleet,
    kingdom,
    Loan.of(fleet, kingdom, hint),
  )
}

// The royal navigator, who gives away the puzzle's answer one step at a time.
import ./balance { is_perfect }
import ./cursor { slots }
import ./landing { Landing, Slot }
import ./landscape { Letter, Spot }
import ./legs { is_sound, is_whole, reading }
import ./puzzle { Puzzle }

part proofs/hint

pub type Hint = fly_to(Spot) | put(tile: Int, slot: Slot)

// First the spot, and then a letter of the first leg that isn't a word yet. A perfect landing
// needs no hint, even if it isn't the answer.
pub fn next_hint(puzzle: Puzzle, landing: Landing) -> Hint? {
  proved require landing.land == puzzle.answer.land
  claim (result is none) == is_perfect(landing)
  claim if result is some(:fly_to(spot)) { spot == puzzle.answer.spot and spot != landing.spot }

  // A letter goes where the answer has it, and is never taken from a cell that was right.
  claim if result is some(:put(tile, slot)) {
    landing.spot == puzzle.answer.spot
      and landing.has_slot(slot)
      and is_wrong(landing, puzzle.answer, slot)
      and 0 <= tile < landing.places.size
      and landing.land.hold[tile] == puzzle.answer.letter_at(slot)
      and if landing.places[tile] is some(source) { is_wrong(landing, puzzle.answer, source) }
  }

  answer = puzzle.answer
  if is_perfect(landing) { return none }
  if landing.spot != answer.spot { return :fly_to(answer.spot) }

  proof an_unsound_leg_has_a_wrong_cell(landing, answer)
  wrong = slots(landing).filter(slot => landing.letter_at(slot) != answer.letter_at(slot))
  slot = try wrong.first_where(cell => not is_sound(landing, cell.column))
  proof a_perfect_landing_is_full(answer, slot)
  letter = try answer.letter_at(slot)
  if landing.spare_tile(letter) is some(tile) { return :put(tile, slot) }

  // The letter is in use, so it's taken from a cell where it doesn't belong.
  proof a_missing_letter_is_misplaced(landing, answer, slot, letter)
  source = try wrong.first_where(cell => landing.letter_at(cell) == letter)
  :put(try landing.tile_at(source), slot)
}

spec fn is_wrong(landing: Landing, answer: Landing, slot: Slot) -> Bool {
  landing.letter_at(slot) != answer.letter_at(slot)
}

// From any muddle, taking one hint after another comes to an end, in a perfect landing.
pub fn hints_lead_home(puzzle: Puzzle, take landing: Landing) -> Bool {
  claim result
  claim terminates
  claim never panics

  if landing.land != puzzle.answer.land { return true }
  while next_hint(puzzle, landing) is some(hint) {
    decreases (Int(landing.spot != puzzle.answer.spot), wrong_cells(landing, puzzle.answer))

    spec before = landing
    match hint {
      :fly_to(spot) => landing.fly_to(spot)
      :put(tile, slot) => {
        landing.put(tile, slot)
        prove not is_wrong(landing, puzzle.answer, slot)
        prove every cell: Slot {
          is_wrong(before, puzzle.answer, cell) or not is_wrong(landing, puzzle.answer, cell)
        }

        proof fewer_cells_are_wrong(before, landing, puzzle.answer, slot)
      }
    }
  }

  is_perfect(landing)
}

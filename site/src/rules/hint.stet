// The royal navigator, who gives away the puzzle's answer one step at a time.
import ./balance { is_perfect }
import ./cursor { slots }
import ./landing { Landing, Slot }
import ./landscape { Spot }
import ./legs { is_sound }
import ./puzzle { Puzzle }

pub type Hint = fly_to(Spot) | put(tile: Int, slot: Slot)

// First the spot, and then a letter of the first leg that isn't a word yet. A perfect landing
// needs no hint, even if it isn't the answer.
pub fn next_hint(puzzle: Puzzle, landing: Landing) -> Hint? {
  answer = puzzle.answer
  if is_perfect(landing) { return none }
  if landing.spot != answer.spot { return :fly_to(answer.spot) }

  wrong = slots(landing).filter(slot => landing.letter_at(slot) != answer.letter_at(slot))
  slot = try wrong.first_where(cell => not is_sound(landing, cell.column))
  letter = try answer.letter_at(slot)
  if landing.spare_tile(letter) is some(tile) { return :put(tile, slot) }

  // The letter is in use, so it's taken from a cell where it doesn't belong.
  source = try wrong.first_where(cell => landing.letter_at(cell) == letter)
  :put(try landing.tile_at(source), slot)
}

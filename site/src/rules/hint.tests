import ./place { Place }
import ./samples { hovering, spell }

test "from any muddle, hints end in a perfect landing, with at most one for each cell" (
  place: Place,
  is_at_answer: Bool,
  moves: List<(u8, u8)>,
) {
  puzzle = place.puzzle()
  var landing = puzzle.start()
  if is_at_answer { landing.fly_to(puzzle.answer.spot) }
  cells = slots(landing)
  for (tile, cell) in moves {
    landing.put(Int(tile) % landing.places.size, cells.get(Int(cell) % 16) else continue)
  }

  for _ in 0..=slots(puzzle.answer).size {
    match next_hint(puzzle, landing) else break {
      :fly_to(spot) => landing.fly_to(spot)
      :put(tile, slot) => expect landing.put(tile, slot)
    }
  }

  expect is_perfect(landing)
}

test "a word of the player's own is left alone until its letter is needed" {
  var answer = hovering()
  for (column, text) in [(0, "ON"), (1, "RC"), (3, "AT")] { spell(edit answer, column, text) }
  puzzle = Puzzle.of(answer) else panic("all three legs are words")

  // STORE is a word, but ARCH needs its R.
  var landing = hovering()
  spell(edit landing, 0, "OR")
  expect next_hint(puzzle, landing) == :put(2, Slot { column: 1, row: 0 })
}

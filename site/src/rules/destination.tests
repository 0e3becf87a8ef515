import ./samples { answer_words }

fn hold_of(puzzle: Puzzle) -> Text { puzzle.answer.land.hold.map(it => "{Char(it)}").join("") }

test "the first convoy has one hold for the words of three places" {
  puzzles = Destination.convoy(1).puzzles()
  expect puzzles.all(puzzle => hold_of(puzzle) == "AAAACDGLLLNORRRUZ")
  expect puzzles.map(answer_words)
    == ["MANGO GRAPE", "URCHIN WALRUS SHARK", "PALM ALDER HAZEL HOLLY"]
}

test "the last convoy goes round to the first village and the second town" {
  last = Destination.convoy(999_999)
  expect last.places().map(place => place.code()) == ["hamlet-999999", "village-0", "town-1"]
  expect hold_of(last.puzzles()[0]) == "AAEIILLMNRRSTUU"
}

test "any convoy has its places' words and letters, and its answers use each tile once" (
  number: Seed,
) {
  convoy = Destination.convoy(number)
  (own, pooled) = (convoy.places().map(place => place.puzzle()), convoy.puzzles())
  expect pooled.map(answer_words) == own.map(answer_words)
  letters = own.map(hold_of).join("").bytes.sorted()
  expect pooled.all(puzzle => hold_of(puzzle).bytes == letters)
  for tile in 0..letters.size {
    expect pooled.count(puzzle => puzzle.answer.tile_slots[tile] is not none) == 1
  }
}

test "a code leads back to its destination" (destination: Destination) {
  expect Destination.from_code(destination.code()) == destination
}

test "a code that names no convoy is refused" {
  expect Destination.from_code(each("convoy", "convoy-", "convoy--1", "convoy-1000000")) is none
}

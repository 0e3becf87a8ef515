import ./samples { hovering, spell }

test "only a perfect landing makes a puzzle, which starts somewhere else with a full hold" {
  var landing = hovering()
  spell(edit landing, 0, "ON")
  spell(edit landing, 3, "AT")
  expect Puzzle.of(landing) is none
  spell(edit landing, 1, "RC")
  puzzle = Puzzle.of(landing) else panic("all three legs are words")
  expect puzzle.start().spot == Spot { offset: 2, height: 7 } and puzzle.start().is_bare()
}

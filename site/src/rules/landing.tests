import ./samples { home, hovering, spell, valley }

const top_left = Slot { column: 0, row: 0 }
const top_right = Slot { column: 3, row: 0 }

test "a landing can't start inside a spire" {
  expect Landing.at(valley(), Spot { offset: 2, height: 3 }) is none
}

test "a tile that is put somewhere else leaves its first cell" {
  var landing = hovering()
  landing.put(0, top_left)
  landing.put(0, top_right)
  expect landing.letter_at(top_left) is none and landing.letter_at(top_right) == 'O'
  expect landing.uses(0)
}

test "a tile that is put on another changes places with it" {
  var landing = hovering()
  landing.put(0, top_left)
  landing.put(1, top_left)
  expect landing.letter_at(top_left) == 'N' and not landing.uses(0)
  landing.put(0, top_right)
  landing.put(0, top_left)
  expect landing.letter_at(top_left) == 'O' and landing.letter_at(top_right) == 'N'
}

test "nothing can be put outside a gap" {
  var landing = hovering()
  for (column, row) in [(0, 2), (0, -1), (2, 0), (4, 0), (-1, 0)] {
    expect not landing.put(0, Slot { column, row })
  }

  expect not landing.put(6, top_left) and landing.is_bare()
}

test "a move empties the gaps, but a move that is blocked does not" {
  var landing = hovering()
  spell(edit landing, 0, "ON")
  landing.fly_to(home)
  expect landing.letter_at(top_left) == 'O'
  landing.fly_to(Spot { offset: 1, height: 7 })
  expect landing.is_bare()
  spell(edit landing, 0, "ON")
  landing.fly_to(Spot { offset: 1, height: 8 })
  expect landing.letter_at(top_left) == 'O'
}

test "a letter that is taken back is spare again, and the others stay" {
  var landing = hovering()
  spell(edit landing, 0, "ON")
  landing.take_back(top_left)
  expect not landing.uses(0) and landing.uses(1)
  landing.take_all_back()
  expect not landing.uses(1)
}

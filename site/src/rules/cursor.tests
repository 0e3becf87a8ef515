import ./landscape { Spot }
import ./samples { hovering, spell, valley_puzzle }

fn at(column: Int, row: Int) -> Slot { Slot { column, row } }

test "the cursor finishes a leg that was begun in the middle, and then wraps round" {
  var landing = hovering()
  landing.put(0, at(3, 1))
  expect next_empty(landing, at(3, 1)) == at(3, 0)
  landing.put(1, at(3, 0))
  expect next_empty(landing, at(3, 0)) == at(0, 0)
}

test "Backspace reaches back into the leg before, even across the wrap" {
  var landing = hovering()
  expect last_filled(landing, at(0, 0)) is none
  spell(edit landing, 3, "AT")
  expect last_filled(landing, at(0, 0)) == at(3, 1)
  expect last_filled(landing, at(3, 0)) == at(3, 0)
}

test "the next leg skips a column that has no gap, and starts at its first empty cell" {
  var landing = hovering()
  spell(edit landing, 3, "A")
  expect next_leg(landing, at(1, 0)) == at(3, 1) and next_leg(landing, at(3, 1)) == at(0, 0)
}

test "the cursor rests on the last cell when all are full, and nowhere if there are no gaps" {
  var landing = valley_puzzle().answer
  expect resting_place(landing) == at(3, 1)
  landing.fly_to(Spot { offset: 1, height: 3 })
  expect resting_place(landing) is none
}

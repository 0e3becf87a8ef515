import ./landscape { Spot }
import ./samples { hovering, spell }

test "a leg reads downward through its gap, and is sound once it is a whole word" {
  var landing = hovering()
  expect reading(landing, 0) == "ST__E" and leg_state(landing, 0) == :unfinished
  spell(edit landing, 0, "O")
  expect reading(landing, 0) == "STO_E" and leg_state(landing, 0) == :unfinished
  landing.put(1, Slot { column: 0, row: 1 })
  expect reading(landing, 0) == "STONE" and leg_state(landing, 0) == :sound
}

test "the right letters in the wrong order bear no weight" {
  var landing = hovering()
  spell(edit landing, 0, "NO")
  expect reading(landing, 0) == "STNOE" and leg_state(landing, 0) == :unsound
}

test "a word that is shorter than its gap bears no weight" {
  var landing = hovering()
  landing.fly_to(Spot { offset: 1, height: 6 })
  spell(edit landing, 0, "ON")
  expect reading(landing, 0) == "STON_E" and not is_sound(landing, 0)
}

test "letters that touch a spire need no filling" {
  var landing = hovering()
  landing.fly_to(Spot { offset: 1, height: 3 })
  expect reading(landing, 1) == "AH" and leg_state(landing, 1) == :sound
  expect reading(landing, 3) == "GE" and leg_state(landing, 3) == :unsound
}

test "there is no leg over water, or where nothing hangs" {
  var landing = hovering()
  landing.fly_to(Spot { offset: 0, height: 5 })
  expect leg_state(landing, 3) == :over_water and leg_state(landing, 2) is none
}

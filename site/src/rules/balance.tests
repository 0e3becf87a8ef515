import ./landscape { Landscape, Spot }
import ./samples { home, hovering, spell, valley }

// The valley's landing, with only these columns filled.
fn with_legs(columns: [Int], center: Int = 1) -> Landing {
  var landing = Landing.at(Landscape { ..valley(), center }, home) else panic("it fits at home")
  for column in columns { spell(edit landing, column, ["ON", "RC", "", "AT"][column]) }
  landing
}

test "a kingdom stands with a sound leg on each side, and earns three stars with all of them" {
  expect outcome(with_legs([0, 3])) == :stands and stars(with_legs([0, 3])) == 2
  expect outcome(with_legs([0, 1, 3])) == :stands and stars(with_legs([0, 1, 3])) == 3
}

test "a kingdom tips away from its only sound side, turning on the leg nearest the center" {
  expect outcome(with_legs([0])) == :tips_right(0)
  expect outcome(with_legs([3])) == :tips_left(3)
  expect outcome(with_legs([0, 1], center: 2)) == :tips_right(1)
  expect outcome(with_legs([1, 3], center: 0)) == :tips_left(1)
  expect stars(with_legs([0])) == 0
}

test "a leg under the center counts for neither side" {
  expect outcome(with_legs([1])) == :teeters
  expect outcome(with_legs([0, 1])) == :tips_right(1)
  expect outcome(with_legs([1, 3])) == :tips_left(1)
}

test "a kingdom drops with no sound leg, even if its gaps are full" {
  var landing = hovering()
  expect outcome(landing) == :drops
  spell(edit landing, 0, "CT")
  spell(edit landing, 3, "RN")
  expect outcome(landing) == :drops
}

test "letters that hang over water count as an idle leg" {
  land = Landscape { ..valley(), hangers: ["ST", "A", "W", "G"] }
  var landing = Landing.at(land, Spot { offset: 1, height: 5 }) else panic("it fits")
  spell(edit landing, 0, "ON")
  spell(edit landing, 3, "AT")
  expect stars(landing) == 1
  spell(edit landing, 1, "RC")
  expect stars(landing) == 2
}

import test_tabs { css, open_tab }
import ./playing {
  advice, cell, drawn_letters, open_at_the_answer, open_muted, position, press_all, spare_letters,
}

with test_tabs

test "typing fills the gaps in order, and a leg lights up once it is a word" {
  tab = open_at_the_answer()
  expect drawn_letters(tab) == "_____" and spare_letters(tab) == "AIILW"
  tab.press("l")
  expect tab.count(css(".pillar")) == 0
  press_all(tab, "shift+i w")
  expect drawn_letters(tab) == "LIW__" and spare_letters(tab) == "AI"
  expect tab.count(css(".pillar")) == 1 and tab.attribute(css(".pillar"), "x") == "0"
  expect tab.attribute(css(".gap.unsound"), "data-column") == "2"
}

test "a letter can't be typed more often than the hold has it" {
  tab = open_at_the_answer()
  press_all(tab, "i i i")
  expect drawn_letters(tab) == "II___"
  expect advice(tab) == "Every I in the hold is already in a gap."
  tab.press("z")
  expect advice(tab) == "There is no Z in the hold."
  press_all(tab, "7 ctrl+a a")
  expect drawn_letters(tab) == "IIA__" and tab.count(css(".notice")) == 0
}

test "tapping picks a cell, places a letter and takes it back" {
  tab = open_at_the_answer()
  tab.click(cell(4, 1))
  tab.click("Place W")
  tab.click("Place L")
  expect drawn_letters(tab) == "___LW"
  tab.click(cell(4, 0))
  expect drawn_letters(tab) == "____W" and spare_letters(tab) == "AIIL"
  tab.click("Take back W")
  tab.click("Place A")
  expect drawn_letters(tab) == "____A" and spare_letters(tab) == "IILW"
}

test "Space skips a leg, Backspace reaches back, and Delete empties every gap" {
  tab = open_at_the_answer()
  press_all(tab, "l space a i backspace backspace")
  expect drawn_letters(tab) == "L____"
  press_all(tab, "w delete")
  expect drawn_letters(tab) == "_____" and tab.is_disabled("Empty the gaps")
  tab.press("ctrl+z")
  expect drawn_letters(tab) == "L_W__"
}

test "a move returns the letters to the hold, and Undo brings them back" {
  tab = open_at_the_answer()
  press_all(tab, "l i left")
  expect spare_letters(tab) == "AIILW"
  tab.click("Undo")
  expect position(tab) == "plot 4 at height 6" and drawn_letters(tab) == "LI___"
}

test "Space doesn't press a button that was clicked, but does press one that was tabbed to" {
  tab = open_at_the_answer()
  tab.click("Raise")
  tab.click("Lower")
  press_all(tab, "space a")
  expect position(tab) == "plot 4 at height 6" and drawn_letters(tab) == "__A__"
  tab.focus("Place W")
  tab.press("space")
  expect drawn_letters(tab) == "__AW_" and tab.is_focused("Take back W")
}

test "a letter that has no gap to go in stays in the hold, and the advice says why" {
  tab = open_tab("/?land=voyage-1")
  press_all(tab, "right right down down backspace space e")
  expect drawn_letters(tab) == "" and spare_letters(tab) == "EER"
  expect advice(tab) == "There are no gaps to fill here. Try raising the kingdom."
}

test "a move forgets the cursor, so typing starts again at the first gap" {
  tab = open_at_the_answer()
  press_all(tab, "space space up down l")
  expect drawn_letters(tab) == "L____"
}

test "with every leg over water, the advice isn't to raise a kingdom that is at its highest" {
  tab = open_tab("/?land=hamlet-3")
  tab.click(css(".spare:first-child"))
  expect drawn_letters(tab) == "" and tab.is_disabled("Raise")
  expect advice(tab) == "There are no gaps to fill here. Try sliding the kingdom."
}

test "where there are no gaps, the advice is to raise the kingdom exactly when that opens one" {
  tab = open_muted("hamlet-{each(0..24)}")
  press_all(tab, "left left left")
  for _ in 0..4 {
    while tab.is_enabled("Lower") { tab.press("down") }
    if drawn_letters(tab) == "" {
      tab.click(css(".spare:first-child"))
      is_told_to_raise = advice(tab).contains("raising")
      while tab.is_enabled("Raise") { tab.press("up") }
      expect is_told_to_raise == (drawn_letters(tab) != "")
    }

    tab.press("right")
  }
}

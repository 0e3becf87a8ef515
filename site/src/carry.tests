import test_tabs { BrowserTab, css }
import ./playing {
  cell, drawn_letters, middle, open_at_the_answer, point_to, press_all, spare_letters,
}

with test_tabs

fn move_to(tab: BrowserTab, target: Str) {
  (x, y) = middle(tab, target)
  point_to(tab, x, y)
}

fn drag(tab: BrowserTab, from: Str, to: Str) {
  move_to(tab, from)
  tab.pointer_down()
  move_to(tab, to)
  tab.pointer_up()
}

test "a tile goes where it is dropped, and changes places with one that is there" {
  tab = open_at_the_answer()
  drag(tab, "Place W", cell(0, 1))
  drag(tab, "Place A", cell(4, 1))
  expect drawn_letters(tab) == "_W__A"
  drag(tab, cell(0, 1), cell(4, 1))
  expect drawn_letters(tab) == "_A__W" and spare_letters(tab) == "IIL"
  tab.click(cell(2, 0))
  tab.click("Place L")
  expect drawn_letters(tab) == "_AL_W"
}

test "a tile that is dropped outside the gaps ends up in the hold" {
  tab = open_at_the_answer()
  drag(tab, "Place W", css(".brief"))
  expect drawn_letters(tab) == "_____"
  press_all(tab, "l i")
  drag(tab, cell(0, 0), css(".hold"))
  expect drawn_letters(tab) == "_I___" and tab.count(css(".carried")) == 0
}

test "a tile is let go even if its gap vanished while it was carried" {
  tab = open_at_the_answer()
  press_all(tab, "space a")
  move_to(tab, cell(2, 0))
  tab.pointer_down()
  move_to(tab, css(".brief"))
  expect tab.texts(css(".carried")) == ["A"]
  tab.press("left")
  tab.pointer_up()
  expect tab.count(css(".carried")) == 0 and spare_letters(tab) == "AIILW"
}

test "a touch that is interrupted leaves the tile where it was" {
  tab = open_at_the_answer()
  tab.press("l")
  ((x, y), (to_x, to_y)) = (middle(tab, cell(0, 0)), middle(tab, cell(4, 0)))
  tab.finger_down(css("#game"), x, y)
  tab.finger_move(css("#game"), to_x, to_y)
  tab.cancel_touch()
  expect drawn_letters(tab) == "L____" and tab.count(css(".carried")) == 0
  tab.tap("Place A")
  expect drawn_letters(tab) == "LA___"
}

test "a press that slips a little is still a tap" {
  tab = open_at_the_answer()
  (x, y) = middle(tab, "Place L")
  point_to(tab, x, y)
  tab.pointer_down()
  point_to(tab, x + 4.0, y)
  tab.pointer_up()
  expect drawn_letters(tab) == "L____"
}

// The orchard, with LIA in its gaps, is one step back from the farm, which has EE in its own.
fn open_after_the_orchard() -> BrowserTab {
  tab = open_at_the_answer()
  press_all(tab, "l i a")
  tab.click("Atlas")
  tab.click(css(".cards > :first-child"))
  press_all(tab, "right down e e")
  tab
}

test "a tile that is being carried when the player goes back takes no letter from that landscape" {
  tab = open_after_the_orchard()
  move_to(tab, cell(0, 0))
  tab.pointer_down()
  move_to(tab, css(".brief"))
  tab.back()
  tab.pointer_up()
  expect drawn_letters(tab) == "LIA__"
}

test "nothing that was picked up in one landscape can be put down in another" {
  set_time_limit(120s)
  held = each(css(".spare:last-child"), cell(0, 1), css(".crest"))
  has_moved = each(true, false)
  tab = open_after_the_orchard()
  move_to(tab, held)
  tab.pointer_down()
  if has_moved { move_to(tab, css(".brief")) }
  tab.back()
  move_to(tab, cell(4, 0))
  expect tab.count(css(".carried, .lifted, #kingdom.held")) == 0
  tab.pointer_up()
  expect drawn_letters(tab) == "LIA__" and tab.is_disabled("Undo")
}

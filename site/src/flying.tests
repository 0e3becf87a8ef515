import test_tabs { css, open_tab }
import ./playing {
  cell_size, drawn_gaps, drawn_letters, middle, open_at_the_answer, open_orchard, point_to,
  position, press_all,
}

with test_tabs

test "the picture shows the landscape that the address names" {
  tab = open_orchard()
  expect tab.texts(css(".hanger")) == ["O", "", "GR", "", "K"]
  expect tab.texts(css(".plot")) == ["", "CE", "AR", "VE", "", "PE", "R", "I", "I"]
  expect tab.texts(css(".clue")) == ["For a perfect landing, think of fruit."]
}

test "an address that names no landscape opens the first" {
  expect open_tab("/?land=atlantis").is_visible("Clover Downs")
}

test "sliding and lowering change the gaps" {
  tab = open_orchard()
  expect position(tab) == "plot 3 at height 7" and drawn_gaps(tab) == [4, 0, 3]
  tab.click("Slide right")
  expect drawn_gaps(tab) == [3, 2, 3]
  tab.click("Lower")
  expect position(tab) == "plot 4 at height 6" and drawn_gaps(tab) == [2, 1, 2]
  tab.click("Undo")
  expect position(tab) == "plot 4 at height 7"
}

test "the kingdom stops at the edges and on a spire, and rises over one in its way" {
  tab = open_orchard()
  expect tab.is_disabled("Raise") and tab.is_disabled("Undo")
  press_all(tab, "down down down down down")
  expect position(tab) == "plot 3 at height 4" and tab.is_disabled("Lower")
  press_all(tab, "right right right right")
  expect position(tab) == "plot 5 at height 5" and tab.is_disabled("Slide right")
}

test "a drag flies the kingdom by whole cells, and is one step to undo" {
  tab = open_orchard()
  size = cell_size(tab)
  (x, y) = middle(tab, css(".crest"))
  point_to(tab, x, y)
  tab.pointer_down()
  point_to(tab, x - size, y)
  point_to(tab, x - 1.6 * size, y + 2.4 * size)
  tab.pointer_up()
  expect position(tab) == "plot 1 at height 5"
  point_to(tab, x, y + 2.0 * size)
  expect position(tab) == "plot 1 at height 5"
  tab.click("Undo")
  expect position(tab) == "plot 3 at height 7" and tab.is_disabled("Undo")
}

test "a touch that is interrupted puts the kingdom back, and a second finger is ignored" {
  tab = open_orchard()
  size = cell_size(tab)
  (x, y) = middle(tab, css(".crest"))
  tab.finger_down(css("#game"), x, y)
  tab.finger_down(css("#game"), x, y - size, finger: 2)
  tab.finger_move(css("#game"), x - 2.0 * size, y - size, finger: 2)
  tab.finger_up(finger: 2)
  expect position(tab) == "plot 3 at height 7"
  tab.finger_move(css("#game"), x + size, y)
  expect position(tab) == "plot 4 at height 7"
  tab.cancel_touch()
  expect position(tab) == "plot 3 at height 7" and tab.is_disabled("Undo")
}

test "a drag that comes back loses no letters, and one that doesn't is saved" {
  tab = open_at_the_answer()
  press_all(tab, "l i")
  size = cell_size(tab)
  (x, y) = middle(tab, css(".crest"))
  point_to(tab, x, y)
  tab.pointer_down()
  point_to(tab, x, y - size)
  expect drawn_letters(tab) == "________"
  point_to(tab, x, y)
  expect drawn_letters(tab) == "LI___"
  point_to(tab, x - size, y)
  tab.pointer_up()
  tab.reload()
  expect position(tab) == "plot 3 at height 6"
}

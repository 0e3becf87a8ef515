import test_tabs { BrowserTab, css, role, wait }
import ./playing {
  cell, cell_size, drawn_letters, heading, middle, open_at_the_answer, open_muted, point_to,
  position, press_all,
}

with test_tabs

fn land_after(keys: Str) -> BrowserTab {
  tab = open_at_the_answer()
  press_all(tab, keys)
  tab.click("Land")
  tab
}

test "three words make a perfect landing" {
  tab = land_after("l i a i w")
  expect heading(tab) == "A perfect landing"
  expect tab.count(css(".verdict .earned")) == 3 and tab.count(css(".rainbow")) > 0
}

test "a word on each side stands, even beside a leg that isn't one" {
  tab = land_after("l i space i w")
  expect heading(tab) == "The kingdom stands" and tab.count(css(".verdict .earned")) == 2
  expect tab.is_visible("1 leg bears no weight. There is a better landing here.")
  expect tab.count(css(".rainbow")) == 0
}

test "a word on each side, with two legs that bear no weight, earns one star" {
  tab = open_muted("town-3")
  expect tab.is_visible("Uncharted town no. 3")
  press_all(tab, "right down a l space space o l enter")
  expect tab.texts(css(".leg.sound .reading")) == ["PALM", "HOLLY"]
  expect heading(tab) == "The kingdom stands" and tab.count(css(".verdict .earned")) == 1
  expect tab.is_visible("2 legs bear no weight. There is a better landing here.")
}

test "without a word on each side, the kingdom falls and earns nothing" {
  (keys, expected) = each(
    ("l i a", "It tips to the right"),
    ("space space i w", "It tips to the left"),
    ("space a", "It teeters, and topples"),
    ("i l w a i", "Down with a crunch"),
  )
  tab = land_after(keys)
  expect heading(tab) == expected and tab.count(css(".verdict .stars")) == 0
}

test "the picture tips the way that the verdict says" {
  (keys, is_right_lower) = each(("l i", true), ("space space i w", false))
  tab = land_after(keys)
  wait(2s)
  [left, right] = tab.bounding_boxes(css(".hub")) else panic("there are two propellers")
  expect (right.y - left.y).abs() > 40.0 and (right.y > left.y) == is_right_lower
}

test "nothing moves while the kingdom is down, and taking off loses no letters" {
  tab = land_after("l i")
  press_all(tab, "left a backspace delete")
  expect position(tab) == "plot 4 at height 6" and not tab.is_visible(role(:button, "Land"))
  tab.click("Take off again")
  expect drawn_letters(tab) == "LI___"
  press_all(tab, "a i w enter")
  expect heading(tab) == "A perfect landing"
}

test "an Enter that is held down lands just once" {
  tab = open_at_the_answer()
  tab.key_down("enter")
  tab.key_repeat("enter")
  tab.key_up("enter")
  expect heading(tab) == "Down with a crunch"
  tab.press("enter")
  expect tab.is_visible(role(:button, "Land"))
}

test "sharing copies the stars, the hints and a link, but no words" {
  tab = land_after("? i space i w")
  tab.click("Share")
  expect tab.is_visible("Copied, with a link to this landscape.")
  [report, link] = (tab.copied() else "").lines() else panic("the report has two lines")
  expect report == "I landed the kingdom in Windfall Vale: ★★☆ with 1 hint."
  expect link.starts_with("http") and link.ends_with("/?land=voyage-2")
}

test "a double click on Land doesn't fall through to the button that takes its place" {
  tab = open_at_the_answer()
  press_all(tab, "l i a i w")
  (x, y) = middle(tab, "Land")
  point_to(tab, x, y)
  for _ in 0..2 {
    tab.pointer_down()
    tab.pointer_up()
    wait(100ms)
  }

  wait(1s)
  expect heading(tab) == "A perfect landing"
  tab.pointer_down()
  tab.pointer_up()
  expect tab.is_visible("The Glittering Coast")
}

test "a double click on Take off again doesn't fall through to the helm" {
  tab = open_at_the_answer()
  tab.resize(390, 844)
  press_all(tab, "l i a i w enter")
  (x, y) = middle(tab, "Take off again")
  point_to(tab, x + 45.0, y)
  for _ in 0..2 {
    tab.pointer_down()
    tab.pointer_up()
    wait(100ms)
  }

  expect position(tab) == "plot 4 at height 6" and drawn_letters(tab) == "LIAIW"
}

test "the cursor stays where it was while the kingdom is down" {
  tab = land_after("l i")
  tab.click("K__I, unfinished")
  tab.click("Take off again")
  tab.press("a")
  expect drawn_letters(tab) == "LIA__"
}

test "a tile that is still being carried when the kingdom lands changes nothing" {
  tab = open_at_the_answer()
  press_all(tab, "l i")
  ((x, y), (to_x, to_y)) = (middle(tab, "Place W"), middle(tab, cell(4, 0)))
  tab.finger_down(css("#game"), x, y)
  tab.finger_move(css("#game"), to_x, to_y)
  press_all(tab, "enter")
  tab.finger_up()
  expect heading(tab) == "It tips to the right"
  tab.click("Take off again")
  tab.press("a")
  expect drawn_letters(tab) == "LIA__"
}

test "landing in the middle of a drag ends the drag where it is" {
  tab = open_at_the_answer()
  size = cell_size(tab)
  (x, y) = middle(tab, css(".crest"))
  tab.finger_down(css("#game"), x, y)
  tab.finger_move(css("#game"), x - size, y)
  tab.press("enter")
  tab.finger_move(css("#game"), x - 2.0 * size, y)
  tab.cancel_touch()
  expect position(tab) == "plot 3 at height 6" and heading(tab) == "Down with a crunch"
  tab.reload()
  expect position(tab) == "plot 3 at height 6"
}

test "Undo takes off again, and takes back no letter" {
  tab = land_after("l i")
  tab.press("ctrl+z")
  expect tab.is_visible(role(:button, "Land")) and drawn_letters(tab) == "LI___"
}

test "a hint that is asked for while the kingdom is down isn't given or counted" {
  tab = land_after("l i space i w")
  tab.press("?")
  expect drawn_letters(tab) == "LI_IW" and tab.texts(css(".score small")) == ["with no hints"]
}

test "the picture turns on the outer edge of the leg that the kingdom tips on" {
  (keys, pivot) = each(("l i", 40), ("l i a", 120), ("space a i w", 80), ("space space i w", 160))
  style = land_after(keys).attribute(css("#landed"), "style") else ""
  expect style.contains("transform-origin: {pivot}px")
}

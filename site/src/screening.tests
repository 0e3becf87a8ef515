// The places whose first landscape spelled an unwelcome word.
import test_tabs { BrowserTab, css, wait }
import ./playing {
  best_stars, drawn_letters, follow_hints, land_by_hints, open_muted, open_with_logbook, position,
  press_all,
}
import ./rules/unwelcome { unwelcome_words }

with test_tabs

test "a place that was given another landscape keeps its clue, and its hints lead to three stars" {
  (code, subject) = each(
    ("daily-2027-04-13", "fruit"),
    ("daily-2027-11-18", "farm animals"),
    ("daily-2027-10-03", "boats and sailing"),
  )
  tab = open_muted(code)
  expect tab.texts(css(".clue strong")) == [subject] and tab.count(css(".reading")) == 5
  land_by_hints(tab)
  expect tab.is_visible("A perfect landing") and best_stars(tab) == 3
}

// The draft is the answer to town-1153's first landscape. In its second, those tiles spell a slur.
test "a place that was given another landscape keeps its stars, but not its unfinished landing" {
  code = each("town-26", "town-1153")
  text = `
    {"best": {"town-1153": 2}, "drafts": {"town-1153": {
      "spot": {"offset": 4, "height": 6},
      "places": [
        {"column": 0, "row": 0}, {"column": 2, "row": 1}, {"column": 0, "row": 1},
        {"column": 0, "row": 2}, {"column": 4, "row": 1}, {"column": 4, "row": 0},
        {"column": 5, "row": 0}, {"column": 2, "row": 0}, {"column": 5, "row": 1}]}}}
    `
  tab = open_with_logbook(text.replace("town-1153", code), address: "/?land={code}")
  expect best_stars(tab) == 2
  expect tab.count(css(".spare.used")) == 0
  expect position(tab) == position(open_muted(code, browser: "newcomer"))

  // What is done in the new landscape is kept.
  press_all(tab, "? ? ?")
  (spot, letters) = (position(tab), drawn_letters(tab))
  tab.reload()
  expect position(tab) == spot and drawn_letters(tab) == letters
  expect tab.count(css(".spare.used")) == 2 and best_stars(tab) == 2
}

// The letters in each row of the picture, from left to right.
fn drawn_rows(tab: BrowserTab) -> List<Text> {
  wait(1s)
  (letters, boxes) =
    (tab.texts(css("#scene .block")), tab.bounding_boxes(css("#scene .block .edge")))
  blocks = List
    .filled_by(letters.size, block => block)
    .sorted_by(block => boxes[block].x.to_int_clamped(0, 9999))
  boxes.map(row => {
    beside = blocks.filter(block => (boxes[block].y - row.y).abs() < row.height / 2.0)
    beside.map(block => Text(letters[block])).join("")
  })
}

test "the hints don't spell a slur across the picture" {
  (code, word) = each(("village-90", "NEGRO"), ("daily-2027-10-18", "WOP"))
  tab = open_muted(code)
  follow_hints(tab)
  rows = drawn_rows(tab)
  expect rows.any(row => row.size > 4) and not rows.any(row => row.contains(word))
}

test "a place that was replaced for its answer keeps its stars and its clue, in a convoy too" {
  text = `
    {"best": {"village-90": 3}, "drafts": {"village-90": {
      "spot": {"offset": 3, "height": 5}, "edition": 0,
      "places": [
        {"column": 1, "row": 0}, {"column": 1, "row": 1}, {"column": 0, "row": 1},
        {"column": 4, "row": 0}, {"column": 0, "row": 0}]}}}
    `
  tab = open_with_logbook(text, address: "/?land=village-90")
  expect best_stars(tab) == 3 and tab.count(css(".spare.used")) == 0
  expect tab.count(css(".reading")) == 3 and tab.texts(css(".clue strong")) == ["wild animals"]
  landscape = tab.texts(css(".hanger, .plot"))
  follow_hints(tab)
  expect not drawn_rows(tab).any(row => unwelcome_words.any(word => row.contains(word)))
  tab.press("enter")
  expect tab.count(css(".verdict .earned")) == 3
  tab.visit("/?land=convoy-89")
  tab.press("2")
  expect tab.texts(css(".hanger, .plot")) == landscape
}

// What the page makes of a logbook that is already in the browser, whether it's sound or damaged.
// Old ones are written out as text, so that they can't follow a change to the logbook's types.
import json
import test_tabs { css, open_tab }
import ./playing {
  best_stars, drawn_letters, for_six_stars, fresh_start, kingdom_states, open_convoy,
  open_with_logbook, position, press_all, shown_kingdom, spare_letters,
}
import ./rules/logbook { Logbook }

with test_tabs

test "a logbook that an earlier visit saved is read in full" {
  text = `
    {"best": {"voyage-2": 1}, "hints": {"voyage-2": 4}, "drafts": {"voyage-2": {
      "spot": {"offset": 3, "height": 6},
      "places": [null, {"column": 0, "row": 1}, null, {"column": 0, "row": 0}, null]}}}
    `
  tab = open_with_logbook(text, address: "/?land=voyage-2")
  expect best_stars(tab) == 1 and drawn_letters(tab) == "LI___"
  press_all(tab, "a i w enter")
  expect tab.texts(css(".score small")) == ["with 4 hints"]
}

test "a convoy neither uses nor changes what an old logbook has for the places that it borrows" {
  text = `
    {"best": {"hamlet-1": 2}, "hints": {"hamlet-1": 4}, "drafts": {"hamlet-1": {
      "spot": {"offset": 2, "height": 6},
      "places": [{"column": 4, "row": 0}, null, null]}}}
    `
  tab = open_with_logbook(text)
  tab.visit("/?land=convoy-1")
  expect position(tab) == "plot 2 at height 7" and tab.count(css(".spare.used, .earned")) == 0
  press_all(tab, "? n g a enter")
  expect tab.texts(css(".score small")) == ["with 1 hint"]
  tab.visit("/?land=hamlet-1")
  expect drawn_letters(tab) == "__A" and best_stars(tab) == 2
  press_all(tab, "n g enter")
  expect tab.texts(css(".score small")) == ["with 4 hints"]
}

test "a convoy that was saved on other editions of its landscapes starts afresh, with its best total" {
  tab = open_convoy(for_six_stars)
  saved = tab.stored(:local, "logbook") else panic("the convoy was saved")

  // The hamlet and the village are on edition 0, and the town is on edition 1.
  expect saved.split_text(`"edition":0`).list().size == 3
  tab.store(:local, "logbook", saved.replace(`"edition":0`, `"edition":1`), is_heard: false)
  tab.reload()
  expect kingdom_states(tab) == ["flying", "flying", "flying"]
  expect shown_kingdom(tab) == "1 hamlet" and position(tab) == "plot 2 at height 7"
  expect spare_letters(tab).size == 17 and tab.is_visible("Best: 6 of 9")
}

test "a logbook that can't be read is reported, until play has begun again" {
  damaged = `{"best": {"voyage-1": 3, "voyage-2": 9}}`
  tab = open_with_logbook(damaged)
  expect tab.address() == "/?land=voyage-1" and best_stars(tab) == 0 and tab.is_visible(fresh_start)
  tab.press("right")
  tab.reload()
  expect not tab.is_visible(fresh_start) and tab.stored(:local, "logbook.unread") == damaged
}

test "the player is told exactly when the logbook can't be read, whatever the damage" {
  sound = `{"best":{"voyage-1":3},"hints":{"voyage-1":2},"drafts":{"town-7":{"spot":{"offset":1,"height":6},"places":[null]}}}`
  at = each(0..=sound.size / 4) * 4
  for text in [
    Text(sound[..at]),
    sound[..at] + "9" + sound[at..],
    sound[..at] + " " + sound[at..],
  ] {
    tab = open_with_logbook(text)
    expect tab.is_visible(fresh_start) == (json.try_decode<Logbook>(text) is none)
    tab.close()
  }
}

test "a first visit, and one with a sound logbook, say nothing of a fresh start" {
  expect not open_tab("/").is_visible(fresh_start)
  expect not open_with_logbook(each("\{}", `{"best": {"voyage-1": 3}}`)).is_visible(fresh_start)
}

test "a logbook that is damaged while the page is open is reported" {
  tab = open_with_logbook(`{"best": {"voyage-1": 3, "voyage-2": 1}}`)
  is_landed = each(false, true)
  if is_landed { tab.press("enter") }
  tab.store(:local, "logbook", "[")
  if is_landed { tab.click("Take off again") }
  expect tab.is_visible(fresh_start)
}

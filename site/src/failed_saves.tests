// What happens when a save fails, in one tab or with others playing meanwhile.
import random
import test_tabs { BrowserTab, css, open_blank_tab, open_tab, wait }
import ./playing {
  advice, best_stars, drawn_letters, fresh_start, heading, is_down, landing_state, open_muted,
  open_with_logbook, position, press_all, readings, spare_letters, spot_and_letters, stored_logbook,
  to_hamlet, to_town, to_village,
}
import ./rules/destination { Destination }
import ./rules/fleet { Fleet }
import ./rules/play { Play }
import ./rules/samples { gap_letters }

with test_tabs

const warning = "Your changes couldn't be saved on this device."

fn press_while_full(tab: BrowserTab, keys: Str) {
  tab.set_storage_full(true)
  press_all(tab, keys)
  expect tab.is_visible(warning)
  tab.set_storage_full(false)
}

test "a tab saves again once there is room, and keeps what another has saved meanwhile" {
  (tab, other) = (open_muted("voyage-2"), open_muted("voyage-1"))
  press_all(tab, "right down")
  press_while_full(tab, "l")
  if each(true, false) { tab.click("Dismiss") }
  other.press("right")
  press_all(tab, "i a i w enter")
  expect not tab.is_visible(warning)
  tab.reload()
  expect best_stars(tab) == 3 and readings(tab) == ["OLIVE", "GRAPE", "KIWI"]
  other.reload()
  expect position(other) == "plot 3 at height 7"
}

test "stars that couldn't be saved are saved with the next move" {
  (tab, other) = (open_muted("voyage-2"), open_muted("voyage-1"))
  press_while_full(tab, "right down l i a i w enter")
  other.press("right")
  press_all(tab, "ctrl+z left")
  tab.reload()
  other.reload()
  expect best_stars(tab) == 3 and position(tab) == "plot 3 at height 6"
  expect position(other) == "plot 3 at height 7"
}

// Each kingdom's spot and letters.
fn kingdoms(tab: BrowserTab) -> List<Text> {
  ["1", "2", "3"].map(key => {
    tab.press(key)
    spot_and_letters(tab)
  })
}

test "two tabs on a convoy agree again after one couldn't save" {
  (tab, other) = (open_muted("convoy-1"), open_muted("convoy-1"))
  press_all(tab, "right down")
  press_while_full(tab, "n")
  press_all(other, "2 left left r c")
  tab.press("c")
  agreed = kingdoms(tab)
  expect kingdoms(other) == agreed and agreed.count(kingdom => kingdom.has('C')) == 1
  tab.reload()
  other.reload()
  expect kingdoms(tab) == agreed and kingdoms(other) == agreed
}

test "hints that couldn't be saved still count, though another tab's move takes their letters" {
  (first, second) = (open_muted("voyage-2"), open_muted("voyage-2"))
  press_while_full(first, "? ?")
  expect readings(first)[0] == "OL_VE"
  second.press("left")
  for tab in [first, second] {
    expect position(tab) == "plot 2 at height 7" and spare_letters(tab) == "AIILW"
  }

  press_all(first, "? l i a i w enter")
  expect heading(first) == "A perfect landing"
  expect first.texts(css(".score small")) == ["with 3 hints"]
  first.reload()
  expect best_stars(first) == 3 and readings(first) == ["OLIVE", "GRAPE", "KIWI"]
}

test "each move or landing that can't be saved says so, though the last notice was dismissed" {
  tab = open_muted(each("voyage-2", "convoy-1"))
  tab.set_storage_full(true)
  for key in ["right", "down", "a", "?", "enter"] {
    tab.press(key)
    expect tab.is_visible(warning)
    tab.click("Dismiss")
    expect not tab.is_visible(warning)
    tab.focus(css("#game"))
  }
}

test "a convoy's total that couldn't be saved outlasts another tab's move in that convoy" {
  (tab, other) = (open_muted("convoy-1"), open_muted("convoy-1"))
  press_all(tab, "{to_hamlet} n g a enter {to_village} r c space a r enter")
  press_while_full(tab, "{to_town} a l space space o l enter")
  press_all(other, "3 left")
  expect landing_state(tab) == landing_state(other) and tab.is_visible("Best: 6 of 9")
  tab.press_in(css("#game"), "right")
  expect other.is_visible("Best: 6 of 9") and landing_state(other) == landing_state(tab)
}

test "a save that another tab made unheard isn't lost, and Try again needs no move" {
  tab = open_muted("voyage-2")
  press_while_full(tab, "right down l i a i w enter")
  tab.store(:local, "logbook", `{"best": {"voyage-1": 2}}`, is_heard: false)
  tab.set_storage_full(true)
  tab.click("Try again")
  expect tab.is_visible(warning)
  tab.set_storage_full(false)
  wait(1s)
  tab.click("Try again")
  expect not tab.is_visible(warning)
  expect ["voyage-1", "voyage-2"].map(code => stored_logbook(tab).stars_at(code)) == [2, 3]
}

test "a save that another tab made unheard, just before this one's failed, isn't lost" {
  tab = open_muted("voyage-2")
  text = `
    {"best": {"voyage-1": 2},
     "drafts": {"voyage-1": {"spot": {"offset": 2, "height": 7}, "places": []}}}
    `
  tab.store(:local, "logbook", text, is_heard: false)
  press_while_full(tab, "right")
  tab.press("down")
  tab.visit("/?land=voyage-1")
  expect best_stars(tab) == 2 and position(tab) == "plot 3 at height 7"
}

test "the stars outlast making room by clearing the logbook, or damage to it" {
  tab = open_muted("voyage-1")
  press_all(tab, "right down e e r enter enter")
  press_while_full(tab, "right down l i a i w enter")
  text = each(none, some("["))
  tab.store(:local, "logbook", text)
  press_all(tab, "ctrl+z left")
  expect stored_logbook(tab).voyage_stars() == 6 and tab.stored(:local, "logbook.unread") == text
}

test "the keys stay with the game when the notice of a failed save is dismissed" {
  tab = open_tab("/?land=voyage-2")
  press_while_full(tab, "right")
  tab.click(each("Dismiss", "Try again"))
  press_all(tab, "down l space")
  expect drawn_letters(tab) == "L____" and not tab.is_visible(warning)
}

test "letters that couldn't be saved aren't given up for the older ones that were" {
  tab = open_muted("voyage-2")
  press_all(tab, "right down l")
  tab.set_storage_full(true)
  press_all(tab, "i a")
  tab.set_storage_full(false)
  open_tab("/?land=voyage-1").press("right")
  expect drawn_letters(tab) == "LIA__"
}

test "the game can be played with a damaged logbook and nowhere to save" {
  tab = open_blank_tab()
  tab.store(:local, "logbook", `{"best": {"voyage-1": 9}}`)
  tab.set_storage_full(true)
  tab.visit("/")
  expect best_stars(tab) == 0
  press_all(tab, "right down e e r enter")
  expect tab.is_visible("A perfect landing")
}

test "the report of a damaged logbook gives way after a move, even if nothing can be saved" {
  tab = open_with_logbook("[")
  tab.set_storage_full(each(false, true))
  expect tab.is_visible(fresh_start)
  tab.press("right")
  expect advice(tab).starts_with("The gaps here take")
}

fn stored_fleet(tab: BrowserTab, code: Str) -> Fleet {
  Play.open(Destination.from_code(code) else panic("it names one"), stored_logbook(tab)).fleet
}

test "however storage fills and empties, each move is saved with all before it, or the page says not" {
  set_time_limit(120s)
  (shared, seed) = each(("voyage-1", 0), ("voyage-1", 1), ("convoy-1", 2))
  codes = [shared, shared, "hamlet-1"]
  tabs = codes.map(code => open_muted(code))
  keys = "? ? ? ? ? ? ? ? backspace left enter enter".words().list()

  // For each tab, the hints that it has taken, and its hints and stars as of its last good save.
  var rng = random.new(seed), taken = [0, 0, 0], hints = [0, 0, 0], stars = [0, 0, 0]
  for _ in 0..60 {
    (actor, key, is_full) = (rng.below(3), keys[rng.below(keys.size)], rng.below(2) == 0)
    (tab, elsewhere) = (tabs[actor], codes[if actor == 2 { 0 } else { 2 }])
    tab.set_storage_full(is_full)
    if is_down(tab) { tab.press("ctrl+z") }
    if tab.is_visible(warning) and rng.below(2) == 0 { tab.click("Dismiss") }
    (before, their_work) = (landing_state(tab), stored_fleet(tab, elsewhere))
    tab.press_in(css("#game"), key)
    if landing_state(tab) == before { continue }
    if key == "?" { taken[actor] += 1 }
    expect stored_fleet(tab, elsewhere) == their_work
    if tab.is_visible(warning) {
      expect is_full
      continue
    }

    kept = stored_fleet(tab, codes[actor])
    spot = kept.landings[0].spot
    expect position(tab) == "plot {spot.offset + 1} at height {spot.height}"
    expect is_down(tab) or drawn_letters(tab) == gap_letters(kept)[0]
    (hints[actor], stars[actor]) = (taken[actor], best_stars(tab))
    logbook = stored_logbook(tab)
    expect logbook.hints_at(shared) == hints[0] + hints[1]
      and logbook.hints_at(codes[2]) == hints[2]
    expect logbook.stars_at(shared) == max(stars[0], stars[1])
      and logbook.stars_at(codes[2]) == stars[2]
    if actor < 2 and not is_down(tab) and not is_down(tabs[1 - actor]) {
      expect landing_state(tabs[1 - actor]) == landing_state(tab)
    }
  }

  expect stars.has(3)
}

import json
import test_tabs { BrowserTab, css, open_blank_tab, open_tab }
import ./playing {
  advice, best_stars, drawn_letters, kingdom_states, land_by_hints, open_at_the_answer, open_muted,
  open_orchard, position, press_all, shown_kingdom, to_hamlet, to_town, to_village,
}
import ./rules/logbook { Logbook }

with test_tabs

test "a reload keeps the spot and the letters" {
  tab = open_at_the_answer()
  press_all(tab, "l space a i ctrl+z")
  tab.reload()
  expect position(tab) == "plot 4 at height 6" and drawn_letters(tab) == "L_A__"
}

test "stars are earned by landing, and a worse landing doesn't take them away" {
  tab = open_at_the_answer()
  press_all(tab, "l i space i w")
  expect best_stars(tab) == 0
  tab.press("enter")
  expect best_stars(tab) == 2
  tab.click("Take off again")
  press_all(tab, "delete enter")
  tab.reload()
  expect best_stars(tab) == 2
}

test "flying on starts the next stop afresh, and Back returns to the letters that were left" {
  tab = open_at_the_answer()
  press_all(tab, "l i a i w enter enter")
  expect tab.is_visible("The Glittering Coast") and tab.address() == "/?land=voyage-3"
  expect best_stars(tab) == 0 and tab.is_disabled("Undo") and tab.is_disabled("Empty the gaps")
  tab.back()
  expect drawn_letters(tab) == "LIAIW" and best_stars(tab) == 3
}

test "a new visit goes on from the first stop that isn't landed" {
  tab = open_tab("/")
  expect tab.address() == "/?land=voyage-1"
  press_all(tab, "right down e e r enter")
  expect tab.is_visible("A perfect landing")
  expect open_tab("/").is_visible("Windfall Vale")
}

test "two tabs that play at once keep each other's stars" {
  (orchard, farm) = (open_at_the_answer(), open_tab("/?land=voyage-1"))
  press_all(orchard, "l i a")
  press_all(farm, "right down e e r enter")
  press_all(orchard, "i w enter")
  farm.reload()
  orchard.reload()
  expect best_stars(farm) == 3 and best_stars(orchard) == 3
}

test "a key in a tab that was left open doesn't wipe the letters that were placed in another" {
  left_open = open_orchard()
  tab = open_at_the_answer()
  press_all(tab, "l i a i")
  left_open.press("ctrl+z")
  tab.reload()
  expect position(tab) == "plot 4 at height 6" and drawn_letters(tab) == "LIAI_"
}

test "the game can be played with a damaged logbook and nowhere to save" {
  tab = open_blank_tab()
  tab.store(:local, "logbook", `{"best": {"voyage-1": 9}}`)
  tab.set_storage_full(true)
  tab.visit("/")
  expect best_stars(tab) == 0
  press_all(tab, "right down e e r enter")
  expect tab.is_visible("A perfect landing")
}

test "the voyage has an ending, and leads on to uncharted lands of the same size" {
  tab = open_tab("/?land=voyage-12")
  land_by_hints(tab)
  expect tab.is_visible("Home at last")
  tab.click("Fly on")
  expect tab.address().starts_with("/?land=capital-") and tab.count(css(".reading")) == 6
}

test "going back while the kingdom is down takes neither its stars nor its steps along" {
  tab = open_tab("/?land=voyage-1")
  press_all(tab, "right down e e r enter enter right down l i space i w enter")
  expect best_stars(tab) == 2
  tab.back()
  expect tab.is_visible("Clover Downs") and tab.is_disabled("Undo")
  press_all(tab, "delete enter")
  expect tab.is_visible("Down with a crunch") and best_stars(tab) == 3
  tab.forward()
  expect best_stars(tab) == 2 and drawn_letters(tab) == "LI_IW" and tab.is_disabled("Undo")
}

test "a logbook that an earlier visit saved is read in full" {
  tab = open_blank_tab()
  tab.store(
    :local,
    "logbook",
    `{"best": {"voyage-2": 1}, "hints": {"voyage-2": 4}, "drafts": {"voyage-2": {`
      + `"spot": {"offset": 3, "height": 6}, `
      + `"places": [null, {"column": 0, "row": 1}, null, {"column": 0, "row": 0}, null]}}}`,
  )
  tab.visit("/?land=voyage-2")
  expect best_stars(tab) == 1 and drawn_letters(tab) == "LI___"
  press_all(tab, "a i w enter")
  expect tab.texts(css(".score small")) == ["with 4 hints"]
}

test "a convoy resumes with its standing kingdom down, and the atlas leads back to it" {
  tab = open_muted("convoy-1")
  press_all(tab, "{to_hamlet} n g a enter {to_town} a l")
  tab.reload()
  expect shown_kingdom(tab) == "2 village"
    and kingdom_states(tab) == ["stands 3", "flying", "flying"]
  tab.visit("/?land=voyage-1")
  tab.press("right")
  tab.click("Atlas")
  tab.click(css(".convoys button", showing: "Convoy no. 1"))
  expect tab.address() == "/?land=convoy-1" and kingdom_states(tab)[0] == "stands 3"
  tab.press("3")
  expect tab.is_visible("PALM, sound")
}

test "a convoy's kingdom that had fallen, or had been taken off, resumes flying with its letters" {
  tab = open_muted("convoy-1")
  press_all(
    tab,
    "{to_hamlet} n g a enter {to_village} r c {each("enter", "space a r enter ctrl+z")}",
  )
  letters = drawn_letters(tab)
  tab.reload()
  expect shown_kingdom(tab) == "2 village"
    and kingdom_states(tab) == ["stands 3", "flying", "flying"]
  expect drawn_letters(tab) == letters
}

test "a convoy neither uses nor changes what an old logbook has for the places that it borrows" {
  old_text = `{"best":{"hamlet-1":2},"hints":{"hamlet-1":4},"drafts":{"hamlet-1":{`
    + `"spot":{"offset":2,"height":6},"places":[{"column":4,"row":0},null,null]}}}`
  tab = open_with_logbook(old_text)
  tab.visit("/?land=convoy-1")
  expect position(tab) == "plot 2 at height 7" and tab.count(css(".spare.used, .earned")) == 0
  press_all(tab, "? n g a enter")
  expect tab.texts(css(".score small")) == ["with 1 hint"]
  tab.visit("/?land=hamlet-1")
  expect drawn_letters(tab) == "__A" and best_stars(tab) == 2
  press_all(tab, "n g enter")
  expect tab.texts(css(".score small")) == ["with 4 hints"]
}

const fresh_start = "Your saved progress couldn't be read, so this is a fresh start."

fn open_with_logbook(text: Str) -> BrowserTab {
  tab = open_blank_tab()
  tab.store(:local, "muted", "true")
  tab.store(:local, "logbook", text)
  tab.visit("/")
  tab
}

test "a logbook that can't be read is reported, until play has begun again" {
  damaged = `{"best": {"voyage-1": 3, "voyage-2": 9}}`
  tab = open_with_logbook(damaged)
  expect tab.address() == "/?land=voyage-1" and best_stars(tab) == 0 and tab.is_visible(fresh_start)
  tab.press("right")
  tab.reload()
  expect not tab.is_visible(fresh_start) and tab.stored(:local, "logbook.unread") == damaged
}

test "the player is told exactly when the logbook can't be read, whatever the damage" {
  sound = `{"best":{"voyage-1":3},"hints":{"voyage-1":2},"drafts":{"town-7":{"spot":{"offset":1,"height":6},"places":[null]}}}`
  at = each(0..=sound.size / 4) * 4
  for text in [
    Text(sound[..at]),
    sound[..at] + "9" + sound[at..],
    sound[..at] + " " + sound[at..],
  ] {
    tab = open_with_logbook(text)
    expect tab.is_visible(fresh_start) == (json.try_decode<Logbook>(text) is none)
    tab.close()
  }
}

test "a first visit, and one with a sound logbook, say nothing of a fresh start" {
  expect not open_tab("/").is_visible(fresh_start)
  expect not open_with_logbook(each("\{}", `{"best": {"voyage-1": 3}}`)).is_visible(fresh_start)
}

test "a logbook that is damaged while the page is open is reported" {
  tab = open_with_logbook(`{"best": {"voyage-1": 3, "voyage-2": 1}}`)
  is_landed = each(false, true)
  if is_landed { tab.press("enter") }
  tab.store(:local, "logbook", "[")
  if is_landed { tab.click("Take off again") }
  expect tab.is_visible(fresh_start)
}

test "the report of a damaged logbook gives way after a move, even if nothing can be saved" {
  tab = open_with_logbook("[")
  tab.set_storage_full(each(false, true))
  expect tab.is_visible(fresh_start)
  tab.press("right")
  expect advice(tab).starts_with("The gaps here take")
}

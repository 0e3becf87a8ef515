// What is saved as one tab plays. See also tabs.tests, failed_saves.tests and old_logbooks.tests.
import test_tabs { css, open_tab }
import ./playing {
  best_stars, drawn_letters, for_six_stars, kingdom_states, land_by_hints, open_at_the_answer,
  open_muted, position, press_all, shown_kingdom, to_hamlet, to_town, to_village,
}

with test_tabs

test "a reload keeps the spot and the letters" {
  tab = open_at_the_answer()
  press_all(tab, "l space a i ctrl+z")
  tab.reload()
  expect position(tab) == "plot 4 at height 6" and drawn_letters(tab) == "L_A__"
}

test "stars are earned by landing, and a worse landing doesn't take them away" {
  tab = open_at_the_answer()
  press_all(tab, "l i space i w")
  expect best_stars(tab) == 0
  tab.press("enter")
  expect best_stars(tab) == 2
  tab.click("Take off again")
  press_all(tab, "delete enter")
  tab.reload()
  expect best_stars(tab) == 2
}

test "flying on starts the next stop afresh, and Back returns to the letters that were left" {
  tab = open_at_the_answer()
  press_all(tab, "l i a i w enter enter")
  expect tab.is_visible("The Glittering Coast") and tab.address() == "/?land=voyage-3"
  expect best_stars(tab) == 0 and tab.is_disabled("Undo") and tab.is_disabled("Empty the gaps")
  tab.back()
  expect drawn_letters(tab) == "LIAIW" and best_stars(tab) == 3
}

test "a new visit goes on from the first stop that isn't landed" {
  tab = open_tab("/")
  expect tab.address() == "/?land=voyage-1"
  press_all(tab, "right down e e r enter")
  expect tab.is_visible("A perfect landing")
  expect open_tab("/").is_visible("Windfall Vale")
}

test "the voyage has an ending, and leads on to uncharted lands of the same size" {
  tab = open_tab("/?land=voyage-12")
  land_by_hints(tab)
  expect tab.is_visible("Home at last")
  tab.click("Fly on")
  expect tab.address().starts_with("/?land=capital-") and tab.count(css(".reading")) == 6
}

test "going back while the kingdom is down takes neither its stars nor its steps along" {
  tab = open_tab("/?land=voyage-1")
  press_all(tab, "right down e e r enter enter right down l i space i w enter")
  expect best_stars(tab) == 2
  tab.back()
  expect tab.is_visible("Clover Downs") and tab.is_disabled("Undo")
  press_all(tab, "delete enter")
  expect tab.is_visible("Down with a crunch") and best_stars(tab) == 3
  tab.forward()
  expect best_stars(tab) == 2 and drawn_letters(tab) == "LI_IW" and tab.is_disabled("Undo")
}

test "a convoy resumes with its standing kingdom down, and the atlas leads back to it" {
  tab = open_muted("convoy-1")
  press_all(tab, "{to_hamlet} n g a enter {to_town} a l")
  tab.reload()
  expect shown_kingdom(tab) == "2 village"
    and kingdom_states(tab) == ["stands 3", "flying", "flying"]
  tab.visit("/?land=voyage-1")
  tab.press("right")
  tab.click("Atlas")
  tab.click(css(".convoys button", showing: "Convoy no. 1"))
  expect tab.address() == "/?land=convoy-1" and kingdom_states(tab)[0] == "stands 3"
  tab.press("3")
  expect tab.is_visible("PALM, sound")
}

test "a convoy's kingdom that had fallen, or had been taken off, resumes flying with its letters" {
  tab = open_muted("convoy-1")
  press_all(
    tab,
    "{to_hamlet} n g a enter {to_village} r c {each("enter", "space a r enter ctrl+z")}",
  )
  letters = drawn_letters(tab)
  tab.reload()
  expect shown_kingdom(tab) == "2 village"
    and kingdom_states(tab) == ["stands 3", "flying", "flying"]
  expect drawn_letters(tab) == letters
}

// Players' browsers already have logbooks in this format, so no field's name in it may change.
test "the logbook is saved in the format that it has always had" {
  tab = open_muted("voyage-1")
  press_all(tab, "? e e r enter")
  tab.visit("/?land=convoy-1")
  press_all(tab, for_six_stars)
  expected = `
    {"best": {"voyage-1": 3},
     "drafts": {"voyage-1": {
       "spot": {"offset": 2, "height": 6},
       "places": [{"column": 0, "row": 0}, {"column": 0, "row": 1}, {"column": 4, "row": 0}],
       "edition": 0}},
     "hints": {"voyage-1": 1},
     "totals": [[1, 6]],
     "convoy_drafts": [[1, {
       "landings": [
         {"spot": {"offset": 2, "height": 6},
          "places": [
            {"column": 4, "row": 0}, null, null, null, null, null, {"column": 0, "row": 1}, null,
            null, null, {"column": 0, "row": 0}, null, null, null, null, null, null],
          "edition": 0},
         {"spot": {"offset": 0, "height": 7},
          "places": [
            null, {"column": 4, "row": 0}, null, null, {"column": 0, "row": 1}, null, null, null,
            null, null, null, null, {"column": 0, "row": 0}, {"column": 4, "row": 1}, null, null,
            null],
          "edition": 0},
         {"spot": {"offset": 3, "height": 6},
          "places": [
            null, null, {"column": 0, "row": 0}, null, null, null, null, {"column": 0, "row": 1},
            {"column": 5, "row": 1}, null, null, {"column": 5, "row": 0}, null, null, null, null,
            null],
          "edition": 1}],
       "is_down": [true, true, true]}]],
     "last_convoy": 1}
    `
  expect tab.stored(:local, "logbook") == expected.words().list().join("")
}

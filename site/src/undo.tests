// Undo, mostly in a convoy. The top of convoy.tests has the first convoy's answers.
import test_tabs { BrowserTab, css }
import ./playing {
  advice, drawn_letters, kingdom_states, open_convoy, open_muted, position, press_all, readings,
  shown_kingdom, spare_letters, to_hamlet, to_town, to_village,
}

with test_tabs

test "a slide can be undone after a look at another kingdom" {
  tab = open_convoy("{to_village} r c r u a r right")
  expect spare_letters(tab) == "AAAACDGLLLNORRRUZ"
  press_all(tab, "3 2 ctrl+z")
  expect position(tab) == "plot 1 at height 7" and readings(tab) == ["URCHIN", "WALRUS", "SHARK"]
  expect spare_letters(tab) == "AAADGLLLNOZ"
}

test "Undo takes back only the shown kingdom's steps" {
  tab = open_convoy("{to_hamlet} n {to_village} r c 1 g 2 ctrl+z")
  expect drawn_letters(tab) == "R_____"
  tab.press("1")
  expect readings(tab)[0] == "MANGO"
  tab.press("ctrl+z")
  expect drawn_letters(tab) == "N__"
  tab.press("ctrl+z")
  expect drawn_letters(tab) == "___" and position(tab) == "plot 3 at height 6"
  tab.press("2")
  expect drawn_letters(tab) == "R_____" and spare_letters(tab) == "AAAACDGLLLNORRUZ"
}

test "a kingdom with no step has nothing to undo, even if another has" {
  tab = open_convoy("right 3")
  before = tab.screen()
  expect tab.is_disabled("Undo")
  tab.press("ctrl+z")
  expect tab.screen() == before and shown_kingdom(tab) == "3 town"
  tab.press("1")
  expect position(tab) == "plot 3 at height 7"
  tab.click("Undo")
  expect position(tab) == "plot 2 at height 7" and tab.is_disabled("Undo")
}

test "a kingdom that takes off because it fell and was left keeps its steps" {
  tab = open_convoy("{to_village} r c enter")
  expect tab.is_visible("It tips to the right")
  press_all(tab, "3 2")
  expect kingdom_states(tab)[1] == "flying" and readings(tab)[0] == "URCHIN"
  tab.press("ctrl+z")
  expect drawn_letters(tab) == "R_____"
}

test "after the main button, Undo takes a kingdom off and then takes back its steps" {
  tab = open_convoy("{to_hamlet} n g a enter")
  tab.click("On to the village")
  press_all(tab, "1 ctrl+z")
  expect kingdom_states(tab)[0] == "flying" and readings(tab) == ["MANGO", "GRAPE"]
  tab.press("ctrl+z")
  expect drawn_letters(tab) == "NG_"
}

test "hints can be undone after a switch by the buttons, and still count" {
  tab = open_convoy("3 ? ?")
  expect position(tab) == "plot 4 at height 6" and drawn_letters(tab) == "A_______"
  for number in [1, 3] { tab.click(css(".switcher > :nth-child({number})")) }
  press_all(tab, "ctrl+z ctrl+z")
  expect position(tab) == "plot 3 at height 7" and spare_letters(tab) == "AAAACDGLLLNORRRUZ"
  press_all(tab, "{to_hamlet} n g a enter")
  expect tab.texts(css(".score small")) == ["with 2 hints"]
}

test "Undo starts afresh in every kingdom after a reload, a visit or another tab's doing" {
  tab = open_convoy("right 2 right")
  match each(0..4) {
    0 => tab.reload()
    1 => _ = open_convoy("3 right")
    2 => _ = open_convoy("3 enter")
    else => {
      tab.click("Atlas")
      tab.click("New convoy")
      tab.back()
    }
  }

  for (key, spot) in [("1", "plot 3 at height 7"), ("2", "plot 4 at height 7")] {
    press_all(tab, "{key} ctrl+z")
    expect tab.is_disabled("Undo") and position(tab) == spot
  }
}

test "another tab that only looks at the kingdoms leaves Undo alone" {
  tab = open_convoy("right 2")
  _ = open_convoy("3 2 1")
  press_all(tab, "1 ctrl+z")
  expect position(tab) == "plot 2 at height 7"
}

test "Undo sends a hint's letter back to its kingdom after a switch, unless that one is down" {
  is_down = each(false, true)
  tab = open_convoy("{to_hamlet} c r a {to_village} r z ? 1")
  expect drawn_letters(tab) == "_RA"
  if is_down {
    press_all(tab, "delete n g a enter")
    expect kingdom_states(tab)[0] == "stands 3"
  }

  press_all(tab, "2 ctrl+z")
  expect drawn_letters(tab) == "RZ____" and spare_letters(tab).has('C') == is_down
  tab.press("1")
  expect readings(tab) == [if is_down { "MANGO" } else { "MACRO" }, "GRAPE"]
}

test "Undo leaves a letter that another kingdom has taken since, and says where it is" {
  tab = open_convoy("{to_village} r c r u a r right {to_hamlet} c r a {each("", "enter")} 2 ctrl+z")
  expect position(tab) == "plot 1 at height 7" and drawn_letters(tab) == "R_RUA_"
  expect advice(tab) == "Undo couldn't bring back every letter. The hamlet has the C."
  tab.press("1")
  expect readings(tab) == ["MACRO", "GRAPE"]
}

test "Undo says nothing if the hold has another of the letter that was taken" {
  tab = open_convoy("{to_village} r c r u a r right {to_town} a 2 ctrl+z")
  expect readings(tab) == ["URCHIN", "WALRUS", "SHARK"] and spare_letters(tab) == "AADGLLLNOZ"
  expect advice(tab) == "Every leg is a word. Bring the kingdom down!"
}

test "with nothing to undo, the key doesn't move the cursor or count as playing the convoy" {
  tab = open_convoy("{to_town} 1")
  tab.visit("/?land=convoy-2")
  tab.press("right")
  tab.visit("/?land=convoy-1")
  saved = tab.stored(:local, "logbook")
  press_all(tab, "3 space ctrl+z")
  expect tab.stored(:local, "logbook") == saved
  tab.press("l")
  expect drawn_letters(tab) == "__L_____"
}

test "outside a convoy, the Undo key sends the cursor back even with nothing to undo" {
  tab = open_muted("voyage-2")
  press_all(tab, "right down")
  tab.reload()
  press_all(tab, "space ctrl+z a")
  expect readings(tab) == ["OA_VE", "GR_PE", "K__I"]
}

test "Undo keeps the last 1,000 steps" {
  set_time_limit(120s)
  tab = open_muted("voyage-2")
  press_all(tab, "right down {"up down ".repeat(500)} {"ctrl+z ".repeat(999)}")
  expect position(tab) == "plot 4 at height 7" and tab.is_enabled("Undo")
  tab.press("ctrl+z")
  expect position(tab) == "plot 4 at height 6" and tab.is_disabled("Undo")
}

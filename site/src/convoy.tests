// Playing a convoy. The first has these answers:
//
//     hamlet    MA[NG]O  GR[A]PE                        plot 3, height 6
//     village   U[RC]HIN  WAL[RU]S  SH[AR]K             plot 1, height 7
//     town      P[AL]M  A[LD]ER  H[AZ]EL  H[OL]LY       plot 4, height 6
import test_tabs { BrowserTab, css, open_tab }
import ./playing {
  advice, cell, drawn_letters, follow_hints, for_six_stars, heading, kingdom_states, middle,
  open_convoy, open_muted, point_to, position, press_all, readings, shown_kingdom, spare_letters,
  to_hamlet, to_town, to_village,
}

with test_tabs

test "a convoy opens on its hamlet, and its buttons and keys show each kingdom with its clue" {
  tab = open_convoy("")
  expect shown_kingdom(tab) == "1 hamlet" and spare_letters(tab) == "AAAACDGLLLNORRRUZ"
  expect kingdom_states(tab) == ["flying", "flying", "flying"]
  for (number, subject) in [(2, "sea creatures"), (3, "trees"), (1, "fruit")] {
    if each(true, false) {
      tab.press("{number}")
    } else {
      tab.click(css(".switcher > :nth-child({number})"))
    }

    expect tab.texts(css(".clue strong")) == [subject]
  }
}

test "the last convoy borrows the first village, and there is none after it" {
  tab = open_muted("convoy-999999")
  expect spare_letters(tab) == "AAEIILLMNRRSTUU"
  for index, code in ["hamlet-999999", "village-0", "town-1"] {
    tab.press("{index + 1}")
    landscape = css(".hanger, .plot, .clue")
    expect tab.texts(landscape) == open_muted(code).texts(landscape)
  }

  expect open_muted("convoy-1000000").address() == "/?land=voyage-1"
}

test "a letter in one kingdom is out of the hold for the others, and typing it says where it is" {
  tab = open_convoy("{to_hamlet} c r a enter")
  expect readings(tab) == ["MACRO", "GRAPE"] and position(tab) == "plot 3 at height 6"
  expect kingdom_states(tab) == ["stands 3", "flying", "flying"] and tab.is_visible("Best: 0 of 9")
  press_all(tab, to_village)
  expect tab.texts(css(".spare")).join("") == "AAADGLLLNORRUZ"
  expect position(tab) == "plot 1 at height 7"
  expect advice(tab).starts_with("The gaps here take 6 letters, and the hold has 14.")
  tab.press("c")
  expect drawn_letters(tab) == "______"
  expect advice(tab) == "No C is left in the hold. The hamlet has it."
}

test "typing a letter that is used up names another kingdom before the shown one" {
  tab = open_convoy("{to_village} r r {to_town} r z")
  tab.press("z")
  expect advice(tab) == "No Z is left in the hold. The town has it."
  tab.press("r")
  expect advice(tab) == "No R is left in the hold. The village has it."
  press_all(tab, "2 r")
  expect advice(tab) == "No R is left in the hold. The town has it."
  tab.press("q")
  expect advice(tab) == "There is no Q in the hold."
}

test "a fallen kingdom takes off when it's left, and a move returns only the shown one's letters" {
  tab = open_convoy("{to_village} r c enter")
  expect tab.is_visible("It tips to the right") and kingdom_states(tab)[1] == "fallen"
  press_all(tab, "3 2")
  expect position(tab) == "plot 1 at height 7" and tab.is_visible("URCHIN, sound")
  expect kingdom_states(tab)[1] == "flying" and tab.is_enabled("Undo")
  press_all(tab, "1 n")
  expect spare_letters(tab) == "AAAADGLLLORRUZ"
  tab.press(each("right", "delete"))
  expect spare_letters(tab) == "AAAADGLLLNORRUZ"
  tab.press("2")
  expect drawn_letters(tab) == "RC____"
}

test "the key of the kingdom that is shown changes nothing, and no number does outside a convoy" {
  tab = open_convoy("{to_village} r c 2")
  expect tab.is_enabled("Undo")
  press_all(tab, "enter 2 4")
  expect tab.is_visible("It tips to the right")
  lone = open_muted("hamlet-1")
  press_all(lone, "right down n 2")
  expect drawn_letters(lone) == "N__" and lone.is_enabled("Undo")
  expect lone.count(css(".switcher")) == 0
}

test "a tile that is being carried doesn't go along to another kingdom" {
  tab = open_tab("/?land=convoy-1")
  press_all(tab, "{to_village} {to_hamlet}")
  (x, y) = middle(tab, "Place Z")
  point_to(tab, x, y)
  tab.pointer_down()
  point_to(tab, x, y - 60.0)
  tab.press("2")
  (to_x, to_y) = middle(tab, cell(0, 0))
  point_to(tab, to_x, to_y)
  tab.pointer_up()
  expect drawn_letters(tab) == "______" and tab.count(css(".carried")) == 0
}

test "switching in the middle of a drag ends the drag where it is" {
  tab = open_tab("/?land=convoy-1")
  (x, y) = middle(tab, css(".crest"))
  point_to(tab, x, y)
  tab.pointer_down()
  point_to(tab, x - 400.0, y)
  tab.press("2")
  point_to(tab, x + 400.0, y)
  tab.pointer_up()
  expect position(tab) == "plot 3 at height 7"
  tab.reload()
  expect position(tab) == "plot 1 at height 7"
}

test "three perfect landings empty the hold and earn nine stars, and the places get none" {
  tab = open_convoy("{to_hamlet} n g a enter")
  expect heading(tab) == "A perfect landing" and not tab.is_visible("Share")
  tab.click("On to the village")
  expect spare_letters(tab) == "AAACDLLLORRRUZ"
  press_all(tab, "left left r c r u a r enter enter right down a l l d a z o l")
  expect position(tab) == "plot 4 at height 6" and tab.is_visible("Best: 0 of 9")
  expect spare_letters(tab) == "" and tab.count(css(".spare.used")) == 8
  tab.press("enter")
  expect heading(tab) == "The convoy earns 9 of 9 stars"
  expect tab.count(css(".verdict .earned")) == 9 and tab.is_visible("Best: 9 of 9")
  expect tab.texts(css(".words"))
    == ["MANGO, GRAPE · URCHIN, WALRUS, SHARK · PALM, ALDER, HAZEL, HOLLY"]
  for code in ["hamlet-1", "village-2", "town-3"] {
    tab.visit("/?land={code}")
    expect tab.count(css(".brief .star")) == 3 and tab.count(css(".earned, .spare.used")) == 0
    expect position(tab) == position(open_muted(code, browser: "newcomer"))
  }
}

test "the total follows each landing, and the best is never lowered" {
  tab = open_convoy(for_six_stars)
  expect kingdom_states(tab) == ["stands 3", "stands 2", "stands 1"]
  expect heading(tab) == "The convoy earns 6 of 9 stars"
  expect tab.texts(css(".words")) == ["MANGO, GRAPE · URCHIN, SHARK · PALM, HOLLY"]
  tab.press("2")
  tab.click("Take off again")
  expect kingdom_states(tab) == ["stands 3", "flying", "stands 1"]
  press_all(tab, "r u enter")
  expect heading(tab) == "The convoy earns 7 of 9 stars"
  press_all(tab, "ctrl+z backspace backspace enter")
  expect tab.count(css(".verdict .earned")) == 6 and tab.is_visible("Best: 7 of 9")
  tab.reload()
  expect heading(tab) == "The convoy earns 6 of 9 stars" and tab.is_visible("Best: 7 of 9")
}

test "the main button goes round to the next kingdom that is flying" {
  tab = open_convoy("{to_village} r c space a r enter")
  expect tab.is_focused("On to the town")
  press_all(tab, "enter right down a l space space o l enter")
  expect tab.is_focused("On to the hamlet")
  press_all(tab, "2 enter")
  expect shown_kingdom(tab) == "1 hamlet"
  tab.press("enter")
  expect heading(tab) == "Down with a crunch" and tab.is_visible("Best: 0 of 9")
}

test "a convoy's verdict can be shared without its words, and leads to a new convoy" {
  tab = open_convoy(for_six_stars)
  tab.click("Share")
  [report, link] = (tab.copied() else "").lines() else panic("the report has two lines")
  expect report == "I landed convoy no. 1 for 6 of 9 stars: ★★★ ★★☆ ★☆☆ with no hints."
  expect link.ends_with("/?land=convoy-1")
  tab.click("New convoy")
  expect tab.address().starts_with("/?land=convoy-") and tab.address() != "/?land=convoy-1"
  expect kingdom_states(tab) == ["flying", "flying", "flying"] and tab.is_visible("Best: 0 of 9")
}

test "a hint names the kingdom that is down on a needed letter, and that hint isn't counted" {
  tab = open_convoy("{to_hamlet} c r a enter {to_village} c ?")
  expect drawn_letters(tab) == "R_____"
  saved = tab.stored(:local, "logbook")
  press_all(tab, "? ?")
  expect advice(tab) == "The hamlet has the C that is needed here, and must take off first."
  expect drawn_letters(tab) == "R_____" and tab.stored(:local, "logbook") == saved
  tab.press("1")
  expect kingdom_states(tab)[0] == "stands 3" and readings(tab) == ["MACRO", "GRAPE"]
  expect tab.texts(css(".score small")) == ["with 1 hint"]
  tab.click("Take off again")
  follow_hints(tab)
  expect readings(tab) == ["MANGO", "GRAPE"]
  for key in ["2", "3"] {
    tab.press(key)
    follow_hints(tab)
  }

  press_all(tab, "enter enter enter enter enter")
  expect heading(tab) == "The convoy earns 9 of 9 stars"

  // Two in the hamlet, six in the village, and the spot and eight letters in the town.
  expect tab.texts(css(".score small")) == ["with 17 hints"]
}

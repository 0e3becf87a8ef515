// Playing a convoy. The first has these answers:
//
//     hamlet    MA[NG]O  GR[A]PE                        plot 3, height 6
//     village   U[RC]HIN  WAL[RU]S  SH[AR]K             plot 1, height 7
//     town      P[AL]M  A[LD]ER  H[AZ]EL  H[OL]LY       plot 4, height 6
import test_tabs { BrowserTab, css, open_tab }
import ./playing {
  advice, cell, drawn_letters, kingdom_states, middle, open_muted, point_to, position, press_all,
  shown_kingdom, spare_letters, to_hamlet, to_town, to_village,
}

with test_tabs

fn open_after(keys: Str) -> BrowserTab {
  tab = open_muted("convoy-1")
  press_all(tab, keys)
  tab
}

test "a convoy opens on its hamlet, and its buttons and keys show each kingdom with its clue" {
  tab = open_after("")
  expect shown_kingdom(tab) == "1 hamlet" and spare_letters(tab) == "AAAACDGLLLNORRRUZ"
  expect kingdom_states(tab) == ["flying", "flying", "flying"]
  for (number, subject) in [(2, "sea creatures"), (3, "trees"), (1, "fruit")] {
    if each(true, false) {
      tab.press("{number}")
    } else {
      tab.click(css(".switcher > :nth-child({number})"))
    }

    expect tab.texts(css(".clue strong")) == [subject]
  }
}

test "the last convoy borrows the first village, and there is none after it" {
  tab = open_muted("convoy-999999")
  expect spare_letters(tab) == "AAEIILLMNRRSTUU"
  for index, code in ["hamlet-999999", "village-0", "town-1"] {
    tab.press("{index + 1}")
    landscape = css(".hanger, .plot, .clue")
    expect tab.texts(landscape) == open_muted(code).texts(landscape)
  }

  expect open_muted("convoy-1000000").address() == "/?land=voyage-1"
}

test "a letter in one kingdom is out of the hold for the others, and typing it says where it is" {
  tab = open_after("{to_hamlet} c r a enter")
  expect tab.texts(css(".reading")) == ["MACRO", "GRAPE"] and position(tab) == "plot 3 at height 6"
  expect kingdom_states(tab) == ["stands 3", "flying", "flying"] and tab.is_visible("Best: 0 of 9")
  press_all(tab, to_village)
  expect tab.texts(css(".spare")).join("") == "AAADGLLLNORRUZ"
  expect position(tab) == "plot 1 at height 7"
  expect advice(tab).starts_with("The gaps here take 6 letters, and the hold has 14.")
  tab.press("c")
  expect drawn_letters(tab) == "______"
  expect advice(tab) == "No C is left in the hold. The hamlet has it."
}

test "typing a letter that is used up names another kingdom before the shown one" {
  tab = open_after("{to_village} r r {to_town} r z")
  tab.press("z")
  expect advice(tab) == "No Z is left in the hold. The town has it."
  tab.press("r")
  expect advice(tab) == "No R is left in the hold. The village has it."
  press_all(tab, "2 r")
  expect advice(tab) == "No R is left in the hold. The town has it."
  tab.press("q")
  expect advice(tab) == "There is no Q in the hold."
}

test "a fallen kingdom takes off when it's left, and a move returns only the shown one's letters" {
  tab = open_after("{to_village} r c enter")
  expect tab.is_visible("It tips to the right") and kingdom_states(tab)[1] == "fallen"
  press_all(tab, "3 2")
  expect position(tab) == "plot 1 at height 7" and tab.is_visible("URCHIN, sound")
  expect kingdom_states(tab)[1] == "flying" and tab.is_disabled("Undo")
  press_all(tab, "1 n")
  expect spare_letters(tab) == "AAAADGLLLORRUZ"
  tab.press(each("right", "delete"))
  expect spare_letters(tab) == "AAAADGLLLNORRUZ"
  tab.press("2")
  expect drawn_letters(tab) == "RC____"
}

test "the key of the kingdom that is shown changes nothing, and no number does outside a convoy" {
  tab = open_after("{to_village} r c 2")
  expect tab.is_enabled("Undo")
  press_all(tab, "enter 2 4")
  expect tab.is_visible("It tips to the right")
  lone = open_muted("hamlet-1")
  press_all(lone, "right down n 2")
  expect drawn_letters(lone) == "N__" and lone.is_enabled("Undo")
  expect lone.count(css(".switcher")) == 0
}

test "a tile that is being carried doesn't go along to another kingdom" {
  tab = open_tab("/?land=convoy-1")
  press_all(tab, "{to_village} {to_hamlet}")
  (x, y) = middle(tab, "Place Z")
  point_to(tab, x, y)
  tab.pointer_down()
  point_to(tab, x, y - 60.0)
  tab.press("2")
  (to_x, to_y) = middle(tab, cell(0, 0))
  point_to(tab, to_x, to_y)
  tab.pointer_up()
  expect drawn_letters(tab) == "______" and tab.count(css(".carried")) == 0
}

test "switching in the middle of a drag ends the drag where it is" {
  tab = open_tab("/?land=convoy-1")
  (x, y) = middle(tab, css(".crest"))
  point_to(tab, x, y)
  tab.pointer_down()
  point_to(tab, x - 400.0, y)
  tab.press("2")
  point_to(tab, x + 400.0, y)
  tab.pointer_up()
  expect position(tab) == "plot 3 at height 7"
  tab.reload()
  expect position(tab) == "plot 1 at height 7"
}

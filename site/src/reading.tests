import test_tabs { BrowserTab, css }
import ./playing {
  advice, best_stars, drawn_letters, open_at_the_answer, open_muted, open_orchard, position,
  press_all, readings,
}

with test_tabs

test "the ledger writes out each leg, and says which sides are held" {
  tab = open_orchard()
  expect readings(tab) == ["O____AR", "GR", "K___R"]
  expect tab.is_visible("GR, over water")
  press_all(tab, "right down l i w")
  expect readings(tab) == ["OLIVE", "GRWPE", "K__I"]
  expect tab.is_visible("OLIVE, sound") and tab.is_visible("GRWPE, not a word")
  expect tab.texts(css(".side small")) == ["Held", "Neither side", "Needs a word"]
  press_all(tab, "delete space space i w")
  expect tab.texts(css(".side small")) == ["Needs a word", "Neither side", "Held"]
}

test "a leg in the ledger takes the cursor, and keeps its letters" {
  tab = open_at_the_answer()
  tab.press("l")
  tab.click("K__I, unfinished")
  tab.press("i")
  tab.click("OL_VE, unfinished")
  tab.press("a")
  expect drawn_letters(tab) == "LA_I_"
}

test "the advice counts the gaps, and follows the landing to its end" {
  tab = open_orchard()
  expect advice(tab)
    == "The gaps here take 7 letters, and the hold has 5. Drag the kingdom sideways, up or down."
  press_all(tab, "right down")
  expect advice(tab)
    == "The gaps here take 5 letters, and the hold has 5. Type or tap letters to fill them."
  press_all(tab, "i l")
  expect advice(tab) == "OILVE is not a word that bears weight."
  press_all(tab, "delete l i space i w")
  expect advice(tab).starts_with("The kingdom would stand.")
  tab.press("a")
  expect advice(tab) == "Every leg is a word. Bring the kingdom down!"
}

test "the advice doesn't suggest filling the gaps while a leg is over water" {
  tab = open_orchard()
  press_all(tab, "down down")
  expect advice(tab) == "The gaps here take 3 letters, and the hold has 5. GR hangs over water."
}

// Flies to plot 2, and then down to this height.
fn open_over_second_plot(code: Str, height: Int) -> BrowserTab {
  tab = open_muted(code)
  press_all(tab, "left left left left right")
  for _ in height..7 { tab.press("down") }
  expect position(tab) == "plot 2 at height {height}"
  tab
}

test "SPELT bears weight" {
  tab = open_over_second_plot("village-358", 5)
  tab.press("l")
  expect tab.is_visible("SPELT, sound")
}

test "TEL bears no weight" {
  tab = open_over_second_plot("hamlet-184", 4)
  tab.press("e")
  expect tab.is_visible("TEL, not a word")
}

test "a spot where every leg is already a word earns three stars" {
  tab = open_over_second_plot("hamlet-51", 6)
  tab.press("enter")
  expect readings(tab) == ["LACE", "MOT"] and tab.count(css(".spare.used")) == 0
  expect tab.is_visible("A perfect landing") and best_stars(tab) == 3
}

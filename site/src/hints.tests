import test_tabs { css }
import ./playing {
  advice, drawn_letters, land_by_hints, open_at_the_answer, open_muted, open_orchard, position,
  press_all, readings,
}

with test_tabs

test "hints find the spot and then the letters, and the verdict counts them" {
  tab = open_orchard()
  tab.click("Hint")
  expect position(tab) == "plot 4 at height 6"
  press_all(tab, "w l ?")
  expect drawn_letters(tab) == "LW___" and advice(tab) == "The navigator puts the L in its place."
  tab.reload()
  press_all(tab, "? a i w ?")
  expect tab.is_disabled("Hint")
  press_all(tab, "enter ?")
  expect tab.texts(css(".score small")) == ["with 3 hints"]
}

test "a hint that is undone still counts, but only in its own landscape" {
  tab = open_at_the_answer()
  press_all(tab, "? ctrl+z l i a i w enter")
  expect tab.texts(css(".score small")) == ["with 1 hint"]
  tab.visit("/?land=voyage-1")
  press_all(tab, "right down e e r enter")
  expect tab.texts(css(".score small")) == ["with no hints"]
}

test "a double click or a held key takes just one hint" {
  tab = open_at_the_answer()
  tab.double_click("Hint")
  tab.key_down("?")
  tab.key_repeat("?")
  tab.key_up("?")
  expect drawn_letters(tab) == "LI___"
}

test "a daily is captioned with its date, its hints land it, and it leads on to a city" {
  tab = open_muted("daily-2027-01-09")
  expect tab.is_visible("Daily: January 9, 2027")
  land_by_hints(tab)
  expect readings(tab) == ["GONG", "ORGAN", "BASSOON", "TUBA", "BUGLE"]
  expect tab.texts(css(".score small")) == ["with 11 hints"]
  tab.click("Fly on")
  expect tab.address().starts_with("/?land=city-") and readings(tab).size == 5
}

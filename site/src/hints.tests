import test_tabs { css }
import ./playing { advice, drawn_letters, open_at_the_answer, open_orchard, position, press_all }

with test_tabs

test "hints find the spot and then the letters, and the verdict counts them" {
  tab = open_orchard()
  tab.click("Hint")
  expect position(tab) == "plot 4 at height 6"
  press_all(tab, "w l ?")
  expect drawn_letters(tab) == "LW___" and advice(tab) == "The navigator puts the L in its place."
  tab.reload()
  press_all(tab, "? a i w ?")
  expect tab.is_disabled("Hint")
  press_all(tab, "enter ?")
  expect tab.texts(css(".score small")) == ["with 3 hints"]
}

test "a hint that is undone still counts, but only in its own landscape" {
  tab = open_at_the_answer()
  press_all(tab, "? ctrl+z l i a i w enter")
  expect tab.texts(css(".score small")) == ["with 1 hint"]
  tab.visit("/?land=voyage-1")
  press_all(tab, "right down e e r enter")
  expect tab.texts(css(".score small")) == ["with no hints"]
}

test "a double click or a held key takes just one hint" {
  tab = open_at_the_answer()
  tab.double_click("Hint")
  tab.key_down("?")
  tab.key_repeat("?")
  tab.key_up("?")
  expect drawn_letters(tab) == "LI___"
}

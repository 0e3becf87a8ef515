import test_tabs { css, open_tab, role }
import ./playing { press_all }

with test_tabs

test "the help lists the keys, and closes" {
  tab = open_tab("/")
  tab.click("How to play")
  expect tab.has_text(role(:dialog), "Go to the next leg")
  tab.click("Close")
  expect not tab.is_visible(role(:dialog))
}

test "the help says where the word list comes from" {
  tab = open_tab("/")
  tab.click("How to play")
  expect tab.has_text(role(:dialog), "The word list comes from Vim's English spelling dictionary")
}

test "the help explains convoys, and lists their keys" {
  tab = open_tab("/")
  tab.click("How to play")
  expect tab.has_text(role(:dialog), "A convoy is three kingdoms with one hold")
  expect tab.has_text(role(:dialog), "Show its village")
}

test "a newcomer sees the rules in short on any landscape, until a first landing" {
  tab = open_tab("/?land=voyage-2")
  expect tab.count(css(".primer li")) == 3
  press_all(tab, "right down l i a i w enter enter")
  expect tab.is_visible("The Glittering Coast") and tab.count(css(".primer li")) == 0
}

test "the page says when the hold has letters to spare" {
  expect open_tab("/?land=voyage-8").is_visible("It can be done with letters to spare.")
  expect not open_tab("/?land=voyage-7").is_visible("It can be done with letters to spare.")
}

test "Enter lands the kingdom after a click on Mute, and doesn't turn the sound back on" {
  tab = open_tab("/")
  tab.click(role(:button, "Mute"))
  tab.press("enter")
  expect tab.attribute(role(:button, "Mute"), "aria-pressed") == "true"
  expect tab.is_visible("Down with a crunch")
}

// The page as a whole. Each part of it has a file of its own, and playing.tests has their helpers.
import test_tabs { css, open_tab }
import ./playing { best_stars, heading, press_all, readings, spare_letters }

with test_tabs

test "the first landing goes as README.md says" {
  tab = open_tab("/?land=voyage-1")
  expect tab.texts(css(".clue strong")) == ["farm animals"] and spare_letters(tab) == "EER"
  expect readings(tab) == ["SH_ER", "MA___L"]
  tab.press("right")
  expect readings(tab) == ["SH___P", "MA__E"]
  tab.press("down")
  expect readings(tab) == ["SH__P", "MA_E"]
  press_all(tab, "e e r")
  expect readings(tab) == ["SHEEP", "MARE"]
  tab.press("enter")
  expect heading(tab) == "A perfect landing" and best_stars(tab) == 3
}

test "a random run of clicks, keys and reloads doesn't break the page" {
  set_time_limit(120s)
  open_tab(each("/", "/?land=voyage-12", "/?land=convoy-1")).run_random_steps(50)
}

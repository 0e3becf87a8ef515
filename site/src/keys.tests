import test_tabs { css, role }
import ./playing { open_at_the_answer, press_all }

with test_tabs

test "after a click on any button that leaves the kingdom aloft, Enter lands it" {
  set_time_limit(120s)
  is_closed_by_click = each(true, false)
  tab = open_at_the_answer()
  press_all(tab, "l i")
  buttons = tab.bounding_boxes(css("button:enabled:not(.land)"))
  expect buttons.size >= 18
  for button in buttons {
    tab.point_at(css("#game"), button.x + button.width / 2.0, button.y + button.height / 2.0)
    tab.pointer_down()
    tab.pointer_up()
    if tab.is_visible(role(:dialog)) {
      if is_closed_by_click { tab.click("Close") } else { tab.press("escape") }
    }

    tab.press("enter")
    expect tab.count(css(".verdict")) == 1
    tab.press("ctrl+z")
  }
}

test "someone who tabbed to a dialog's button is back on it when the dialog closes" {
  tab = open_at_the_answer()
  button = role(:button, each("Atlas", "How to play"))
  tab.press_in(button, "enter")
  expect tab.is_visible(role(:dialog))
  tab.press("escape")
  expect tab.is_focused(button)
}

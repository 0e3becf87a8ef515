// The places whose first landscape spelled an unwelcome word.
import test_tabs { css }
import ./playing { open_muted }

with test_tabs

test "a place that was given another landscape keeps its clue, and its hints lead to three stars" {
  (code, subject) = each(
    ("daily-2027-04-13", "fruit"),
    ("daily-2027-11-18", "farm animals"),
    ("daily-2027-10-03", "boats and sailing"),
  )
  tab = open_muted(code)
  expect tab.texts(css(".clue strong")) == [subject] and tab.count(css(".reading")) == 5
  for _ in 0..16 { tab.press("?") }
  tab.press("enter")
  expect tab.is_visible("A perfect landing") and tab.count(css(".brief .earned")) == 3
}

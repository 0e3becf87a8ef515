// Several tabs share one logbook.
import test_tabs { BrowserTab, css, open_blank_tab }
import ./playing { drawn_letters, position }

with test_tabs

// None of these depends on the cursor or on Undo, which each tab has to itself.
table Move | key: Str {
  left     | "left"
  right    | "right"
  up       | "up"
  down     | "down"
  hint     | "?"
  clear    | "delete"
  land     | "enter"
}

type Turns = List<(Bool, Move)> where it.size <= 12

// With no sound to make, the page can run in the simulated browser, which is much quicker.
fn open_muted(browser: Str) -> BrowserTab {
  tab = open_blank_tab(browser: browser)
  tab.store(:local, "muted", "true")
  tab.visit("/?land=voyage-2")
  tab
}

fn is_down(tab: BrowserTab) -> Bool { tab.count(css(".verdict")) > 0 }

fn make(tab: BrowserTab, move: Move) {
  if is_down(tab) { tab.press("ctrl+z") }
  tab.press(move.key)
}

fn shown(tab: BrowserTab) -> Text { "{position(tab)} {drawn_letters(tab)}" }

test "moves that are shared between two tabs come to the same as in one" (turns: Turns) {
  set_time_limit(120s)
  (first, second, alone) = (open_muted("shared"), open_muted("shared"), open_muted("alone"))
  for (is_first, move) in turns {
    (tab, other) = if is_first { (first, second) } else { (second, first) }
    before = shown(other)
    make(tab, move)
    make(alone, move)
    expect shown(tab) == shown(alone)
    expect shown(other) == if is_down(other) { before } else { shown(alone) }
  }

  expect shown(open_muted("shared")) == shown(alone)
}

// Several tabs share one logbook.
import random
import test_tabs { BrowserTab, css, open_tab }
import ./playing { drawn_letters, open_muted, position, press_all }

with test_tabs

// None of these depends on the cursor or on Undo, which each tab has to itself.
table Move | key: Str {
  left     | "left"
  right    | "right"
  up       | "up"
  down     | "down"
  hint     | "?"
  clear    | "delete"
  land     | "enter"
}

fn open_in(browser: Str) -> BrowserTab { open_muted("voyage-2", browser: browser) }

fn is_down(tab: BrowserTab) -> Bool { tab.count(css(".verdict")) > 0 }

fn make(tab: BrowserTab, move: Move) {
  if is_down(tab) { tab.press("ctrl+z") }
  tab.press(move.key)
}

fn shown(tab: BrowserTab) -> Text { "{position(tab)} {drawn_letters(tab)}" }

test "moves that are shared between two tabs come to the same as in one" {
  set_time_limit(120s)
  var rng = random.new(each(0..4))
  (first, second, alone) = (open_in("shared"), open_in("shared"), open_in("alone"))
  for _ in 0..60 {
    move = Move.all[rng.below(Move.all.size)]
    (tab, other) = if rng.below(2) == 0 { (first, second) } else { (second, first) }
    before = shown(other)
    make(tab, move)
    make(alone, move)
    expect shown(tab) == shown(alone)
    expect shown(other) == if is_down(other) { before } else { shown(alone) }
  }

  expect shown(open_in("shared")) == shown(alone)
}

test "Undo can't erase another tab's letters, but outlasts its moves in another landscape" {
  tab = open_in("shared")
  press_all(tab, "right down l")
  open_tab("/?land=voyage-1", browser: "shared").press("right")
  expect drawn_letters(tab) == "L____" and tab.is_enabled("Undo")
  open_in("shared").press("i")
  tab.press("ctrl+z")
  expect drawn_letters(tab) == "LI___" and tab.is_disabled("Undo")
}

test "letters that couldn't be saved aren't given up for the older ones that were" {
  tab = open_in("shared")
  press_all(tab, "right down l")
  tab.set_storage_full(true)
  press_all(tab, "i a")
  tab.set_storage_full(false)
  open_tab("/?land=voyage-1", browser: "shared").press("right")
  expect drawn_letters(tab) == "LIA__"
}

// Several tabs share one logbook.
import random
import test_tabs { BrowserTab, css, open_tab }
import ./playing {
  advice, best_stars, drawn_letters, is_down, kingdom_states, landing_state, open_at_the_answer,
  open_convoy, open_muted, open_orchard, position, press_all, readings, shown_kingdom,
  spare_letters, spot_and_letters, stored_logbook, to_hamlet, to_town, to_village,
}

with test_tabs

test "two tabs that play at once keep each other's stars" {
  (orchard, farm) = (open_at_the_answer(), open_tab("/?land=voyage-1"))
  press_all(orchard, "l i a")
  press_all(farm, "right down e e r enter")
  press_all(orchard, "i w enter")
  farm.reload()
  orchard.reload()
  expect best_stars(farm) == 3 and best_stars(orchard) == 3
}

test "a key in a tab that was left open doesn't wipe the letters that were placed in another" {
  left_open = open_orchard()
  tab = open_at_the_answer()
  press_all(tab, "l i a i")
  left_open.press("ctrl+z")
  tab.reload()
  expect position(tab) == "plot 4 at height 6" and drawn_letters(tab) == "LIAI_"
}

test "a lone kingdom that is down takes up another tab's letter only when it takes off" {
  first = open_muted("voyage-2")
  press_all(first, "right down l i space i w enter")
  expect best_stars(first) == 2
  open_muted("voyage-2").press("a")
  expect is_down(first) and readings(first) == ["OLIVE", "GR_PE", "KIWI"]
  first.click("Take off again")
  expect readings(first) == ["OLIVE", "GRAPE", "KIWI"] and first.is_disabled("Undo")
}

// None of these depends on the cursor or on Undo, which each tab has to itself.
table Move | key: Str {
  left     | "left"
  right    | "right"
  up       | "up"
  down     | "down"
  hint     | "?"
  clear    | "delete"
  land     | "enter"
}

fn make(tab: BrowserTab, move: Move) {
  if is_down(tab) { tab.press("ctrl+z") }
  tab.press(move.key)
}

test "moves that are shared between two tabs come to the same as in one" {
  set_time_limit(120s)
  var rng = random.new(each(0..4))
  (first, second, alone) =
    (open_muted("voyage-2"), open_muted("voyage-2"), open_muted("voyage-2", browser: "alone"))
  for _ in 0..60 {
    move = Move.all[rng.below(Move.all.size)]
    (tab, other) = if rng.below(2) == 0 { (first, second) } else { (second, first) }
    before = spot_and_letters(other)
    make(tab, move)
    make(alone, move)
    expect spot_and_letters(tab) == spot_and_letters(alone)
    expect spot_and_letters(other) == if is_down(other) { before } else { spot_and_letters(alone) }
  }

  expect spot_and_letters(open_muted("voyage-2")) == spot_and_letters(alone)
}

test "Undo can't erase another tab's letters, but outlasts its moves in another landscape" {
  tab = open_muted("voyage-2")
  press_all(tab, "right down l")
  open_tab("/?land=voyage-1").press("right")
  expect drawn_letters(tab) == "L____" and tab.is_enabled("Undo")
  open_muted("voyage-2").press("i")
  tab.press("ctrl+z")
  expect drawn_letters(tab) == "LI___" and tab.is_disabled("Undo")
}

test "a letter that one tab places leaves the hold of another, which shows another kingdom" {
  (first, second) = (open_convoy(to_hamlet), open_convoy(to_village))
  first.press("c")
  expect shown_kingdom(second) == "2 village" and spare_letters(second) == "AAAADGLLLNORRRUZ"
  second.press("c")
  expect drawn_letters(second) == "______" and drawn_letters(first) == "C__"
  expect advice(second) == "No C is left in the hold. The hamlet has it."
}

test "tabs on a convoy share each landing and take-off, and land it between them" {
  (first, second) = (open_convoy("{to_hamlet} n g a"), open_convoy(""))
  first.press("enter")
  expect second.is_visible("A perfect landing")
  second.click("Take off again")
  expect not is_down(first)
  first.press("enter")
  press_all(second, "{to_village} r c r u a r")
  press_all(first, "{to_town} a l space space o l enter")
  second.press("enter")
  expect [first, second].all(
    tab => tab.is_visible("The convoy earns 7 of 9 stars") and tab.is_visible("Best: 7 of 9")
  )
}

test "a kingdom that has fallen in one tab stays down, whatever another does in the other two" {
  (other, fallen) = (open_convoy(to_village), open_convoy("{to_hamlet} z enter"))
  press_all(other, "r c r u a r enter {to_town} a l l d ? ?")
  expect advice(other) == "The hamlet has the Z that is needed here, and must take off first."
  press_all(other, "space o l enter")
  expect kingdom_states(other) == ["fallen", "stands 3", "stands 2"]
  expect is_down(fallen) and drawn_letters(fallen) == "Z__"

  // It's the only one left to land, so the main button leads to it.
  other.click("On to the hamlet")
  expect other.is_visible("Down with a crunch")
}

test "opening a convoy takes off its fallen kingdom in every tab" {
  fallen = open_convoy("{to_village} r c enter")
  is_by_atlas = each(false, true)
  tab = open_muted(if is_by_atlas { "voyage-1" } else { "convoy-1" })
  if is_by_atlas {
    tab.click("Atlas")
    tab.click(css(".convoys button", showing: "Convoy no. 1"))
  }

  expect kingdom_states(tab) == ["flying", "flying", "flying"]
  expect not is_down(fallen) and drawn_letters(fallen) == "RC____"
}

test "Undo can't bring back a letter that another tab has since placed in another kingdom" {
  (first, second) = (open_convoy(to_hamlet), open_convoy(to_village))
  press_all(first, "c backspace")
  second.press("c")
  first.press("ctrl+z")
  expect drawn_letters(first) == "___" and drawn_letters(second) == "C_____"
}

test "whatever three tabs do, each letter is in one place, and a kingdom that is down is left alone" {
  set_time_limit(120s)
  var rng = random.new(each(0..3))
  tabs = [open_convoy(to_hamlet), open_convoy(to_village), open_convoy(to_town)]
  keys = "? ? ? ? a c l r r backspace delete ctrl+z enter left right".words().list()
  for _ in 0..50 {
    (actor, key) = (rng.below(3), keys[rng.below(keys.size)])
    before = tabs.map(landing_state)

    // Enter would go on to another kingdom, and each tab has to keep its own.
    tabs[actor].press(if key == "enter" and before[actor].is_down { "ctrl+z" } else { key })
    placed = tabs.map(tab => drawn_letters(tab).replace("_", "")).join("")
    for index, tab in tabs {
      // A verdict hides the hold.
      if not is_down(tab) {
        expect (spare_letters(tab) + placed).bytes.sorted() == "AAAACDGLLLNORRRUZ".bytes
      }

      expect kingdom_states(tab) == kingdom_states(tabs[0])
      if index != actor and before[index].is_down { expect landing_state(tab) == before[index] }
    }
  }
}

test "whatever is pressed or opened, the convoy last played is the last in which something changed" {
  set_time_limit(120s)
  var rng = random.new(each(0..3)), expected: Int? = none
  numbers = [1, 1, 2]
  tabs = numbers.map(number => open_muted("convoy-{number}"))
  steps = "reload 1 2 3 up up left ? a space backspace delete ctrl+z enter enter".words().list()
  for _ in 0..80 {
    (actor, step) = (rng.below(3), steps[rng.below(steps.size)])
    tab = tabs[actor]
    kingdom = shown_kingdom(tab)
    before = landing_state(tab)
    if step == "reload" { tab.reload() } else { tab.press(step) }
    if step != "reload" and shown_kingdom(tab) == kingdom and landing_state(tab) != before {
      expected = numbers[actor]
    }

    expect stored_logbook(tab).last_convoy == expected
  }
}

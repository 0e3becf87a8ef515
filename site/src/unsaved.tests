// What happens once a save has failed, with other tabs playing meanwhile.
import test_tabs { BrowserTab, css }
import ./playing { drawn_letters, open_muted, position, press_all }

with test_tabs

const warning = "Your changes couldn't be saved on this device."

fn best(tab: BrowserTab) -> Int { tab.count(css(".brief .earned")) }

fn press_while_full(tab: BrowserTab, keys: Str) {
  tab.set_storage_full(true)
  press_all(tab, keys)
  expect tab.is_visible(warning)
  tab.set_storage_full(false)
}

test "a tab saves again once there is room, and keeps what another has saved meanwhile" {
  (tab, other) = (open_muted("voyage-2"), open_muted("voyage-1"))
  press_all(tab, "right down")
  press_while_full(tab, "l")
  if each(true, false) { tab.click("Dismiss") }
  other.press("right")
  press_all(tab, "i a i w enter")
  expect not tab.is_visible(warning)
  tab.reload()
  expect best(tab) == 3 and tab.texts(css(".reading")) == ["OLIVE", "GRAPE", "KIWI"]
  other.reload()
  expect position(other) == "plot 3 at height 7"
}

test "stars that couldn't be saved are saved with the next move" {
  (tab, other) = (open_muted("voyage-2"), open_muted("voyage-1"))
  press_while_full(tab, "right down l i a i w enter")
  other.press("right")
  press_all(tab, "ctrl+z left")
  tab.reload()
  other.reload()
  expect best(tab) == 3 and position(tab) == "plot 3 at height 6"
  expect position(other) == "plot 3 at height 7"
}

// Each kingdom's spot and letters.
fn kingdoms(tab: BrowserTab) -> List<Text> {
  ["1", "2", "3"].map(key => {
    tab.press(key)
    "{position(tab)} {drawn_letters(tab)}"
  })
}

test "two tabs on a convoy agree again after one couldn't save" {
  (tab, other) = (open_muted("convoy-1"), open_muted("convoy-1"))
  press_all(tab, "right down")
  press_while_full(tab, "n")
  press_all(other, "2 left left r c")
  tab.press("c")
  agreed = kingdoms(tab)
  expect kingdoms(other) == agreed and agreed.count(kingdom => kingdom.has('C')) == 1
  tab.reload()
  other.reload()
  expect kingdoms(tab) == agreed and kingdoms(other) == agreed
}

test "each move or landing that can't be saved says so, though the last notice was dismissed" {
  tab = open_muted(each("voyage-2", "convoy-1"))
  tab.set_storage_full(true)
  for key in ["right", "down", "a", "?", "enter"] {
    tab.press(key)
    expect tab.is_visible(warning)
    tab.click("Dismiss")
    expect not tab.is_visible(warning)
    tab.focus(css("#game"))
  }
}

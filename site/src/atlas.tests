import test_tabs { BrowserTab, css, open_blank_tab, open_tab, role, wait }
import time
import ./playing {
  drawn_letters, for_six_stars, kingdom_states, open_at_the_answer, open_muted, open_with_logbook,
  position, press_all,
}

with test_tabs

fn card(name: Str) -> Text { css(".cards .postcard", showing: name) }

test "the atlas shows each stop's stars, and adds up only the voyage's" {
  tab = open_with_logbook(`{"best": {"voyage-1": 3, "voyage-4": 1, "town-7": 2}}`)
  tab.click("Atlas")
  expect tab.is_visible("4 of 36 stars")
  earned = [1, 2, 4].map(stop => tab.count(css(".cards > :nth-child({stop}) .earned")))
  expect earned == [3, 0, 1]
  expect tab.texts(css(".postcard[aria-current=true] .name")) == ["Windfall Vale"]
}

test "a card opens its landscape, and the keys go straight to the game" {
  tab = open_at_the_answer()
  tab.click("Atlas")
  tab.click(card("Clover Downs"))
  expect not tab.is_visible(role(:dialog))
  tab.press("enter")
  expect tab.is_visible("Landing 1 of 12") and tab.is_visible("Down with a crunch")
}

test "keys don't reach the game through the atlas" {
  tab = open_at_the_answer()
  tab.click("Atlas")
  expect tab.is_visible(role(:dialog))
  press_all(tab, "l left escape")
  expect position(tab) == "plot 4 at height 6" and drawn_letters(tab) == "_____"
}

test "the daily landing is for the player's own date" {
  (zone, ahead) = each(("Pacific/Kiritimati", 14h), ("Pacific/Pago_Pago", -11h))
  tab = open_blank_tab()
  tab.set_time_zone(zone)
  tab.visit("/")
  tab.click("Atlas")
  tab.click(css(".beyond .postcard"))
  expect tab.address() == "/?land=daily-{time.date(Clock.now() + ahead)}"
}

test "an uncharted land has the legs that were asked for, and its link shows a friend the same" {
  tab = open_tab("/")
  tab.click("Atlas")
  tab.click(css(".scales button", showing: "town"))
  expect tab.count(css(".reading")) == 4
  friend = open_tab(tab.address(), browser: "friend")
  expect friend.texts(css(".block, .spare")) == tab.texts(css(".block, .spare"))
}

test "the atlas offers a new convoy, and the one last played with its best total" {
  tab = open_muted("voyage-1")
  tab.click("Atlas")
  expect tab.texts(css(".convoys button")) == ["New convoy"]
  tab.click("New convoy")
  expect tab.address().starts_with("/?land=convoy-") and tab.count(css(".switcher button")) == 3
  tab.press("down")
  tab.visit("/?land=convoy-1")
  press_all(tab, for_six_stars)

  // A look at another doesn't lose the way back.
  tab.visit("/?land=convoy-2")
  tab.click("Atlas")
  expect tab.texts(css(".convoys strong, .convoys .total"))
    == ["New convoy", "Convoy no. 1", "Best: 6 of 9"]
  expect tab.is_visible("0 of 36 stars") and tab.count(css("dialog [aria-current=true]")) == 0
}

// What the atlas offers as the convoy last played.
fn last_played(tab: BrowserTab) -> Text {
  tab.click("Atlas")
  caption = tab.texts(css(".convoys button:has(.total) strong")).join("")
  tab.press("escape")
  wait(1s)
  caption
}

test "going back to a convoy that has fallen doesn't make it the last played, until a move" {
  tab = open_muted("convoy-1")
  tab.press("enter")
  tab.visit("/?land=convoy-2")
  tab.press("right")
  tab.back()
  expect kingdom_states(tab)[0] == "flying" and last_played(tab) == "Convoy no. 2"
  press_all(tab, "up delete 2 1")
  expect last_played(tab) == "Convoy no. 2"
  tab.press("right")
  expect last_played(tab) == "Convoy no. 1"
}

test "a key that changes nothing in a fresh convoy doesn't make it the last played" {
  tab = open_muted("convoy-2")
  tab.press("right")
  tab.visit("/?land=convoy-1")
  tab.press(each("up", "delete"))
  expect last_played(tab) == "Convoy no. 2"
}

// A click that changes what is under the pointer mustn't leave its echo to press what comes next.
import test_tabs { BrowserTab, css, open_tab, role, wait }
import ./playing { follow_hints }

with test_tabs

fn state(tab: BrowserTab) -> Text {
  logbook = tab.stored(:local, "logbook") else ""
  "{tab.address()} {tab.count(css(".verdict"))} {tab.count(css("dialog"))} {logbook}"
}

fn click_here(tab: BrowserTab) {
  tab.pointer_down()
  tab.pointer_up()
  wait(100ms)
}

// `across` is how far along the target the pointer is, from 0 to 1.
fn expect_one_press(tab: BrowserTab, target: Str, across: F64) {
  wait(600ms)
  tab.hover(target)
  box = tab.bounding_box(target)
  tab.point_at(target, box.width * across, box.height / 2.0)
  before = state(tab)
  click_here(tab)
  after = state(tab)
  click_here(tab)
  expect after != before and state(tab) == after
}

// The last two stops, with every gap full, so that there are many letters to disturb.
fn open_solved(width: Int, height: Int) -> BrowserTab {
  tab = open_tab("/")
  tab.resize(width, height)
  for stop in [12, 11] {
    tab.visit("/?land=voyage-{stop}")
    follow_hints(tab)
  }

  tab
}

test "a double click on Land or a verdict's button does what one click does" {
  set_time_limit(120s)
  (width, height) = each((390, 844), (844, 390), (1280, 800))
  tab = open_solved(width, height)
  for across in [0.15, 0.5, 0.85] {
    expect_one_press(tab, "Land", across)
    expect_one_press(tab, "Take off again", across)
    tab.press("enter")
    expect_one_press(tab, "Fly on", across)
    tab.back()
  }
}

test "a double click on the buttons of a convoy's verdicts does what one click does" {
  set_time_limit(120s)
  (width, height) = each((390, 664), (1280, 800))
  tab = open_tab("/?land=convoy-1")
  tab.resize(width, height)
  for label in ["On to the village", "On to the town", "New convoy"] {
    follow_hints(tab)
    expect_one_press(tab, "Land", 0.5)
    expect_one_press(tab, label, 0.5)
  }
}

test "a double click that closes the atlas doesn't reach the game behind it" {
  set_time_limit(120s)
  (width, height) = each((390, 844), (1280, 800))
  tab = open_solved(width, height)
  cards = List.filled_by(12, index => css(".cards > :nth-child({index + 1})"))
  for target in cards + [css("dialog [aria-label=Close]")] {
    tab.click(css(".menu [aria-label=Atlas]"))
    expect_one_press(tab, target, 0.5)
  }
}

test "a double click on Atlas or How to play leaves it open" {
  tab = open_tab("/")
  tab.resize(1280, 800)
  tab.hover(role(:button, each("Atlas", "How to play")))
  click_here(tab)
  click_here(tab)
  wait(1s)
  expect tab.is_visible(role(:dialog))
}

// On a phone, what comes under the pointer is the dialog's Close button or one of its cards.
test "a double click on any button of the menu that opens a dialog does what one click does" {
  set_time_limit(120s)
  (width, height) = each((390, 664), (390, 844), (844, 390), (1280, 800))
  tab = open_tab("/?land=voyage-12")
  tab.resize(width, height)
  for label in ["Atlas", "How to play"] {
    for across in [0.15, 0.5, 0.85] {
      expect_one_press(tab, role(:button, label), across)
      tab.press("escape")
    }
  }
}

test "a click outside a dialog closes it, once the double click that opened it is over" {
  tab = open_tab("/")
  tab.resize(1280, 800)
  tab.hover(role(:button, "Atlas"))
  for _ in 0..3 { click_here(tab) }
  expect tab.is_visible(role(:dialog))
  wait(150ms)
  click_here(tab)
  expect not tab.is_visible(role(:dialog))
}

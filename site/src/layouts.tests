// How the page fits windows of different sizes. The layouts are in site/layouts.css.
import random
import test_tabs { BrowserTab, css, open_tab, wait }
import ./playing { advice, drawn_letters, is_down, land_by_hints, press_all }
import ./rules/place { Place }
import ./rules/survey { Scale }
import ./rules/themes { Theme }

with test_tabs

// A window's width and height, in pixels.
type WindowSize = (Int, Int)

// The smallest window that the page has to fit.
const short_phone: WindowSize = (390, 664)

// Two phones, a tablet, a phone on its side and a laptop.
const devices: List<WindowSize> = [(360, 740), (390, 844), (768, 1024), (844, 390), (1024, 700)]

// How many pixels high voyage-12's letters were on a short phone, before the panels were made to
// fit there. No landscape's letters may pay for that room by being any smaller.
const least_letter_height = 21.6

fn open_in_window(code: Str, window: WindowSize) -> BrowserTab {
  tab = open_tab("/?land={code}")
  tab.resize(window.0, window.1)
  tab
}

fn letter_height(tab: BrowserTab) -> F64 { tab.bounding_boxes(css(".block .edge"))[0].height }

// The page doesn't scroll, each letter and button is wholly in view, and nothing covers one.
fn expect_to_fit(tab: BrowserTab, window: WindowSize) {
  wait(1s)
  expect_no_scrolling(tab, window)
  boxes = tab.bounding_boxes(css(".block, #game button"))
  for index, box in boxes {
    expect box.x >= 0.0 and box.x + box.width <= F64(window.0)
    expect box.y >= 0.0 and box.y + box.height <= F64(window.1)
    expect not boxes[..index].any(other => other.overlaps(box))
  }

  panels = tab.bounding_boxes(css(".brief, .menu, .ledger, .advice"))
  for box in tab.bounding_boxes(css(".block, .console button, .switcher button")) {
    expect not panels.any(panel => panel.overlaps(box))
  }
}

// This part of fitting holds even while a kingdom is moving, or lies with its letters in a heap.
fn expect_no_scrolling(tab: BrowserTab, window: WindowSize) {
  expect tab.bounding_box(css("#game")).height <= F64(window.1)
  expect not tab.overflows_horizontally(css("html, .leg"))
}

test "the largest landscape and all of its controls fit on the screen" {
  set_time_limit(120s)
  window = each(devices)
  expect_to_fit(open_in_window("voyage-12", window), window)
}

test "the last two stops of the voyage fit on a short phone" {
  expect_to_fit(open_in_window(each("voyage-11", "voyage-12"), short_phone), short_phone)
}

// The legs on the fuller side of the ledger, and the tiles in the hold.
fn crowding(place: Place) -> (Int, Int) {
  land = place.puzzle().answer.land
  sides = [land.hangers[..land.center], land.hangers[land.center + 1..]]
  (sides.map(side => side.count(hanger => not hanger.is_empty())).max() else 0, land.hold.size)
}

test "the most crowded landscapes of every theme fit on a short phone" {
  set_time_limit(120s)
  scale = each(Scale.town, :city, :capital)
  tab = open_in_window("voyage-1", short_phone)
  for theme in Theme.all {
    // High seeds have the longest captions.
    places =
      List.filled_by(30, n => Place.uncharted(scale, 900_000 + n * Theme.all.size + Int(theme)))
    place = places.max_by(crowding) else panic("there are thirty")
    tab.visit("/?land={place.code()}")
    expect tab.is_visible(theme.title)
    expect_to_fit(tab, short_phone)
    expect letter_height(tab) >= least_letter_height
  }
}

// Of 40,000 capitals, none is more crowded than the first. The daily has the longest clue.
test "a short phone has room for each step of a landing, and for its verdict" {
  set_time_limit(120s)
  tab = open_in_window(
    each("capital-993968", "daily-2027-09-30", "voyage-12", "voyage-1"),
    short_phone,
  )
  loop {
    expect_no_scrolling(tab, short_phone)
    tab.press("enter")
    expect tab.count(css(".verdict")) == 1
    expect_no_scrolling(tab, short_phone)
    tab.press("ctrl+z")
    if tab.is_disabled("Hint") { break }
    tab.press("?")
  }

  expect_to_fit(tab, short_phone)
}

test "on a short phone, the room isn't taken from the picture's letters" {
  tab = open_in_window("voyage-1", short_phone)

  // The smaller landscapes had larger letters, and keep them.
  larger = Map.of([(1, 26.3), (2, 26.3), (3, 24.5), (4, 24.5), (6, 24.5)], pair => pair)
  for stop in 1..=12 {
    tab.visit("/?land=voyage-{stop}")
    expect letter_height(tab) >= (larger.get(stop) else least_letter_height)
  }
}

test "each kingdom of a large convoy and all of its controls fit on the screen" {
  set_time_limit(120s)
  window = each(devices)
  tab = open_in_window("convoy-2176", window)
  for key in ["1", "2", "3"] {
    tab.press(key)
    expect_to_fit(tab, window)
  }
}

test "each kingdom of the most crowded convoys fits on a short phone, with voyage-12's letters" {
  set_time_limit(120s)
  tab = open_in_window("voyage-12", short_phone)
  least = letter_height(tab)
  var numbers: List<Int> = [2176]
  for theme in Theme.all {
    // The town is the largest, and high numbers have the longest captions.
    alike = List.filled_by(30, n => 900_000 + n * Theme.all.size + Int(theme))
    numbers.push(
      alike.max_by(it => crowding(:uncharted(:town, it + 2))) else panic("there are thirty")
    )
  }

  for number in numbers.chunks(7).list()[each(0..3)] {
    tab.visit("/?land=convoy-{number}")
    if number == 2176 { expect tab.count(css(".spare")) == 21 }
    for key in ["1", "2", "3"] {
      tab.press(key)
      expect_to_fit(tab, short_phone)
      expect letter_height(tab) >= least
    }
  }
}

// Of 150,000 convoys, the second has the most tiles, which is 22, and the third has long words.
test "a short phone has room for each step of a convoy, and for its verdicts" {
  set_time_limit(120s)
  tab = open_in_window("voyage-12", short_phone)
  least = letter_height(tab)
  tab.visit("/?land=convoy-{each(2176, 937_780, 895_893)}")

  // The town goes first, while the hold is at its fullest, and is then shown with the total.
  for key in ["3", "2", "1", "3"] {
    tab.press(key)
    loop {
      if not is_down(tab) { tab.press("enter") }
      wait(3s)
      expect_no_scrolling(tab, short_phone)
      expect letter_height(tab) >= least
      if tab.count(css(".rainbow")) > 0 { break }
      tab.press("ctrl+z")
      tab.press("?")
      expect_no_scrolling(tab, short_phone)
      expect letter_height(tab) >= least
    }
  }

  expect tab.is_visible("The convoy earns 9 of 9 stars")
}

test "a short phone has room to say that Undo couldn't bring back a letter" {
  tab = open_in_window("voyage-12", short_phone)
  least = letter_height(tab)
  tab.visit("/?land=convoy-937780")

  // The town gives up a letter, and the village takes every one of its kind.
  press_all(tab, "3 ? ?")
  letter = drawn_letters(tab).first_bytes(1).lower_ascii()
  press_all(tab, "delete 2 ? {"{letter} ".repeat(6)} 3 ctrl+z")
  expect advice(tab).starts_with("Undo couldn't bring back every letter. The village has")
  expect_to_fit(tab, short_phone)
  expect letter_height(tab) >= least
}

test "a narrow window shows the picture, every tile and every button, and the verdict's too" {
  set_time_limit(120s)
  (code, tiles) = each(("voyage-12", 16), ("convoy-1", 17))
  tab = open_tab("/?land={code}")
  for is_landed in [false, true] {
    if is_landed { land_by_hints(tab) }
    for (width, height) in [(640, 664), (670, 664), (683, 650), (720, 664)] {
      tab.resize(width, height)
      expect_to_fit(tab, (width, height))
      expect tab.is_visible("Take off again") == is_landed
      expect is_landed or tab.bounding_boxes(css(".spare")).size == tiles
    }
  }
}

// A layout is tightest at its edges, and these are the sizes on each side of where one changes.
const edge_widths = [390, 608, 609, 896, 897, 960, 961]
const edge_heights = [664, 768, 769, 832, 833]

test "any window from 390 by 664 up fits, with letters about as large as at that size" {
  set_time_limit(120s)
  (code, landings, keys) = each(
    ("voyage-1", 0, ""),
    ("voyage-12", 0, ""),
    ("capital-993968", 1, ""),
    ("convoy-937780", 0, "3"),
    ("convoy-895893", 3, ""),
  )
  tab = open_in_window(code, short_phone)
  tab.set_reduced_motion(true)
  tab.set_frame_rate(2)
  for kingdom in 0..landings {
    // The verdict's main button goes on to a convoy's next kingdom.
    if kingdom > 0 { tab.press("enter") }
    land_by_hints(tab)
  }

  press_all(tab, keys)
  least = 0.98 * letter_height(tab)
  var rng = random.new(code.size)
  edges = edge_widths.flat_map(width => edge_heights.map(height => (width, height)))
  drawn = List.filled_by(25, _ => (rng.between(390, 1100), rng.between(664, 1000)))
  for (width, height) in [(683, 650)] + edges + drawn {
    tab.resize(width, height)
    expect_to_fit(tab, (width, height))
    expect letter_height(tab) >= least
  }
}

test "the list of legs is below the picture in a narrow window, and beside it in a wider one" {
  tab = open_tab("/?land=voyage-12")
  below: List<WindowSize> = [(896, 800), (960, 1000)]
  for window in below + [(897, 800), (961, 1000), (844, 390)] {
    tab.resize(window.0, window.1)
    (picture, legs) = (tab.bounding_box(css(".stage")), tab.bounding_box(css(".ledger")))
    expect (legs.y >= picture.y + picture.height) == below.has(window)
    expect (legs.x >= picture.x + picture.width) == not below.has(window)
  }
}

test "a convoy leaves out the steps for newcomers in a window where a lone kingdom has them" {
  (code, height, has_steps) =
    each(("convoy-1", 800, true), ("convoy-1", 768, false), ("voyage-12", 768, true))
  tab = open_in_window(code, (1280, height))
  expect tab.is_visible(css(".primer")) == has_steps
  expect not has_steps or tab.bounding_boxes(css(".primer li")).size == 3
}

// What the page tests share.
//
// The second landing of the voyage has O, GR and K hanging from columns 0, 2 and 4, with its center
// at column 2, and AIILW in its hold. It starts over plot 3 at height 7. One plot to the right and
// one row down, its legs can read OLIVE, GRAPE and KIWI.
//
//     plot    1   2   3   4   5   6   7   8   9
//     spire   ~   CE  AR  VE  ~   PE  R   I   I
//     level   0   0   0   1   0   1   2   2   2
import json
import test_tabs { BrowserTab, css, open_blank_tab, open_tab, wait }
import ./rules/logbook { Logbook }

pub fn open_orchard() -> BrowserTab { open_tab("/?land=voyage-2") }

// With no sound to make, the page can run in the simulated browser, which is much quicker.
pub fn open_muted(code: Str, browser: Str = "tab") -> BrowserTab {
  tab = open_blank_tab(browser: browser)
  tab.store(:local, "muted", "true")
  tab.visit("/?land={code}")
  tab
}

// Opens an address in a muted browser that already has this text as its logbook.
pub fn open_with_logbook(text: Str, address: Str = "/") -> BrowserTab {
  tab = open_blank_tab()
  tab.store(:local, "muted", "true")
  tab.store(:local, "logbook", text)
  tab.visit(address)
  tab
}

pub fn press_all(tab: BrowserTab, keys: Str) {
  for key in keys.words() { tab.press(key) }
}

// Where the picture says that the kingdom is, as "plot 3 at height 7".
pub fn position(tab: BrowserTab) -> Text {
  tab.name_of(css("#scene")).replace("The kingdom, over ", "")
}

// How many cells are drawn in the gaps under the orchard's three hangers.
pub fn drawn_gaps(tab: BrowserTab) -> List<Int> {
  [0, 2, 4].map(column => tab.count(css(".gap[data-column='{column}'] .slot")))
}

// The size of one cell on the screen, once the picture has come to rest.
pub fn cell_size(tab: BrowserTab) -> F64 {
  wait(500ms)
  tab.bounding_boxes(css(".slot > rect:first-child"))[0].width
}

// The middle of an element, in pixels from the corner of the page.
pub fn middle(tab: BrowserTab, target: Str) -> (F64, F64) {
  wait(500ms)
  box = tab.bounding_box(target)
  (box.x + box.width / 2.0, box.y + box.height / 2.0)
}

pub fn point_to(tab: BrowserTab, x: F64, y: F64) { tab.point_at(css("#game"), x, y) }

// Opens the orchard, and flies to where its three words fit.
pub fn open_at_the_answer() -> BrowserTab {
  tab = open_orchard()
  press_all(tab, "right down")
  tab
}

// The letters that are drawn in the gaps, from left to right, with "_" for an empty cell.
pub fn drawn_letters(tab: BrowserTab) -> Text {
  tab.texts(css(".slot")).map(text => if text.is_empty() { "_" } else { text }).join("")
}

pub fn spare_letters(tab: BrowserTab) -> Text { tab.texts(css(".spare:not(.used)")).join("") }

pub fn advice(tab: BrowserTab) -> Text { tab.texts(css(".advice")).join("") }

pub fn cell(column: Int, row: Int) -> Text {
  css(".gap[data-column='{column}'] .slot:nth-child({row + 1})")
}

// The legs as the ledger writes them out, such as "OL_VE".
pub fn readings(tab: BrowserTab) -> List<Text> { tab.texts(css(".reading")) }

pub fn is_down(tab: BrowserTab) -> Bool { tab.count(css(".verdict")) > 0 }

pub fn heading(tab: BrowserTab) -> Text { tab.texts(css(".verdict h2")).join("") }

// The stars beside the place's caption, which are the most that it has earned.
pub fn best_stars(tab: BrowserTab) -> Int { tab.count(css(".brief .earned")) }

pub fn spot_and_letters(tab: BrowserTab) -> Text { "{position(tab)} {drawn_letters(tab)}" }

// All that a move, a landing or a take-off can change in the shown kingdom.
pub data LandingState { spot_and_letters: Text, is_down: Bool }

pub fn landing_state(tab: BrowserTab) -> LandingState {
  LandingState { spot_and_letters: spot_and_letters(tab), is_down: is_down(tab) }
}

// Takes hints until the shown kingdom needs no more.
pub fn follow_hints(tab: BrowserTab) {
  while tab.is_enabled("Hint") { tab.press("?") }
}

pub fn land_by_hints(tab: BrowserTab) {
  follow_hints(tab)
  tab.press("enter")
}

// Opens convoy-1, and presses these keys. The top of convoy.tests has its answers.
pub fn open_convoy(keys: Str) -> BrowserTab {
  tab = open_muted("convoy-1")
  press_all(tab, keys)
  tab
}

// In convoy-1, these keys show a kingdom and fly it from its start to where its answer fits.
pub const to_hamlet = "1 right down"
pub const to_village = "2 left left"
pub const to_town = "3 right down"

// These land its hamlet, village and town for three stars, two and one.
pub const for_six_stars =
  "{to_hamlet} n g a enter {to_village} r c space a r enter {to_town} a l space space o l enter"

// What the three buttons of a convoy say, as "stands 3" or "flying".
pub fn kingdom_states(tab: BrowserTab) -> List<Text> {
  [1, 2, 3].map(number => {
    button = ".switcher > :nth-child({number})"
    state = tab.texts(css("{button} small")).join("").trim()
    if state == "stands" { "stands {tab.count(css("{button} .earned"))}" } else { Text(state) }
  })
}

pub fn shown_kingdom(tab: BrowserTab) -> Text {
  tab.texts(css(".switcher [aria-current=true] strong")).join("")
}

pub const fresh_start = "Your saved progress couldn't be read, so this is a fresh start."

pub fn stored_logbook(tab: BrowserTab) -> Logbook {
  json.try_decode<Logbook>(tab.stored(:local, "logbook") else "\{}") else panic("it can be read")
}

// The controls and the verdict take each other's place, so the second half of a double click or a
// double tap can fall on a button that wasn't there for the first.

const double_click_ms = 400.0
const double_click_pixels = 12.0

data Click { x: F64, y: F64, time: F64 }

var last: Click? = none

// Whether this click is meant. A phone doesn't count its taps, so this goes by time and place.
pub fn is_fresh(event: PointerEvent) -> Bool {
  is_from_keyboard = event.click_count == 0
  if is_from_keyboard { return true }
  click = Click { x: event.client_x, y: event.client_y, time: event.time_stamp }
  if @last is some(before) and is_echo(before, click) { return false }
  @last = click
  true
}

fn is_echo(first: Click, second: Click) -> Bool {
  second.time - first.time < double_click_ms
    and (second.x - first.x).hypot(second.y - first.y) < double_click_pixels
}

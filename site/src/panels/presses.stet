// Some clicks change what is under the pointer, so the second half of a double click or a double
// tap could fall on a control that wasn't there for the first. A phone doesn't count its taps, so
// that point of the screen is covered for a moment, whatever comes to be under it.

const double_click_time = 400ms

data Point { x: F64, y: F64 }

var covered: Point? = none

pub fn absorb_echo(event: PointerEvent) {
  is_from_keyboard = event.click_count == 0
  if not is_from_keyboard { cover(Point { x: event.client_x, y: event.client_y }) }
}

action cover(point: Point) {
  restart if running

  @covered = point
  await sleep(double_click_time)
  @covered = none
}

// Pressing it doesn't even move the focus, or count as a click on a dialog that it's in. It's a
// popover so that it stays on its point while that dialog slides into place.
pub view EchoCover() {
  point = @covered else return

  <div
    class="cover"
    role="presentation"
    popover="manual"
    open
    style.left="{point.x}px"
    style.top="{point.y}px"
    on.mousedown.prevent={}
    on.click={event.stop_propagation()}
  ></div>
}

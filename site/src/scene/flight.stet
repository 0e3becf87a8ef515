// The kingdom in the air, where it can be dragged. The origin is the kingdom's.
import page
import ../game
import ./frame { cell_pixels, middle_of, y_of }
import ./gaps { Gaps }
import ./kingdom { Hanger, Kingdom }

// The pointer that took hold of the kingdom, and where it was on the screen.
data Grip { pointer: Int, x: F64, y: F64, cell_pixels: F64 }

var grip: Grip? = none

fn take_hold(event: PointerEvent) {
  if event.button != 0 or game.is_dragged { return }
  box = page.rect("#scene") else return
  size = cell_pixels(game.landing.land, box.width, box.height)
  @grip = Grip { pointer: event.id, x: event.client_x, y: event.client_y, cell_pixels: size }
  game.begin_drag()
}

fn pull(event: PointerEvent) {
  held = @grip else return
  if event.id != held.pointer { return }
  right = (event.client_x - held.x) / held.cell_pixels
  up = (held.y - event.client_y) / held.cell_pixels
  game.drag_by(right.round().to_int_clamped(-99, 99), up.round().to_int_clamped(-99, 99))
}

fn is_gripping(event: PointerEvent) -> Bool { @grip?.pointer == event.id }

pub view Flying() {
  land = game.landing.land

  <path class="plumb" d="M{middle_of(land.center)} 0 v{plumb_length()}"/>
  <g
    id="kingdom"
    class.held={game.is_dragged}
    on.pointerdown={take_hold(event)}
    on.pointermove={pull(event)}
    on.pointerup={if is_gripping(event) { game.end_drag() }}
    on.pointercancel={if is_gripping(event) { game.cancel_drag() }}
  >
    <Kingdom land={land}/>
    for column, letters in land.hangers key column { <Hanger letters={letters} column={column}/> }
  </g>
  <Gaps/>
}

// The plumb line hangs from the center to whatever is below it.
fn plumb_length() -> Int {
  (land, spot) = (game.landing.land, game.landing.spot)
  -y_of(land.hangers[land.center].size + land.clearance(spot, land.center))
}

// The whole picture: the sky, the ground and the kingdom between them, which can be dragged.
import page
import ../game
import ./backdrop { Backdrop }
import ./frame { cell_pixels, left_of, middle_of, view_box, y_of }
import ./gaps { Gaps, Pillars }
import ./ground { Ground }
import ./kingdom { Kingdom }

// The pointer that took hold of the kingdom, and where it was on the screen.
data Grip { pointer: Int, x: F64, y: F64, cell_pixels: F64 }

var grip: Grip? = none

fn take_hold(event: PointerEvent) {
  if event.button != 0 or game.is_dragged { return }
  box = page.rect("#scene") else return
  size = cell_pixels(game.landing.land, box.width, box.height)
  @grip = Grip { pointer: event.id, x: event.client_x, y: event.client_y, cell_pixels: size }
  game.begin_drag()
}

fn pull(event: PointerEvent) {
  held = @grip else return
  if event.id != held.pointer { return }
  right = (event.client_x - held.x) / held.cell_pixels
  up = (held.y - event.client_y) / held.cell_pixels
  game.drag_by(right.round().to_int_clamped(-99, 99), up.round().to_int_clamped(-99, 99))
}

fn is_gripping(event: PointerEvent) -> Bool { @grip?.pointer == event.id }

pub view Scene() {
  (land, spot) = (game.landing.land, game.landing.spot)
  climate = game.place.theme().climate

  <svg
    id="scene"
    viewBox={view_box(land)}
    preserveAspectRatio="xMidYMax meet"
    role="img"
    aria-label="The kingdom, over plot {spot.offset + 1} at height {spot.height}"
  >
    <g class="scenery">
      <Backdrop climate={climate} width={left_of(land.ground.size)}/>
      <g transform="translate({left_of(spot.offset)} {y_of(spot.height)})"><Pillars/></g>
      <Ground plots={land.ground} climate={climate}/>
    </g>
    <g id="flight" style.translate="{left_of(spot.offset)}px {y_of(spot.height)}px">
      <path class="plumb" d="M{middle_of(land.center)} 0 v{plumb_length()}"/>
      <g
        id="kingdom"
        class.held={game.is_dragged}
        on.pointerdown={take_hold(event)}
        on.pointermove={pull(event)}
        on.pointerup={if is_gripping(event) { game.end_drag() }}
        on.pointercancel={if is_gripping(event) { game.cancel_drag() }}
      >
        <Kingdom land={land}/>
      </g>
      <Gaps/>
    </g>
  </svg>
}

// The plumb line hangs from the center to whatever is below it.
fn plumb_length() -> Int {
  (land, spot) = (game.landing.land, game.landing.spot)
  -y_of(land.hangers[land.center].size + land.clearance(spot, land.center))
}

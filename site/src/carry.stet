// Dragging a tile, from the hold to a gap or from one gap to another.
import page
import ./game
import ./rules/cursor { slots }
import ./rules/landing { Slot }

// A press that moves less than this many pixels is a tap.
const slack = 8.0

data Press { tile: Int, pointer: Int, x: F64, y: F64 }
pub data Carried { tile: Int, x: F64, y: F64, target: Slot? }

var press: Press? = none
pub var carried: Carried? = none

// The browser follows a drag with a click, which mustn't count as a tap.
var was_dragged = false

// A tile is a position in one landscape's hold, and would be another letter in the next. Nor can
// it be carried from one of a convoy's kingdoms to another.
task leave_behind {
  restart on game.destination, game.shown

  // Letting go isn't a tap either.
  if @press is not none { @was_dragged = true }
  @press = none
  @carried = none
}

pub fn is_tap(event: PointerEvent) -> Bool { event.click_count == 0 or not @was_dragged }

// An empty cell has no tile, but pressing it still begins a new tap.
pub fn lift(event: PointerEvent, tile: Int?) {
  if event.button != 0 or @carried is not none { return }
  @was_dragged = false
  @press =
    tile.map(it => Press { tile: it, pointer: event.id, x: event.client_x, y: event.client_y })
}

pub fn follow(event: PointerEvent) {
  start = @press else return
  if event.id != start.pointer { return }
  (x, y) = (event.client_x, event.client_y)
  if @carried is none and (x - start.x).hypot(y - start.y) < slack { return }
  @was_dragged = true
  @carried = Carried { tile: start.tile, x, y, target: slot_under(x, y) }
}

// A tile that is let go anywhere but over a gap goes back to the hold.
pub fn release(event: PointerEvent) {
  if @press?.pointer != event.id { return }
  @press = none
  tile = (@carried.take() else return).tile
  if slot_under(event.client_x, event.client_y) is some(slot) {
    game.put(tile, slot)
  } else if game.landing.tile_slots.get(tile) is some(some(slot)) {
    game.choose(slot)
  }
}

pub fn cancel(event: PointerEvent) {
  if @press?.pointer != event.id { return }
  @press = none
  @carried = none
}

fn slot_under(x: F64, y: F64) -> Slot? {
  for slot in slots(game.landing) {
    box = page.rect("#slot-{slot.column}-{slot.row}") else continue
    if box.x <= x < box.x + box.width and box.y <= y < box.y + box.height { return slot }
  }

  none
}

// The game being played, and everything that a player can do to it.
import router
import extra/undo
import ./rules/landing { Landing }
import ./rules/landscape { Spot }
import ./rules/place { Place }

pub live place = Place.from_code(router.query("land") else "") else :voyage(:first)
pub live puzzle = @place.puzzle()

pub var landing = @puzzle.start()
var history = undo.History<Landing>.new()

// How things stood when the kingdom was picked up, for as long as it's being dragged.
var before_drag: Landing? = none

pub live is_dragged = @before_drag is not none
pub live can_undo = @history.can_undo()

pub fn can_nudge(right: Int, up: Int) -> Bool {
  reached = @landing.land.nearest_spot(beside(@landing.spot, right, up)) else return false
  reached != @landing.spot
}

pub fn nudge(right: Int, up: Int) { change(it => it.fly_to(beside(it.spot, right, up))) }

fn beside(spot: Spot, right: Int, up: Int) -> Spot {
  Spot { offset: spot.offset + right, height: spot.height + up }
}

pub fn begin_drag() { @before_drag = @landing }

// Each move starts again from where the drag began, so coming back there loses no letters.
pub fn drag_by(right: Int, up: Int) {
  var moved = @before_drag else return
  moved.fly_to(beside(moved.spot, right, up))
  if moved != @landing { @landing = moved }
}

pub fn end_drag() {
  before = @before_drag.take() else return
  if before != @landing { @history.record(before) }
}

pub fn cancel_drag() { @landing = @before_drag.take() else return }

pub fn undo_step() {
  end_drag()
  @history.undo(edit @landing)
}

// Makes one step that Undo can take back.
fn change(make_change: fn(edit Landing)) {
  end_drag()
  @history.change(edit @landing, it => make_change(edit it))
}

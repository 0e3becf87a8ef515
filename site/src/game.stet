// The game being played, and everything that a player can do to it.
import router
import storage
import extra/undo
import ./rules/balance { outcome, stars }
import ./rules/cursor as cursors
import ./rules/hint { next_hint }
import ./rules/landing { Landing, Slot }
import ./rules/landscape { Letter, Spot }
import ./rules/legs { is_sound }
import ./rules/logbook { Logbook }
import ./rules/place { Place }
import ./sound

live saved = storage.slot("logbook", Logbook {})
pub live logbook = @saved.value

live addressed = Place.from_code(router.query("land") else "")

pub var place = @addressed else :voyage(@logbook.next_stop())
var puzzle = @place.puzzle()
pub var landing = @logbook.resume(@place.code(), @puzzle.start())
var history = undo.History<Landing>.new()

// Nothing can be changed while the kingdom is down.
pub var is_down = false
pub live verdict = if @is_down { some(outcome(@landing)) } else { none }

// How things stood when the kingdom was picked up, for as long as it's being dragged.
var before_drag: Landing? = none

// The cell that the player picked or typed up to. A move to another spot forgets it.
var chosen: Slot? = none

// What the navigator just did, or why the last thing that the player tried did nothing.
pub var notice: Text? = none

pub live cursor: Slot? = if @is_down {
  none
} else if @chosen is some(slot) and @landing.has_slot(slot) {
  some(slot)
} else {
  cursors.resting_place(@landing)
}

pub live is_dragged = @before_drag is not none
pub live can_undo = @history.can_undo()

// The address always names the landscape, so that Back, a reload and a copied link all work.
task follow_address {
  restart on @addressed

  match @addressed {
    some(wanted) => if wanted != @place { open(wanted) }
    none => router.replace("?land={@place.code()}")
  }
}

fn open(wanted: Place) {
  @place = wanted
  @puzzle = wanted.puzzle()
  @landing = @logbook.resume(wanted.code(), @puzzle.start())
  @history.clear()
  @is_down = false
  @before_drag = none
  @chosen = none
  @notice = none
}

pub fn can_nudge(right: Int, up: Int) -> Bool {
  reached = @landing.land.nearest_spot(beside(@landing.spot, right, up)) else return false
  reached != @landing.spot
}

pub fn nudge(right: Int, up: Int) { change(it => it.fly_to(beside(it.spot, right, up))) }

fn beside(spot: Spot, right: Int, up: Int) -> Spot {
  Spot { offset: spot.offset + right, height: spot.height + up }
}

pub fn begin_drag() {
  @before_drag = @landing
  @notice = none
}

// Each move starts again from where the drag began, so coming back there loses no letters.
pub fn drag_by(right: Int, up: Int) {
  var moved = @before_drag else return
  moved.fly_to(beside(moved.spot, right, up))
  if moved == @landing { return }
  @landing = moved
  sound.shift(@landing.spot.height)
}

pub fn end_drag() {
  before = @before_drag.take() else return
  if before == @landing { return }
  @history.record(before)
  @chosen = none
  save_draft()
}

pub fn cancel_drag() { @landing = @before_drag.take() else return }

pub fn type_letter(letter: Letter) {
  if @is_down { return }
  if @landing.spare_tile(letter) is some(tile) {
    play_tile(tile)
  } else if @landing.land.hold.has(letter) {
    @notice = "Every {Char(letter)} in the hold is already in a gap."
  } else {
    @notice = "There is no {Char(letter)} in the hold."
  }
}

// Puts a tile under the cursor.
pub fn play_tile(tile: Int) {
  if @cursor is some(slot) {
    put(tile, slot)
  } else {
    @notice = "There are no gaps to fill here. Try raising the kingdom."
  }
}

pub fn put(tile: Int, slot: Slot) {
  change(it => _ = it.put(tile, slot))
  @chosen = cursors.next_empty(@landing, slot) else slot
  if is_sound(@landing, slot.column) { sound.finish_word() } else { sound.place_tile() }
}

// Empties a cell, and leaves the cursor there.
pub fn choose(slot: Slot) {
  change(it => it.take_back(slot))
  @chosen = slot
}

pub fn backspace() {
  from = @cursor else return
  if cursors.last_filled(@landing, from) is some(slot) { choose(slot) }
}

pub fn choose_leg(column: Int) {
  if cursors.entry_to(@landing, column) is some(slot) { @chosen = slot }
}

pub fn choose_next_leg() {
  from = @cursor else return
  if cursors.next_leg(@landing, from) is some(slot) { @chosen = slot }
}

pub fn clear_gaps() {
  change(it => it.take_all_back())
  @chosen = none
}

pub fn take_hint() {
  if @is_down { return }
  match next_hint(@puzzle, @landing) else return {
    :fly_to(spot) => {
      change(it => it.fly_to(spot))
      @notice = "The navigator takes the helm. Every leg can be a word here."
    }
    :put(tile, slot) => {
      put(tile, slot)
      @notice = "The navigator puts the {Char(@landing.land.hold[tile])} in its place."
    }
  }

  code = @place.code()
  @saved.change(it => it.hints.get_or_insert(code, 0) += 1)
}

pub fn land() {
  if @is_down { return }
  end_drag()
  @is_down = true
  (code, earned) = (@place.code(), stars(@landing))
  @saved.change(it => it.award(code, earned))
  if earned > 0 { sound.fanfare(earned) } else { sound.crash() }
  @notice = none
}

pub fn take_off() { @is_down = false }

pub fn undo_step() {
  if @is_down { return take_off() }
  end_drag()
  @history.undo(edit @landing)
  save_draft()
  @chosen = none
  @notice = none
}

// Makes one step that Undo can take back.
fn change(make_change: fn(edit Landing)) {
  if @is_down { return }
  end_drag()
  spot = @landing.spot
  @history.change(edit @landing, it => make_change(edit it))
  if @landing.spot != spot {
    @chosen = none
    sound.shift(@landing.spot.height)
  }

  @notice = none
  save_draft()
}

fn save_draft() {
  (code, left) = (@place.code(), @landing)
  @saved.change(it => it.keep_draft(code, left))
}

// A visit to one place: the landing being worked on, and every move that a player can make there.
import extra/undo
import ./balance { is_perfect }
import ./cursor { next_empty }
import ./hint { Hint, next_hint }
import ./landing { Landing, Slot }
import ./landscape { Spot }
import ./logbook { Draft, Logbook }
import ./place { Place }
import ./puzzle { Puzzle }

pub type Play {
  pub readonly place: Place,
  pub readonly puzzle: Puzzle,
  pub readonly landing: Landing,
  pub readonly is_down: Bool = false,
  // The cell that the player picked or typed up to. A move to another spot forgets it.
  pub readonly chosen: Slot? = none,
  // How things stood when the kingdom was picked up, for as long as it's being dragged.
  pub readonly before_drag: Landing? = none,
  // A draft has no landscape in it, so Undo can't bring back the wrong one.
  history: undo.History<Draft> = undo.History<Draft>.new(),
}
  // The landing is on this place's landscape.
  claim @puzzle == @place.puzzle() and @landing.land == @puzzle.answer.land
  claim if @before_drag is some(before) { before.land == @landing.land and not @is_down }
  claim @history.max_steps > 0
  claim every method { @place == old @place }
  // Only landing brings the kingdom down, and then nothing changes until it takes off.
  claim every method except [land] { old @is_down or not @is_down }
  claim every pub method except [take_off] {
    if old @is_down { identical(self, old self) }
  }

pub fn Play.open(place: Place, logbook: Logbook) -> Play {
  claim result.place == place and not result.is_down and not result.can_undo()
  claim result.landing == logbook.resume(place.code(), place.puzzle().start())
  claim never panics

  puzzle = place.puzzle()
  Play { place, puzzle, landing: logbook.resume(place.code(), puzzle.start()) }
}

// The landing that belongs in the logbook. A drag doesn't count until it ends.
fn Play.settled(self) -> Landing { @before_drag else @landing }

// Takes up what another tab has done here. Undo starts afresh, or it would erase that work.
pub fn Play.catch_up(edit self, logbook: Logbook) {
  claim every kept: Landing {
    if kept.land == old @landing.land and logbook.resumes_as(@place.code(), kept) {
      if old @is_down or kept == old @settled() {
        identical(self, old self)
      } else {
        @landing == kept and @before_drag is none and not @can_undo()
      }
    }
  }

  kept = logbook.resume(@place.code(), @settled())
  if @is_down or kept == @settled() { return }
  self = Play { place: @place, puzzle: @puzzle, landing: kept }
}

pub fn Play.can_undo(self) -> Bool { @history.can_undo() }

pub fn Play.hint(self) -> Hint? {
  claim (result is none) == is_perfect(@landing)

  next_hint(@puzzle, @landing)
}

pub fn Play.fly_to(edit self, spot: Spot) {
  claim old @is_down or @landing == flown(old @landing, spot)
  claim old @is_down or @landing.spot == (@landing.land.nearest_spot(spot) else old @landing.spot)

  @step_to(flown(@landing, spot))
}

pub fn Play.put(edit self, tile: Int, slot: Slot) {
  claim old @is_down or @landing == with_tile(old @landing, tile, slot)
  claim if not old @is_down and 0 <= tile < @landing.places.size and @landing.has_slot(slot) {
    @landing.places[tile] == some(slot)
  }

  claim old @is_down or @chosen == (next_empty(@landing, slot) else slot)

  if @is_down { return }
  @step_to(with_tile(@landing, tile, slot))
  @chosen = next_empty(@landing, slot) else slot
}

// Empties a cell, and leaves the cursor there.
pub fn Play.take_back(edit self, slot: Slot) {
  claim old @is_down or @landing == emptied(old @landing, slot)
  claim old @is_down or every tile, place in old @landing.places {
    @landing.places[tile] == if place == some(slot) { none } else { place }
  }

  @step_to(emptied(@landing, slot))
  @point_at(slot)
}

pub fn Play.take_all_back(edit self) {
  claim old @is_down or (@landing.is_bare() and @landing.spot == old @landing.spot)

  var bare = @landing
  bare.take_all_back()
  @step_to(bare)
  @point_at(none)
}

pub fn Play.point_at(edit self, slot: Slot?) {
  claim old @is_down or identical(self, Play { ..old self, chosen: slot })

  if not @is_down { @chosen = slot }
}

pub fn Play.begin_drag(edit self) {
  claim old @is_down or identical(self, Play { ..old self, before_drag: old @landing })

  if not @is_down { @before_drag = @landing }
}

// Each move starts again from where the drag began, so coming back there loses no letters.
pub fn Play.drag_by(edit self, right: Int, up: Int) {
  claim identical(self, Play { ..old self, landing: @landing })
  claim @landing
    == if @before_drag is some(before) {
      flown(before, before.spot.beside(right, up))
    } else {
      old @landing
    }

  before = @before_drag else return
  @landing = flown(before, before.spot.beside(right, up))
}

// Lets go of the kingdom, and says whether it was moved.
pub fn Play.end_drag(edit self) -> ignorable Bool {
  claim @landing == old @landing and @before_drag is none
  claim result == (old @before_drag is some(before) and before != @landing)

  before = @before_drag.take() else return false
  if before == @landing { return false }
  @history.record(Draft.of(before))
  @chosen = none
  true
}

pub fn Play.cancel_drag(edit self) {
  claim @landing == (old @before_drag else old @landing) and @before_drag is none

  @landing = @before_drag.take() else return
}

pub fn Play.land(edit self) {
  claim @is_down and @landing == old @landing

  @end_drag()
  @is_down = true
}

pub fn Play.take_off(edit self) {
  claim identical(self, Play { ..old self, is_down: false })

  @is_down = false
}

pub fn Play.undo(edit self) {
  if @is_down { return }
  @end_drag()
  var draft = Draft.of(@landing)
  @history.undo(edit draft)
  @landing = Landing.replay(@landing.land, draft.spot, draft.places)
    else panic("each step was made on this landscape")
  @chosen = none
}

// Makes one step that Undo can take back.
fn Play.step_to(edit self, take next: Landing) {
  proved require next.land == @landing.land

  if @is_down { return }
  @end_drag()
  if next == @landing { return }
  @history.record(Draft.of(@landing))
  if next.spot != @landing.spot { @chosen = none }
  @landing = next
}

fn flown(take landing: Landing, spot: Spot) -> Landing {
  landing.fly_to(spot)
  landing
}

fn with_tile(take landing: Landing, tile: Int, slot: Slot) -> Landing {
  landing.put(tile, slot)
  landing
}

fn emptied(take landing: Landing, slot: Slot) -> Landing {
  landing.take_back(slot)
  landing
}

pub type Step = flight(Spot) | placing(tile: Int, slot: Slot) | emptying(Slot) | clearing

// Undo brings back the spot and every letter, whatever the step was.
pub fn undo_takes_back_a_step(take play: Play, step: Step) -> Bool {
  claim result
  claim never panics

  before = copy play.landing
  match step {
    :flight(spot) => play.fly_to(spot)
    :placing(tile, slot) => play.put(tile, slot)
    :emptying(slot) => play.take_back(slot)
    :clearing => play.take_all_back()
  }

  if play.landing == before { return true }
  prove play.before_drag is none and not play.is_down and play.landing.land == before.land
  prove last_step(play.history) == Draft.of(before) by { cases step }
  play.undo()
  play.landing == before
}

// A whole drag is one step.
pub fn undo_takes_back_a_drag(take play: Play) -> Bool {
  claim result
  claim never panics

  before = copy play.before_drag else return true
  if not play.end_drag() { return true }
  play.undo()
  play.landing == before
}

// For the proof above, which can't read the history's own fields.
fn last_step(take history: undo.History<Draft>) -> Draft? {
  var draft = Draft { spot: Spot { offset: 0, height: 0 }, places: [] }
  if history.undo(edit draft) { draft } else { none }
}

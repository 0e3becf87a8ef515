// A visit to one destination: its kingdoms, the one that is shown, and every move that a player can
// make there. What is proved of Undo is in proofs/play.
import extra/undo
import ./cursor { next_empty }
import ./destination { Destination }
import ./fleet { Fleet }
import ./hint { Hint, followed, is_home, next_hint }
import ./landing { Landing, Slot }
import ./landscape { Letter, Spot }
import ./logbook { Draft, Logbook }
import ./place { Place }
import ./undoing {
  Loan, a_hint_is_one_step, is_back, is_one_step_on, loses_nothing, missing_letter, undone,
}

part proofs/play

// What Undo needs to take a step back. A draft has no landscape, so it can't bring the wrong one.
data PastStep { before: Draft, loan: Loan? = none }

pub type Play {
  pub readonly destination: Destination,
  pub readonly fleet: Fleet,
  // The kingdom that is in the picture, and that the moves are made in.
  pub readonly shown: Int,
  // The cell that the player picked or typed up to. A move to another spot forgets it.
  pub readonly chosen: Slot? = none,
  // How things stood when the kingdom was picked up, for as long as it's being dragged.
  pub readonly before_drag: Landing? = none,
  // The steps that were made in each kingdom.
  histories: List<undo.History<PastStep>>,
}
  // The landings are on this destination's landscapes.
  claim @fleet.puzzles == @destination.puzzles() and 0 <= @shown < @fleet.size()
  claim if @before_drag is some(before) {
    @fleet.allows(@shown, before) and not @fleet.is_down[@shown]
  }
  claim @histories.size == @fleet.size() and every history in @histories { history.max_steps > 0 }
  claim every method { @destination == old @destination }
  claim every method except [show] { @shown == old @shown }
  // Only landing brings a kingdom down, in this tab or in another.
  claim every method except [land, take_off, show, catch_up] {
    @fleet.is_down == old @fleet.is_down
  }
  // Nothing changes in a kingdom that is down, whichever is shown.
  claim every method except [catch_up] { @fleet.can_follow(old @fleet) }
  claim every pub method except [take_off, show, catch_up] {
    if old @is_down() { identical(self, old self) }
  }
  // A move is made in the shown kingdom alone, though a hint may take a letter from another.
  claim every pub method except [take_hint, undo, catch_up] {
    every other, landing in old @fleet.landings {
      other == old @shown or @fleet.landings[other] == landing
    }
  }
  // Whatever is done in one kingdom, the steps of the others wait for Undo there.
  claim every method except [catch_up] {
    every other, history in old @histories {
      other == old @shown or identical(@histories[other], history)
    }
  }

// Those that stood are still down, and any that had fallen has taken off.
pub fn Play.open(destination: Destination, logbook: Logbook) -> Play {
  spec kept = logbook.resume(destination, Fleet(destination.puzzles()))
  claim result.destination == destination and result.has_no_steps()
  claim result.fleet.landings == kept.landings
  claim every kingdom, is_down in result.fleet.is_down { is_down == kept.stands(kingdom) }
  claim result.shown == (result.fleet.is_down.find(false) else 0)
  claim if destination is :lone(_) { not result.is_down() }
  claim never panics

  var fleet = logbook.resume(destination, Fleet(destination.puzzles()))
  for kingdom in 0..fleet.size() {
    invariant fleet.puzzles == kept.puzzles and fleet.landings == kept.landings
    invariant every other, is_down in fleet.is_down {
      is_down == if other < kingdom { kept.stands(other) } else { kept.is_down[other] }
    }

    if fleet.has_fallen(kingdom) { fleet.take_off(kingdom) }
  }

  shown = fleet.is_down.find(false) else 0
  Play { destination, histories: no_steps(fleet), fleet, shown }
}

fn no_steps(fleet: Fleet) -> List<undo.History<PastStep>> {
  List.filled(fleet.size(), undo.History<PastStep>.new())
}

spec fn Play.has_no_steps(self) -> Bool {
  every history in @histories { not history.can_undo() }
}

pub fn Play.place(self) -> Place { @destination.places()[@shown] }

pub fn Play.landing(self) -> read Landing { @fleet.landings[@shown] }

pub fn Play.is_down(self) -> Bool { @fleet.is_down[@shown] }

// What belongs in the logbook. A drag doesn't count until it ends.
pub fn Play.settled(self) -> Fleet { with_landing(@fleet, @shown, @before_drag else @landing()) }

// Takes up what another tab has done here. Undo starts afresh, or it would erase that work.
pub fn Play.catch_up(edit self, logbook: Logbook) {
  // Tabs share a convoy's landings and take-offs, but each brings a lone kingdom down for itself.
  spec is_down_alone = old @destination is :lone(_) and old @is_down()
  claim if is_down_alone { identical(self, old self) }
  claim every kept: Fleet {
    if kept.puzzles == @fleet.puzzles and logbook.resumes_as(@destination, kept) {
      if is_down_alone or kept == old @settled() {
        identical(self, old self)
      } else {
        @fleet == kept and @before_drag is none and @has_no_steps()
      }
    }
  }

  claim if @destination is :lone(_) { @is_down() == old @is_down() }

  if @destination is :lone(_) and @is_down() { return }
  kept = logbook.resume(@destination, @settled())
  if kept == @settled() { return }
  self = Play { destination: @destination, histories: no_steps(kept), fleet: kept, shown: @shown }
}

// Switches to another kingdom. If the one that is left has fallen, it takes off with its letters.
pub fn Play.show(edit self, kingdom: Int) {
  spec is_switch = kingdom != old @shown and 0 <= kingdom < old @fleet.size()
  claim if is_switch { @shown == kingdom } else { identical(self, old self) }
  claim @fleet.landings == old @fleet.landings
  claim if old @before_drag is none { identical(@histories, old @histories) }
  claim every other, was_down in old @fleet.is_down {
    @fleet.is_down[other]
      == if is_switch and other == old @shown { old @fleet.stands(other) } else { was_down }
  }

  if kingdom == @shown or not (0 <= kingdom < @fleet.size()) { return }
  @end_drag()
  if @fleet.has_fallen(@shown) { @fleet.take_off(@shown) }
  @shown = kingdom
  @chosen = none
}

pub fn Play.can_undo(self) -> Bool { @histories[@shown].can_undo() }

// With nothing to take back, Undo still sends a lone kingdom's cursor back, but not a convoy's.
pub fn Play.heeds_undo(self) -> Bool {
  @destination is :lone(_) or @can_undo() or @before_drag is not none
}

pub fn Play.hint(self) -> Hint? {
  claim (result is none) == is_home(@fleet, @shown)

  next_hint(@fleet, @shown)
}

// Does what the next hint says, as one step, and returns it.
pub fn Play.take_hint(edit self) -> Hint? {
  claim result == if old @is_down() { none } else { old @hint() }
  claim @has_stepped_from(old @fleet)
  claim if result is some(hint) { @fleet == followed(old @fleet, @shown, hint) }
  claim if result is none | some(:held_by(_, _)) { identical(self, old self) }

  if @is_down() { return none }
  hint = try @hint()
  if hint is :held_by(_, _) { return hint }
  proof a_hint_is_one_step(@fleet, @shown, hint)
  @step_to(followed(@fleet, @shown, hint), loan: Loan.of(@fleet, @shown, hint))
  if hint is :put(_, slot) { @chosen = next_empty(@landing(), slot) else slot }
  hint
}

pub fn Play.fly_to(edit self, spot: Spot) {
  claim old @is_down() or @landing() == flown(old @landing(), spot)
  claim old @is_down()
    or @landing().spot == (@landing().land.nearest_spot(spot) else old @landing().spot)

  @move_to(flown(@landing(), spot))
}

// A tile that is in another kingdom is refused.
pub fn Play.put(edit self, tile: Int, slot: Slot) {
  spec is_refused = old @is_down() or not (old @fleet).can_use(old @shown, tile)
  claim if is_refused { identical(self, old self) }
  claim is_refused or @landing() == with_tile(old @landing(), tile, slot)
  claim if not is_refused and 0 <= tile < @landing().tile_slots.size and @landing().has_slot(slot) {
    @landing().tile_slots[tile] == some(slot)
  }

  claim is_refused or @chosen == (next_empty(@landing(), slot) else slot)

  if @is_down() or not @fleet.can_use(@shown, tile) { return }
  @move_to(with_tile(@landing(), tile, slot))
  @chosen = next_empty(@landing(), slot) else slot
}

// Empties a cell, and leaves the cursor there.
pub fn Play.take_back(edit self, slot: Slot) {
  claim old @is_down() or @landing() == emptied(old @landing(), slot)
  claim old @is_down() or every tile, tile_slot in old @landing().tile_slots {
    @landing().tile_slots[tile] == if tile_slot == some(slot) { none } else { tile_slot }
  }

  @move_to(emptied(@landing(), slot))
  @point_at(slot)
}

pub fn Play.take_all_back(edit self) {
  claim old @is_down() or (@landing().is_bare() and @landing().spot == old @landing().spot)

  var bare = copy @landing()
  bare.take_all_back()
  @move_to(bare)
  @point_at(none)
}

pub fn Play.point_at(edit self, slot: Slot?) {
  claim old @is_down() or identical(self, Play { ..old self, chosen: slot })

  if not @is_down() { @chosen = slot }
}

pub fn Play.begin_drag(edit self) {
  claim old @is_down() or identical(self, Play { ..old self, before_drag: old @landing() })

  if not @is_down() { @before_drag = @landing() }
}

// Each move starts again from where the drag began, so coming back there loses no letters.
pub fn Play.drag_by(edit self, right: Int, up: Int) {
  claim identical(self, Play { ..old self, fleet: @fleet })
  claim @landing()
    == if @before_drag is some(before) {
      flown(before, before.spot.beside(right, up))
    } else {
      old @landing()
    }

  before = @before_drag else return
  @fleet.set(@shown, flown(before, before.spot.beside(right, up)))
}

// Lets go of the kingdom, and says whether it was moved.
pub fn Play.end_drag(edit self) -> ignorable Bool {
  claim @fleet == old @fleet and @before_drag is none
  claim result == (old @before_drag is some(before) and before != @landing())

  before = @before_drag.take() else return false
  if before == @landing() { return false }
  @histories[@shown].record(PastStep { before: Draft.of(before) })
  @chosen = none
  true
}

pub fn Play.cancel_drag(edit self) {
  claim @landing() == (old @before_drag else old @landing()) and @before_drag is none

  before = @before_drag.take() else return
  @fleet.set(@shown, before)
}

pub fn Play.land(edit self) {
  claim if old @before_drag is none { identical(@histories, old @histories) }
  claim @fleet.landings == old @fleet.landings
  claim every kingdom, was_down in old @fleet.is_down {
    @fleet.is_down[kingdom] == (was_down or kingdom == @shown)
  }

  @end_drag()
  @fleet.land(@shown)
}

pub fn Play.take_off(edit self) {
  claim identical(self, Play { ..old self, fleet: @fleet })
  claim @fleet.landings == old @fleet.landings
  claim every kingdom, was_down in old @fleet.is_down {
    @fleet.is_down[kingdom] == (was_down and kingdom != @shown)
  }

  @fleet.take_off(@shown)
}

// Takes back the last step that was made in the shown kingdom. Returns a letter that couldn't come
// back because the other kingdoms have it, if there is one.
pub fn Play.undo(edit self) -> ignorable Letter? {
  // No kingdom loses a letter or its spot to another's Undo.
  claim every other, was in old @fleet.landings {
    other == @shown or loses_nothing(@fleet.landings[other], was)
  }

  claim if old @before_drag is none and not old @can_undo() { @fleet == old @fleet }

  if @is_down() { return none }
  @end_drag()
  @chosen = none
  var step = PastStep { before: Draft.of(@landing()) }
  if not @histories[@shown].undo(edit step) { return none }
  before = Landing.replay(@landing().land, step.before.spot, step.before.tile_slots)
    else panic("each step was made on this landscape")
  @fleet = undone(@fleet, @shown, before, step.loan)
  missing_letter(@landing(), before)
}

fn Play.move_to(edit self, take next: Landing) {
  proved require @fleet.allows(@shown, next)

  @step_to(with_landing(@fleet, @shown, next))
}

// Makes one step that Undo can take back.
fn Play.step_to(edit self, take next: Fleet, loan: Loan? = none) {
  proved require next.can_follow(@fleet) and next.is_down == @fleet.is_down
  proved require @is_down() or is_one_step_on(next, @fleet, @shown, loan)
  claim @has_stepped_from(old @fleet)

  if @is_down() { return }
  @end_drag()
  if next == @fleet { return }
  @histories[@shown].record(PastStep { before: Draft.of(@landing()), loan })
  if next.landings[@shown].spot != @landing().spot { @chosen = none }
  @fleet = next
}

fn with_landing(take fleet: Fleet, kingdom: Int, take landing: Landing) -> Fleet {
  proved require fleet.allows(kingdom, landing)

  fleet.set(kingdom, landing)
  fleet
}

fn flown(take landing: Landing, spot: Spot) -> Landing {
  landing.fly_to(spot)
  landing
}

fn with_tile(take landing: Landing, tile: Int, slot: Slot) -> Landing {
  landing.put(tile, slot)
  landing
}

fn emptied(take landing: Landing, slot: Slot) -> Landing {
  landing.take_back(slot)
  landing
}

// What Undo brings back. The page runs none of this. Each function plays some moves, so that its
// claims can say how they end.
part of play

// Each kind of move that makes a step, so that one claim can cover them all.
pub type UndoableMove =
  | flight(Spot)
  | placing(tile: Int, slot: Slot)
  | emptying(Slot)
  | clearing
  | hinting

// Either nothing has changed since `was`, or the change is the shown kingdom's last step.
spec fn Play.has_stepped_from(self, was: Fleet) -> Bool {
  @fleet == was
    or (@before_drag is none
      and last_step(@histories[@shown]) is some(past)
      and past.before == Draft.of(was.landings[@shown])
      and is_one_step_on(@fleet, was, @shown, past.loan))
}

fn with_move(take play: Play, move: UndoableMove) -> Play {
  claim result.destination == play.destination and result.shown == play.shown
  claim result.has_stepped_from(play.fleet)
  claim never panics

  match move {
    :flight(spot) => play.fly_to(spot)
    :placing(tile, slot) => play.put(tile, slot)
    :emptying(slot) => play.take_back(slot)
    :clearing => play.take_all_back()
    :hinting => _ = play.take_hint()
  }

  play
}

// The shown kingdom's last step was made from `was`, and anything may have happened in the others.
fn undo_takes_back_an_earlier_step(take play: Play, was: Fleet, past: PastStep) -> Play {
  proved require play.before_drag is none and not play.is_down()
  proved require was.puzzles == play.fleet.puzzles
  proved require last_step(play.histories[play.shown]) == past
  proved require past.before == Draft.of(was.landings[play.shown])
  proved require past.loan?.lender != play.shown
  claim is_back(result.fleet, play.shown, was.landings[play.shown])
  claim if is_one_step_on(play.fleet, was, play.shown, past.loan) { result.fleet == was }
  claim never panics

  spec before = was.landings[play.shown]
  prove Landing.replay(play.landing().land, past.before.spot, past.before.tile_slots) == before
  play.undo()
  play
}

// Straight after a step, Undo brings back the spot and every letter, in every kingdom.
pub fn undo_takes_back_a_step(play: Play, move: UndoableMove) -> Bool {
  claim result
  claim never panics

  after = with_move(play, move)
  if after.fleet == play.fleet { return true }
  past = last_step(copy after.histories[after.shown]) else return false
  undo_takes_back_an_earlier_step(after, play.fleet, past).fleet == play.fleet
}

// Switching away and straight back doesn't change what Undo does in a kingdom that is flying. One
// that has fallen in another tab would take off as it's left, so that case is tested instead.
pub fn a_look_elsewhere_changes_no_undo(take play: Play, other: Int) -> Bool {
  proved require not play.is_down() and 0 <= other < play.fleet.size()
  proved require not play.fleet.has_fallen(other)
  claim result

  var back = copy play
  back.show(other)
  back.show(play.shown)
  prove other == play.shown or identical(back, let_go(play))
  play.undo() == back.undo() and play == back
}

fn let_go(take play: Play) -> Play {
  play.end_drag()
  play.chosen = none
  play
}

// A whole drag is one step.
pub fn undo_takes_back_a_drag(take play: Play) -> Bool {
  claim result
  claim never panics

  landing = copy play.before_drag else return true
  before = play.settled()
  if not play.end_drag() { return true }
  play.undo()
  play.fleet == before and play.landing() == landing
}

// The claims can't read the history's own fields, so this undoes a copy of it.
fn last_step(take history: undo.History<PastStep>) -> PastStep? {
  var step = PastStep { before: Draft { spot: Spot { offset: 0, height: 0 }, tile_slots: [] } }
  if history.undo(edit step) { step } else { none }
}

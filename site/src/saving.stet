// What is saved and when. Nothing else writes the logbook, which every tab of the browser shares.
//
//     After                    The logbook gets                        It counts as playing
//     a move, a drag or Undo   the draft, if that has changed          yes
//     a take-off               the same                                yes
//     a landing                the same, and the stars                 yes
//     a hint                   the draft, and one more hint            yes
//     opening or switching     the draft, if a kingdom took off        no
//
// A draft has each kingdom's spot and letters. Only a convoy's has which kingdoms are down, and
// only a convoy can be the last played.
import json
import storage
import widgets/toasts
import ./game
import ./rules/fleet { Fleet }
import ./rules/logbook { Logbook }
import ./rules/play { Play }

// What one thing that the player did has changed. A drag is one turn, from where it began.
pub data Turn { before: Fleet, after: Play }

fn Turn.changes_draft(self) -> Bool {
  match @after.destination {
    :lone(_) => @after.fleet.landings != @before.landings
    :convoy(_) => @after.fleet != @before
  }
}

// This is also for a drag, Undo and a take-off.
pub fn after_move(turn: Turn) {
  if turn.changes_draft() { write(it => it.keep_as_played(turn.before, turn.after)) }
}

// It's one write, so that a convoy can't be kept standing without its total.
pub fn after_landing(turn: Turn) {
  write(it => {
    if turn.changes_draft() { it.keep_as_played(turn.before, turn.after) }
    it.record_landing(turn.after)
  })
}

pub fn after_hint(turn: Turn) {
  write(it => {
    it.keep_as_played(turn.before, turn.after)
    it.count_hint(turn.after.destination.code())
  })
}

// A kingdom that had fallen takes off when it's left, which the other tabs have to hear of.
pub fn after_switching(turn: Turn) {
  if turn.after.fleet.is_down != turn.before.is_down {
    write(it => it.keep_without_playing(turn.after))
  }
}

// Opening a convoy takes off those that the logbook has as fallen, just as leaving them does.
pub fn after_opening(play: Play) {
  if play.destination is :convoy(_) {
    after_switching(Turn { before: @logbook.resume(play.destination, play.fleet), after: play })
  }
}

// The rest of this file keeps the logbook in the browser, and says when it can't.

live saved =
  storage.slot("logbook", Logbook(), shows_notice: false, on.outside_change: game.catch_up())

// After a failed save, the slot stops following other tabs, and won't change what they have saved.
// So until a save works, this has the tab's own logbook, and the stored one that it last took up.
data Unsaved { logbook: Logbook, stored: Logbook }

var unsaved: Unsaved? = none
live other_tabs = storage.watch("logbook", on.outside_change: follow_other_tabs())

pub live logbook = if @unsaved is some(unsaved) { unsaved.logbook } else { @saved.value }
pub live is_unreadable = @saved.is_unreadable

// If an earlier save failed, this one carries all that the tab has done since.
fn write(make_change: pure fn(edit Logbook)) {
  var earlier = @unsaved.take()
  if edit earlier is some(unsaved) {
    unsaved.take_up_stored()
    make_change(edit unsaved.logbook)
    @saved.set(unsaved.logbook)
  } else {
    @saved.change(make_change)
  }

  if not @saved.has_failed { return report_failure.stop() }
  @unsaved = earlier else Unsaved { logbook: @saved.value, stored: read_stored() else Logbook() }
  report_failure()
}

fn follow_other_tabs() {
  if edit @unsaved is some(unsaved) {
    unsaved.take_up_stored()
    game.catch_up()
  }
}

fn Unsaved.take_up_stored(edit self) {
  stored = read_stored() else return
  @logbook.take_up(@stored, stored)
  @stored = stored
}

fn read_stored() -> Logbook? { json.try_decode<Logbook>(try Storage.get(:local, "logbook")) }

// The slot's own notice doesn't come back once it has been dismissed.
action report_failure() {
  skip if running

  text = "Your changes couldn't be saved on this device."
  while await toasts.show_with_button(text, "Try again", kind: :error, duration: 0s) {
    follow_other_tabs()
    write(_ => {})
  }
}

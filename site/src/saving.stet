// Keeps the logbook in the browser, where every tab shares it, and says when it can't.
import json
import storage
import widgets/toasts
import ./game
import ./rules/logbook { Logbook }

live saved =
  storage.slot("logbook", Logbook(), shows_notice: false, on.outside_change: game.catch_up())

// After a failed save, the slot stops following other tabs, and won't change what they have saved.
// So until a save works, this has the tab's own logbook, and the stored one that it last took up.
data Unsaved { logbook: Logbook, stored: Logbook }

var unsaved: Unsaved? = none
live other_tabs = storage.watch("logbook", on.outside_change: follow_other_tabs())

pub live logbook = if @unsaved is some(unsaved) { unsaved.logbook } else { @saved.value }
pub live is_unreadable = @saved.is_unreadable

pub fn change(make_change: pure fn(edit Logbook)) {
  take_up_stored()
  if edit @unsaved is some(unsaved) { make_change(edit unsaved.logbook) }
  if @unsaved is none { @saved.change(make_change) } else { @saved.set(@logbook) }

  if not @saved.has_failed {
    @unsaved = none
    return report_failure.stop()
  }

  if @unsaved is none {
    @unsaved = Unsaved { logbook: @saved.value, stored: read_stored() else Logbook() }
  }

  report_failure()
}

fn follow_other_tabs() {
  if @unsaved is none { return }
  take_up_stored()
  game.catch_up()
}

fn take_up_stored() {
  if edit @unsaved is some(unsaved) and read_stored() is some(stored) {
    unsaved.logbook.take_up(unsaved.stored, stored)
    unsaved.stored = stored
  }
}

fn read_stored() -> Logbook? { json.try_decode<Logbook>(try Storage.get(:local, "logbook")) }

// The slot's own notice doesn't come back once it has been dismissed.
action report_failure() {
  skip if running

  text = "Your changes couldn't be saved on this device."
  while await toasts.show_with_button(text, "Try again", kind: :error, duration: 0s) {
    follow_other_tabs()
    change(_ => {})
  }
}

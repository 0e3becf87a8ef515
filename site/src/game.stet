// The game being played. The moves are in rules/play, and this adds saving, sounds and notices.
import router
import ./rules/balance { outcome, stars }
import ./rules/cursor as cursors
import ./rules/destination { Destination }
import ./rules/fleet { Fleet }
import ./rules/landing { Slot }
import ./rules/landscape { Letter }
import ./rules/legs { is_sound }
import ./rules/play { Play }
import ./saving
import ./sound

pub live logbook = saving.logbook

live addressed = Destination.from_code(router.query("land") else "")

var play = Play.open(@addressed else :lone(:voyage(@logbook.next_stop())), @logbook)

// What just happened that the player didn't do, or why the last thing that they tried did nothing.
pub var notice: Text? = none

pub live destination = @play.destination
pub live is_convoy = @destination is :convoy(_)
pub live fleet = @play.fleet
pub live shown = @play.shown

// These are the shown kingdom's. In a convoy, its place lends only the landscape and the clue.
pub live place = @play.place()
pub live landing = @play.landing()
pub live is_down = @play.is_down()
pub live is_dragged = @play.before_drag is not none
pub live can_hint = @play.hint() is not none
pub live can_undo = @play.can_undo()
pub live verdict = if @is_down { some(outcome(@landing)) } else { none }

// The tiles that are in the hold or in the shown kingdom.
pub live usable_tiles =
  List.filled_by(@fleet.hold().size, tile => tile).filter(tile => @fleet.can_use(@shown, tile))

pub live cursor: Slot? = if @is_down {
  none
} else if @play.chosen is some(slot) and @landing.has_slot(slot) {
  some(slot)
} else {
  cursors.resting_place(@landing)
}

// The address always names the landscape, so that Back, a reload and a copied link all work.
task follow_address {
  restart on @addressed

  match @addressed {
    some(wanted) => if wanted != @destination { open(wanted) }
    none => router.replace("?land={@destination.code()}")
  }

  // Opening a convoy takes off any kingdom that had fallen, which the other tabs have to hear of.
  if @is_convoy and @logbook.resume(@destination, @fleet).is_down != @fleet.is_down { save_draft() }
}

// The old text is kept under "logbook.unread" at the next save.
task report_unreadable_logbook {
  run while saving.is_unreadable

  @notice = "Your saved progress couldn't be read, so this is a fresh start."
}

fn open(wanted: Destination) {
  @play = Play.open(wanted, @logbook)
  @notice = none
}

// Each move saves the whole landing, so a tab that fell behind would wipe another's work.
pub fn catch_up() {
  before = copy @fleet
  @play.catch_up(@logbook)
  if @fleet != before { @notice = none }
}

pub fn name_of(kingdom: Int) -> Str { @destination.places()[kingdom].scale().name }

pub fn show(kingdom: Int) {
  if kingdom == @shown { return }
  end_drag()
  has_fallen = @fleet.has_fallen(@shown)
  @play.show(kingdom)
  if has_fallen { save_draft() }
  @notice = none
}

pub fn can_nudge(right: Int, up: Int) -> Bool {
  reached = @landing.land.nearest_spot(@landing.spot.beside(right, up)) else return false
  reached != @landing.spot
}

pub fn nudge(right: Int, up: Int) { change(it => it.fly_to(it.landing().spot.beside(right, up))) }

pub fn begin_drag() {
  @play.begin_drag()
  @notice = none
}

pub fn drag_by(right: Int, up: Int) {
  spot = @landing.spot
  @play.drag_by(right, up)
  if @landing.spot != spot { sound.shift(@landing.spot.height) }
}

pub fn end_drag() {
  before = @play.settled()
  if @play.end_drag() { save_move(before) }
}

pub fn cancel_drag() { @play.cancel_drag() }

pub fn type_letter(letter: Letter) {
  if @is_down { return }
  if @fleet.spare_tile(letter) is some(tile) {
    play_tile(tile)
  } else if @is_convoy and kingdom_with(letter) is some(kingdom) {
    @notice = "No {Char(letter)} is left in the hold. The {name_of(kingdom)} has it."
  } else if @landing.land.hold.has(letter) {
    @notice = "Every {Char(letter)} in the hold is already in a gap."
  } else {
    @notice = "There is no {Char(letter)} in the hold."
  }
}

// The player can see the shown kingdom's letters, so another that has this one is named first.
fn kingdom_with(letter: Letter) -> Int? {
  var found: Int? = none
  for tile, held in @fleet.hold() {
    if held == letter and (found else @shown) == @shown { found = @fleet.holder(tile) }
  }

  found
}

// Puts a tile under the cursor.
pub fn play_tile(tile: Int) {
  if @is_down { return }
  if @cursor is some(slot) {
    put(tile, slot)
  } else {
    remedy = if @landing.has_gaps_at_ceiling() { "raising" } else { "sliding" }
    @notice = "There are no gaps to fill here. Try {remedy} the kingdom."
  }
}

pub fn put(tile: Int, slot: Slot) {
  // Another tab may have taken the tile while it was being carried.
  if @is_down or not @fleet.can_use(@shown, tile) { return }
  change(it => it.put(tile, slot))
  sound_placing(slot)
}

fn sound_placing(slot: Slot) {
  if is_sound(@landing, slot.column) { sound.finish_word() } else { sound.place_tile() }
}

// Empties a cell, and leaves the cursor there.
pub fn choose(slot: Slot) { change(it => it.take_back(slot)) }

pub fn backspace() {
  from = @cursor else return
  if cursors.last_filled(@landing, from) is some(slot) { choose(slot) }
}

pub fn choose_leg(column: Int) {
  if cursors.entry_to(@landing, column) is some(slot) { @play.point_at(slot) }
}

pub fn choose_next_leg() {
  from = @cursor else return
  if cursors.next_leg(@landing, from) is some(slot) { @play.point_at(slot) }
}

pub fn clear_gaps() { change(it => it.take_all_back()) }

pub fn take_hint() {
  before = @play.settled()
  match @play.take_hint() else return {
    :fly_to(spot) => {
      sound.shift(spot.height)
      @notice = "The navigator takes the helm. Every leg can be a word here."
    }
    :put(tile, slot) => {
      sound_placing(slot)
      @notice = "The navigator puts the {Char(@landing.land.hold[tile])} in its place."
    }
    :held_by(kingdom, letter) => {
      @notice = "The {name_of(kingdom)} has the {Char(letter)} that is needed here, and must take off first."
      return
    }
  }

  hinted = @play
  saving.change(it => {
    it.keep_move(before, hinted)
    it.count_hint(hinted.destination.code())
  })
}

pub fn land() {
  if @is_down { return }
  end_drag()
  before = @play.settled()
  @play.land()
  (landed, earned) = (@play, stars(@landing))

  // It's one save, so that a convoy can't be kept standing without its total.
  saving.change(it => {
    if landed.destination is :convoy(_) { it.keep_move(before, landed) }
    it.record_landing(landed)
  })

  if earned > 0 { sound.fanfare(earned) } else { sound.crash() }
  @notice = none
}

pub fn take_off() {
  before = @play.settled()
  @play.take_off()
  if @is_convoy { save_move(before) } else { catch_up() }
}

pub fn undo_step() {
  if @is_down { return take_off() }

  // With nothing to take back, a convoy's cursor stays where it is.
  if @is_convoy and not @can_undo and not @is_dragged { return }
  before = @play.settled()
  missing = @play.undo()
  save_move(before)
  @notice = none
  if missing is some(letter) and kingdom_with(letter) is some(kingdom) {
    @notice =
      "Undo couldn't bring back every letter. The {name_of(kingdom)} has the {Char(letter)}."
  }
}

fn change(make_move: fn(edit Play)) {
  if @is_down { return }
  (before, spot) = (@play.settled(), @landing.spot)
  make_move(edit @play)
  if @landing.spot != spot { sound.shift(@landing.spot.height) }
  @notice = none
  save_move(before)
}

fn save_move(before: Fleet) {
  current = @play
  if current.fleet != before { saving.change(it => it.keep_move(before, current)) }
}

// This is for what the game does by itself, which doesn't count as playing.
fn save_draft() {
  current = @play
  saving.change(it => it.keep_draft(current))
}

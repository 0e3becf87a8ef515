// The game being played. The moves are in rules/play, and this adds sounds and notices. It tells
// saving.stet of each turn, and that decides what to save.
import router
import ./rules/balance { outcome, stars }
import ./rules/cursor as cursors
import ./rules/destination { Destination }
import ./rules/hint { Hint }
import ./rules/landing { Slot }
import ./rules/landscape { Letter }
import ./rules/legs { is_sound }
import ./rules/play { Play }
import ./saving { Turn }
import ./sound

pub live logbook = saving.logbook

live addressed = Destination.from_code(router.query("land") else "")

var play = Play.open(@addressed else :lone(:voyage(@logbook.next_stop())), @logbook)

// What just happened that the player didn't do, or why the last thing that they tried did nothing.
pub var notice: Text? = none

pub live destination = @play.destination
pub live is_convoy = @destination is :convoy(_)
pub live fleet = @play.fleet
pub live shown = @play.shown

// These are the shown kingdom's. In a convoy, its place lends only the landscape and the clue.
pub live place = @play.place()
pub live landing = @play.landing()
pub live is_down = @play.is_down()
pub live is_dragged = @play.before_drag is not none
pub live can_hint = @play.hint() is not none
pub live can_undo = @play.can_undo()
pub live verdict = if @is_down { some(outcome(@landing)) } else { none }

// The tiles that are in the hold or in the shown kingdom.
pub live usable_tiles =
  List.filled_by(@fleet.hold().size, tile => tile).filter(tile => @fleet.can_use(@shown, tile))

pub live cursor: Slot? = if @is_down {
  none
} else if @play.chosen is some(slot) and @landing.has_slot(slot) {
  some(slot)
} else {
  cursors.resting_place(@landing)
}

// The address always names the landscape, so that Back, a reload and a copied link all work.
task follow_address {
  restart on @addressed

  match @addressed {
    some(wanted) => if wanted != @destination { open(wanted) }
    none => router.replace("?land={@destination.code()}")
  }

  saving.after_opening(@play)
}

// The old text is kept under "logbook.unread" at the next save.
task report_unreadable_logbook {
  run while saving.is_unreadable

  @notice = "Your saved progress couldn't be read, so this is a fresh start."
}

fn open(wanted: Destination) {
  @play = Play.open(wanted, @logbook)
  @notice = none
}

// Each move saves the whole landing, so a tab that fell behind would wipe another's work.
pub fn catch_up() {
  before = copy @fleet
  @play.catch_up(@logbook)
  if @fleet != before { @notice = none }
}

pub fn name_of(kingdom: Int) -> Str { @destination.places()[kingdom].scale().name }

pub fn show(kingdom: Int) {
  if kingdom == @shown { return }
  end_drag()
  saving.after_switching(take_turn(it => it.show(kingdom)))
  @notice = none
}

pub fn can_nudge(right: Int, up: Int) -> Bool {
  reached = @landing.land.nearest_spot(@landing.spot.beside(right, up)) else return false
  reached != @landing.spot
}

pub fn nudge(right: Int, up: Int) {
  make_move(it => it.fly_to(it.landing().spot.beside(right, up)))
}

pub fn begin_drag() {
  @play.begin_drag()
  @notice = none
}

pub fn drag_by(right: Int, up: Int) {
  spot = @landing.spot
  @play.drag_by(right, up)
  if @landing.spot != spot { sound.shift(@landing.spot.height) }
}

pub fn end_drag() { saving.after_move(take_turn(it => it.end_drag())) }

pub fn cancel_drag() { @play.cancel_drag() }

pub fn type_letter(letter: Letter) {
  if @is_down { return }
  if @fleet.spare_tile(letter) is some(tile) {
    play_tile(tile)
  } else if @is_convoy and kingdom_with(letter) is some(kingdom) {
    @notice = "No {Char(letter)} is left in the hold. The {name_of(kingdom)} has it."
  } else if @landing.land.hold.has(letter) {
    @notice = "Every {Char(letter)} in the hold is already in a gap."
  } else {
    @notice = "There is no {Char(letter)} in the hold."
  }
}

// The player can see the shown kingdom's letters, so another that has this one is named first.
fn kingdom_with(letter: Letter) -> Int? {
  var found: Int? = none
  for tile, held in @fleet.hold() {
    if held == letter and (found else @shown) == @shown { found = @fleet.holder(tile) }
  }

  found
}

// Puts a tile under the cursor.
pub fn play_tile(tile: Int) {
  if @is_down { return }
  if @cursor is some(slot) {
    put(tile, slot)
  } else {
    remedy = if @landing.has_gaps_at_ceiling() { "raising" } else { "sliding" }
    @notice = "There are no gaps to fill here. Try {remedy} the kingdom."
  }
}

pub fn put(tile: Int, slot: Slot) {
  // Another tab may have taken the tile while it was being carried.
  if @is_down or not @fleet.can_use(@shown, tile) { return }
  make_move(it => it.put(tile, slot))
  sound_placing(slot)
}

fn sound_placing(slot: Slot) {
  if is_sound(@landing, slot.column) { sound.finish_word() } else { sound.place_tile() }
}

// Empties a cell, and leaves the cursor there.
pub fn choose(slot: Slot) { make_move(it => it.take_back(slot)) }

pub fn backspace() {
  from = @cursor else return
  if cursors.last_filled(@landing, from) is some(slot) { choose(slot) }
}

pub fn choose_leg(column: Int) {
  if cursors.entry_to(@landing, column) is some(slot) { @play.point_at(slot) }
}

pub fn choose_next_leg() {
  from = @cursor else return
  if cursors.next_leg(@landing, from) is some(slot) { @play.point_at(slot) }
}

pub fn clear_gaps() { make_move(it => it.take_all_back()) }

pub fn take_hint() {
  var hint: Hint? = none
  turn = take_turn(it => hint = it.take_hint())
  match hint else return {
    :fly_to(spot) => {
      sound.shift(spot.height)
      @notice = "The navigator takes the helm. Every leg can be a word here."
    }
    :put(tile, slot) => {
      sound_placing(slot)
      @notice = "The navigator puts the {Char(@landing.land.hold[tile])} in its place."
    }
    :held_by(kingdom, letter) => {
      @notice = "The {name_of(kingdom)} has the {Char(letter)} that is needed here, and must take off first."
      return
    }
  }

  saving.after_hint(turn)
}

pub fn land() {
  if @is_down { return }
  end_drag()
  turn = take_turn(it => it.land())
  earned = stars(@landing)
  saving.after_landing(turn)
  if earned > 0 { sound.fanfare(earned) } else { sound.crash() }
  @notice = none
}

pub fn take_off() {
  saving.after_move(take_turn(it => it.take_off()))

  // A lone kingdom doesn't follow other tabs while it's down.
  catch_up()
}

pub fn undo_step() {
  if @is_down { return take_off() }
  if not @play.heeds_undo() { return }
  var missing: Letter? = none
  saving.after_move(take_turn(it => missing = it.undo()))
  @notice = none
  if missing is some(letter) and kingdom_with(letter) is some(kingdom) {
    @notice =
      "Undo couldn't bring back every letter. The {name_of(kingdom)} has the {Char(letter)}."
  }
}

fn make_move(move: fn(edit Play)) {
  if @is_down { return }
  spot = @landing.spot
  turn = take_turn(move)
  if @landing.spot != spot { sound.shift(@landing.spot.height) }
  @notice = none
  saving.after_move(turn)
}

fn take_turn(act: fn(edit Play)) -> Turn {
  before = @play.settled()
  act(edit @play)
  Turn { before, after: @play }
}

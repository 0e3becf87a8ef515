import random
import ./cursor { slots }
import ./place { Seed, Stop }
import ./samples { fill, first_convoy, gap_letters, hamlet, town, village }

type Cells = Int where -2 <= it <= 2

// A tile and a cell are picked by their positions, so that most moves are allowed.
type Move =
  | nudge(Cells, Cells)
  | put(u8, u8)
  | take_back(u8)
  | clear
  | begin_drag
  | drag_by(Cells, Cells)
  | end_drag
  | cancel_drag
  | land
  | take_off
  | undo

fn cell(landing: Landing, number: u8) -> Slot {
  cells = slots(landing)
  cells.get(Int(number) % (cells.size + 1)) else Slot { column: 9, row: 9 }
}

fn make(edit play: Play, move: Move) {
  match move {
    :nudge(right, up) => play.fly_to(play.landing().spot.beside(right, up))
    :put(tile, at) => play.put(Int(tile) % play.landing().tile_slots.size, cell(play.landing(), at))
    :take_back(at) => play.take_back(cell(play.landing(), at))
    :clear => play.take_all_back()
    :begin_drag => if play.before_drag is none { play.begin_drag() }
    :drag_by(right, up) => play.drag_by(right, up)
    :end_drag => play.end_drag()
    :cancel_drag => play.cancel_drag()
    :land => play.land()
    :take_off => play.take_off()
    :undo => play.undo()
  }
}

test "Undo goes back through every landing that the player stopped at" (
  stop: Stop,
  moves: List<Move>,
) {
  var play = Play.open(:lone(:voyage(stop)), Logbook())
  var trail: List<Landing> = [play.landing()]
  for move in moves {
    before = copy play
    make(edit play, move)
    if before.is_down() or play.before_drag is not none { continue }

    // A move lets go of a kingdom that is being dragged, which is a step of its own.
    if move != :cancel_drag and trail.last() != before.landing() { trail.push(before.landing()) }
    if move == :undo and trail.size > 1 { _ = trail.pop() }
    if move != :undo and trail.last() != play.landing() { trail.push(play.landing()) }
    expect trail.last() == play.landing() and play.can_undo() == (trail.size > 1)
  }

  play.cancel_drag()
  play.take_off()
  for landing in reverse trail {
    expect play.landing() == landing
    play.undo()
  }

  expect play.landing() == play.fleet.puzzles[0].start() and not play.can_undo()
}

test "a kingdom that is down can't be picked up or dragged" {
  var play = Play.open(:lone(:voyage(:second)), Logbook())
  play.begin_drag()
  play.drag_by(1, -1)
  play.land()
  play.begin_drag()
  play.drag_by(-1, 0)
  play.cancel_drag()
  expect play.is_down() and play.landing().spot == Spot { offset: 3, height: 6 }
}

test "each kingdom of a convoy keeps its own letters, and can't take another's" {
  var play = first_convoy()
  fill(edit play, hamlet, "CRA")
  fill(edit play, village, "R_RU")

  // The hamlet has the only C.
  play.put(4, Slot { column: 0, row: 1 })
  expect gap_letters(play.fleet)[..2] == ["CRA", "R_RU__"]
  play.fly_to(play.landing().spot.beside(1, 0))
  expect gap_letters(play.fleet)[hamlet] == "CRA" and play.landing().is_bare()
}

test "switching keeps Undo, and takes off a kingdom that has fallen but not one that stands" {
  var play = first_convoy()
  fill(edit play, hamlet, "NGA")
  play.land()
  fill(edit play, village, "RC")
  play.land()
  play.show(village)
  expect play.fleet.is_down == [true, true, false] and play.can_undo()
  play.show(town)
  expect play.fleet.is_down == [true, false, false] and not play.can_undo()
  expect gap_letters(play.fleet)[..2] == ["NGA", "RC____"]
  play.show(village)
  play.undo()
  expect gap_letters(play.fleet)[..2] == ["NGA", "R_____"]
}

test "switching in the middle of a drag leaves it as a step of the kingdom that was dragged" {
  var play = first_convoy()
  play.begin_drag()
  play.drag_by(1, 0)
  play.show(town)
  expect not play.can_undo()
  play.show(hamlet)
  play.undo()
  expect play.landing() == play.fleet.puzzles[hamlet].start()
}

type ConvoyMove = move(Move) | hint | switch(u8)

fn make_in_convoy(edit play: Play, step: ConvoyMove) {
  match step {
    :move(:begin_drag) => {}
    :move(move) => make(edit play, move)
    :hint => _ = play.take_hint()
    :switch(kingdom) => play.show(Int(kingdom) % 3)
  }
}

test "in a convoy, Undo goes back through every step since the last switch, in all three kingdoms" (
  number: Seed,
  moves: List<ConvoyMove>,
) {
  var play = Play.open(:convoy(number), Logbook())

  // With the first tiles in the other kingdoms' gaps, the town's hints have to fetch some.
  var tile = 0
  for kingdom in [village, hamlet] {
    play.show(kingdom)
    for slot in slots(play.landing()) {
      play.put(tile, slot)
      tile += 1
    }
  }

  play.show(town)
  var trail: List<List<Landing>> = [play.fleet.landings]
  for step in moves {
    before = copy play
    make_in_convoy(edit play, step)
    is_undone = step == :move(:undo) and not before.is_down()

    // The next test follows Undo back past a switch.
    if play.shown != before.shown or (is_undone and trail.size == 1) {
      trail = [play.fleet.landings]
    }

    if is_undone and trail.size > 1 { _ = trail.pop() }
    if step != :move(:undo) and trail.last() != play.fleet.landings {
      trail.push(play.fleet.landings)
    }

    expect trail.last() == play.fleet.landings and (trail.size == 1 or play.can_undo())
  }
}

test "in a convoy, each kingdom's Undo goes back through its own steps, whatever the others do" (
  number: Seed,
  seed: u32,
) {
  var play = Play.open(:convoy(number), Logbook()), rng = random.new(seed)

  // The fleet before and after each step, for each kingdom.
  var trails = List.filled(3, List<(Fleet, Fleet)>())
  for _ in 0..200 {
    if rng.below(100) == 0 and hears_of_a_landing(edit play, rng.below(3)) { trails.fill([]) }
    (step, was, kingdom) = (crowding_move(edit rng), copy play.fleet, play.shown)
    make_in_convoy(edit play, step)
    if step != :move(:undo) {
      if play.fleet.landings != was.landings { trails[kingdom].push((was, play.fleet)) }
    } else if not was.is_down[kingdom] and trails[kingdom].pop() is some((before, after)) {
      expect play.shown == kingdom and play.fleet.is_down == was.is_down
      expect_own_cells(play.fleet, before, kingdom)
      for other in [hamlet, village, town] {
        if other != kingdom { expect_other_cells(play.fleet, was, before, after, other) }
      }
    } else {
      expect play.fleet == was
    }

    expect play.can_undo() == not trails[play.shown].is_empty()
    if not play.is_down() { expect_same_undo_after_a_look(play, rng.below(3)) }
  }
}

// Another tab lands a kingdom, which can leave it fallen while it isn't shown. False if it was
// down.
fn hears_of_a_landing(edit play: Play, kingdom: Int) -> Bool {
  if play.fleet.is_down[kingdom] { return false }
  var other = copy play, logbook = Logbook()
  other.show(kingdom)
  other.land()
  logbook.keep_without_playing(other)
  play.catch_up(logbook)
  true
}

// Most moves place letters, so that the kingdoms run short and take each other's.
fn crowding_move(edit rng: random.Rng) -> ConvoyMove {
  (first, second) = (u8(rng.below(256)), u8(rng.below(256)))
  match rng.below(40) {
    0..=11 => :move(:put(first, second))
    12..=18 => :hint
    19..=25 => :move(:undo)
    26..=32 => :switch(first)
    33 => :move(:take_back(first))
    34 => :move(:clear)
    35 => :move(:nudge(rng.below(3) - 1, rng.below(3) - 1))
    36 => :move(:land)
    else => :move(:take_off)
  }
}

// It has the spot and the letters from before the step, but for any that the hold has run out of.
fn expect_own_cells(now: Fleet, before: Fleet, kingdom: Int) {
  (landing, wanted) = (now.landings[kingdom], before.landings[kingdom])
  expect landing.spot == wanted.spot
  for slot in slots(landing) {
    if landing.letter_at(slot) == wanted.letter_at(slot) { continue }
    expect landing.letter_at(slot) is none
    expect wanted.letter_at(slot) is some(letter) and now.spare_tile(letter) is none
  }
}

// Another kingdom gets back a letter that the step took, if it can, and is otherwise as it `was`.
fn expect_other_cells(now: Fleet, was: Fleet, before: Fleet, after: Fleet, other: Int) {
  (landing, left, lent) = (now.landings[other], was.landings[other], before.landings[other])
  expect landing.spot == left.spot
  for slot in slots(landing) {
    is_owed = not was.is_down[other]
      and left.spot == lent.spot
      and left.letter_at(slot) is none
      and after.landings[other].letter_at(slot) is none
    if is_owed and lent.letter_at(slot) is some(letter) {
      expect landing.letter_at(slot) == letter
        or (landing.letter_at(slot) is none and now.spare_tile(letter) is none)
    } else {
      expect landing.tile_at(slot) == left.tile_at(slot)
    }
  }
}

fn expect_same_undo_after_a_look(take play: Play, other: Int) {
  var back = copy play
  back.show(other)
  back.show(play.shown)
  expect back.undo() == play.undo()

  // One that has fallen in another tab takes off as it's left, with or without Undo.
  if play.fleet.has_fallen(other) { play.fleet.take_off(other) }
  expect back == play
}

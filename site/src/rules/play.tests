import ./cursor { slots }
import ./place { Seed, Stop }
import ./samples { fill, gap_letters, hamlet, town, village }

type Cells = Int where -2 <= it <= 2

// A tile and a cell are picked by their positions, so that most moves are allowed.
type Move =
  | nudge(Cells, Cells)
  | put(u8, u8)
  | take_back(u8)
  | clear
  | begin_drag
  | drag_by(Cells, Cells)
  | end_drag
  | cancel_drag
  | land
  | take_off
  | undo

fn cell(landing: Landing, number: u8) -> Slot {
  cells = slots(landing)
  cells.get(Int(number) % (cells.size + 1)) else Slot { column: 9, row: 9 }
}

fn make(edit play: Play, move: Move) {
  match move {
    :nudge(right, up) => play.fly_to(play.landing().spot.beside(right, up))
    :put(tile, at) => play.put(Int(tile) % play.landing().places.size, cell(play.landing(), at))
    :take_back(at) => play.take_back(cell(play.landing(), at))
    :clear => play.take_all_back()
    :begin_drag => if play.before_drag is none { play.begin_drag() }
    :drag_by(right, up) => play.drag_by(right, up)
    :end_drag => play.end_drag()
    :cancel_drag => play.cancel_drag()
    :land => play.land()
    :take_off => play.take_off()
    :undo => play.undo()
  }
}

test "Undo goes back through every landing that the player stopped at" (
  stop: Stop,
  moves: List<Move>,
) {
  var play = Play.open(:lone(:voyage(stop)), Logbook())
  var trail: List<Landing> = [play.landing()]
  for move in moves {
    before = copy play
    make(edit play, move)
    if before.is_down() or play.before_drag is not none { continue }

    // A move lets go of a kingdom that is being dragged, which is a step of its own.
    if move != :cancel_drag and trail.last() != before.landing() { trail.push(before.landing()) }
    if move == :undo and trail.size > 1 { _ = trail.pop() }
    if move != :undo and trail.last() != play.landing() { trail.push(play.landing()) }
    expect trail.last() == play.landing() and play.can_undo() == (trail.size > 1)
  }

  play.cancel_drag()
  play.take_off()
  for landing in reverse trail {
    expect play.landing() == landing
    play.undo()
  }

  expect play.landing() == play.fleet.puzzles[0].start() and not play.can_undo()
}

test "a kingdom that is down can't be picked up or dragged" {
  var play = Play.open(:lone(:voyage(:second)), Logbook())
  play.begin_drag()
  play.drag_by(1, -1)
  play.land()
  play.begin_drag()
  play.drag_by(-1, 0)
  play.cancel_drag()
  expect play.is_down() and play.landing().spot == Spot { offset: 3, height: 6 }
}

test "each kingdom of a convoy keeps its own letters, and can't take another's" {
  var play = Play.open(:convoy(1), Logbook())
  fill(edit play, hamlet, "CRA")
  fill(edit play, village, "R_RU")

  // The hamlet has the only C.
  play.put(4, Slot { column: 0, row: 1 })
  expect gap_letters(play.fleet)[..2] == ["CRA", "R_RU__"]
  play.fly_to(play.landing().spot.beside(1, 0))
  expect gap_letters(play.fleet)[hamlet] == "CRA" and play.landing().is_bare()
}

test "switching starts Undo afresh, and takes off a kingdom that has fallen but not one that stands" {
  var play = Play.open(:convoy(1), Logbook())
  fill(edit play, hamlet, "NGA")
  play.land()
  fill(edit play, village, "RC")
  play.land()
  play.show(village)
  expect play.fleet.is_down == [true, true, false] and play.can_undo()
  play.show(town)
  expect play.fleet.is_down == [true, false, false] and not play.can_undo()
  expect gap_letters(play.fleet)[..2] == ["NGA", "RC____"]
}

type ConvoyMove = move(Move) | hint | switch(u8)

test "in a convoy, Undo goes back through every step since the last switch, in all three kingdoms" (
  number: Seed,
  moves: List<ConvoyMove>,
) {
  var play = Play.open(:convoy(number), Logbook())

  // With the first tiles in the other kingdoms' gaps, the town's hints have to fetch some.
  var tile = 0
  for kingdom in [village, hamlet] {
    play.show(kingdom)
    for slot in slots(play.landing()) {
      play.put(tile, slot)
      tile += 1
    }
  }

  play.show(town)
  var trail: List<List<Landing>> = [play.fleet.landings]
  for step in moves {
    before = copy play
    match step {
      :move(:begin_drag) => continue
      :move(move) => make(edit play, move)
      :hint => _ = play.take_hint()
      :switch(kingdom) => play.show(Int(kingdom) % 3)
    }

    if play.shown != before.shown { trail = [play.fleet.landings] }
    if step == :move(:undo) and not before.is_down() and trail.size > 1 { _ = trail.pop() }
    if step != :move(:undo) and trail.last() != play.fleet.landings {
      trail.push(play.fleet.landings)
    }

    expect trail.last() == play.fleet.landings and play.can_undo() == (trail.size > 1)
  }
}

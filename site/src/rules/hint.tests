import ./logbook { Logbook }
import ./place { Place, Seed }
import ./play { Play }
import ./puzzle { Puzzle }
import ./samples {
  fill, first_convoy, gap_letters, hamlet, hovering, spell, town, valley_puzzle, village,
}

fn hint_for(puzzle: Puzzle, landing: Landing) -> Hint? {
  var fleet = Fleet([puzzle])
  fleet.set(0, landing)
  next_hint(fleet, 0)
}

test "from any muddle, hints end in a perfect landing, with at most one for each cell" (
  place: Place,
  is_at_answer: Bool,
  moves: List<(u8, u8)>,
) {
  puzzle = place.puzzle()
  var landing = puzzle.start()
  if is_at_answer { landing.fly_to(puzzle.answer.spot) }
  cells = slots(landing)
  for (tile, cell) in moves {
    landing.put(Int(tile) % landing.tile_slots.size, cells.get(Int(cell) % 16) else continue)
  }

  for _ in 0..=slots(puzzle.answer).size {
    match hint_for(puzzle, landing) else break {
      :fly_to(spot) => landing.fly_to(spot)
      :put(tile, slot) => expect landing.put(tile, slot)
      :held_by(_, _) => panic("there is no other kingdom")
    }
  }

  expect is_perfect(landing)
}

test "a word of the player's own is left alone until its letter is needed" {
  // STORE is a word, but ARCH needs its R.
  var landing = hovering()
  spell(edit landing, 0, "OR")
  expect hint_for(valley_puzzle(), landing) == :put(2, Slot { column: 1, row: 0 })
}

test "in a convoy, hints turn a perfect landing into the answer" {
  var play = first_convoy()
  fill(edit play, hamlet, "CRA")
  expect is_perfect(play.landing())
  while play.take_hint() is not none {}
  expect gap_letters(play.fleet)[hamlet] == "NGA"
}

test "a hint takes a letter from another flying kingdom, and Undo sends it back" {
  var play = first_convoy()
  fill(edit play, hamlet, "CRA")
  fill(edit play, village, "RZ")
  expect play.take_hint() == :put(4, Slot { column: 0, row: 1 })
  expect gap_letters(play.fleet)[..2] == ["_RA", "RC____"]
  play.undo()
  expect gap_letters(play.fleet)[..2] == ["CRA", "RZ____"]
}

test "a hint takes from a flying kingdom before it names one that is down" {
  var play = first_convoy()

  // Of the three Rs, the hamlet has one, and the town has the others.
  fill(edit play, hamlet, "CRA")
  play.land()
  fill(edit play, town, "RR")
  fill(edit play, village, "")
  _ = play.take_hint()
  expect gap_letters(play.fleet) == ["CRA", "R_____", "_R______"]
  before = copy play
  expect play.take_hint() == :held_by(hamlet, 'C') and play == before
}

test "a hint doesn't name a kingdom that needs the letter too" {
  var play = first_convoy()

  // The hamlet is down on the A of GRAPE, and the village on all three of the others.
  fill(edit play, hamlet, "NGA")
  play.land()
  fill(edit play, village, "RCAAAR")
  play.land()
  fill(edit play, town, "")
  expect play.take_hint() == :held_by(village, 'A')
}

test "from any muddle in any convoy, hints earn nine stars" (
  number: Seed,
  moves: List<(u8, u8, u8)>,
) {
  var play = Play.open(:convoy(number), Logbook())
  for (kingdom, tile, cell) in moves {
    play.show(Int(kingdom) % 3)
    if kingdom < 200 { play.fly_to(play.fleet.puzzles[play.shown].answer.spot) }
    slot = slots(play.landing()).get(Int(cell) % 8) else continue
    play.put(Int(tile) % play.fleet.hold().size, slot)
    if cell > 200 { play.land() }
  }

  expect hints_earn_every_star(play.fleet)
}

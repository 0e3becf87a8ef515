import ./samples {
  fill, first_convoy, gap_letters, hamlet, home, hovering, town, valley_puzzle, village,
}

// What this draft becomes over the valley.
fn resumed(draft: Draft) -> Landing {
  var start = Fleet([valley_puzzle()]), logbook = Logbook {}
  start.set(0, hovering())
  logbook.drafts["voyage-1"] = draft
  logbook.resume(:lone(:voyage(:first)), start).landings[0]
}

test "the voyage goes on from the first stop with no stars" {
  var logbook = Logbook {}
  expect logbook.next_stop() == :first
  logbook.award("voyage-1", 1)
  logbook.award("voyage-3", 3)
  expect logbook.next_stop() == :second
  for stop in Stop.all { logbook.award(Place.voyage(stop).code(), 2) }
  expect logbook.next_stop() == :twelfth and logbook.voyage_stars() == 25
}

test "a draft that breaks the rules keeps only the moves that they allow" {
  (inside, outside) = (Slot { column: 0, row: 0 }, Slot { column: 0, row: 5 })
  crowded = Draft { spot: home, tile_slots: [inside, inside, outside] }
  expect resumed(crowded).tile_slots == [none, inside, none, none, none, none]
  buried = Draft { spot: Spot { offset: 1, height: 0 }, tile_slots: [inside] }
  expect resumed(buried) == hovering()
}

test "any draft at all can be resumed" (draft: Draft) {
  expect resumed(draft).land == hovering().land
}

test "a landing that is kept comes back from storage just as it was left" {
  var play = Play.open(:lone(:voyage(:second)), Logbook())
  play.fly_to(Spot { offset: 3, height: 6 })
  play.put(4, Slot { column: 4, row: 1 })
  var logbook = Logbook()
  logbook.keep_without_playing(play)
  stored = json.decode<Logbook>(json.encode(logbook))
  expect Play.open(:lone(:voyage(:second)), stored).landing() == play.landing()
    and not play.landing().is_bare()
  expect Play.open(:lone(:voyage(:third)), stored).landing()
    == Place.voyage(:third).puzzle().start()
}

test "a perfect landing earns nothing until the kingdom is down" {
  var play = Play.open(:lone(:voyage(:second)), Logbook()), logbook = Logbook()
  answer = copy play.fleet.puzzles[0].answer
  play.fly_to(answer.spot)
  for tile, tile_slot in answer.tile_slots { play.put(tile, tile_slot else continue) }
  logbook.record_landing(play)
  expect logbook.best.is_empty()
  play.land()
  logbook.record_landing(play)
  expect logbook.best.keys() == ["voyage-2"] and logbook.stars_at("voyage-2") == 3
}

// Shows each kingdom in turn, fills it with its letters and lands it.
fn landed_on(letters: [Str]) -> Play {
  var play = first_convoy()
  for kingdom, text in letters {
    fill(edit play, kingdom, text)
    play.land()
  }

  play
}

test "a convoy comes back from storage with just its standing kingdoms down" {
  var logbook = Logbook()
  logbook.keep_without_playing(landed_on(["NGA", "RC"]))
  stored = json.decode<Logbook>(json.encode(logbook))
  play = Play.open(:convoy(1), stored)
  expect play.shown == village and play.fleet.is_down == [true, false, false]
  expect gap_letters(play.fleet)[..2] == ["NGA", "RC____"] and stored.drafts.is_empty()
  expect Play.open(:convoy(2), stored) == Play.open(:convoy(2), Logbook())
}

test "a tab on a convoy catches up even while its kingdom is down, and goes on showing it" {
  var play = landed_on(["NGA"]), logbook = Logbook()
  var other = copy play
  other.take_off()
  fill(edit other, town, "AL")
  logbook.keep_without_playing(other)
  play.catch_up(logbook)
  expect play.fleet == other.fleet and play.shown == hamlet and not play.can_undo()
}

test "any convoy's draft at all can be opened" (draft: FleetDraft) {
  var logbook = Logbook {}
  logbook.convoy_drafts[1] = draft
  fleet = Play.open(:convoy(1), logbook).fleet
  expect [hamlet, village, town].all(kingdom => not fleet.has_fallen(kingdom))
}

test "a convoy's best total is kept, and its places earn nothing" {
  var logbook = Logbook()
  logbook.record_landing(landed_on(["NGA", "RCRUAR"]))
  expect logbook.has_no_stars()
  for (village_letters, best) in [("RC__AR", 6), ("RCRUAR", 7), ("RC__AR", 7), ("RC", 7)] {
    logbook.record_landing(landed_on(["NGA", village_letters, "AL____OL"]))
    expect logbook.best_total(1) == best
  }

  stored = json.decode<Logbook>(json.encode(logbook))
  expect stored.best_total(1) == 7 and stored.best_total(2) == 0 and stored.best.is_empty()
}

test "the logbook remembers the convoy last played, through play elsewhere" {
  var logbook = Logbook()
  expect logbook.last_convoy is none
  for destination in [Destination.convoy(7), :convoy(0), :lone(:uncharted(:hamlet, 7))] {
    var play = Play.open(destination, logbook)
    before = copy play.fleet
    play.land()
    logbook.keep_as_played(before, play)
  }

  expect logbook.last_convoy == 0
}

test "putting an A in place of another A is kept, but doesn't count as playing" {
  var play = first_convoy(), logbook = Logbook()
  fill(edit play, hamlet, "A")
  before = copy play.fleet
  play.put(1, Slot { column: 0, row: 0 })
  logbook.keep_as_played(before, play)
  expect play.fleet != before and gap_letters(play.fleet) == gap_letters(before)
  expect Play.open(:convoy(1), logbook).fleet == play.fleet and logbook.last_convoy is none
}

fn after_a_move(take logbook: Logbook, convoy: Seed) -> Logbook {
  var play = Play.open(:convoy(convoy), logbook)
  before = copy play.fleet
  _ = play.take_hint()
  logbook.keep_as_played(before, play)
  logbook.count_hint("convoy-{convoy}")
  logbook
}

test "taking up another tab's saves adds its hints, and its convoy is the last played if it moved" {
  before = after_a_move(Logbook(), 5)
  (theirs, last, hints) =
    each((none, 1, [1, 1]), (some(5), 5, [1, 2]), (some(1), 1, [2, 1]), (some(2), 2, [1, 1]))
  var mine = after_a_move(before, 1)
  mine.take_up(before, if theirs is some(convoy) { after_a_move(before, convoy) } else { before })
  expect mine.last_convoy == last
    and ["convoy-1", "convoy-5"].map(code => mine.hints_at(code)) == hints
}

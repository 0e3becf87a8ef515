import ./samples { home, hovering }

test "the voyage goes on from the first stop with no stars" {
  var logbook = Logbook {}
  expect logbook.next_stop() == :first
  logbook.award("voyage-1", 1)
  logbook.award("voyage-3", 3)
  expect logbook.next_stop() == :second
  for stop in Stop.all { logbook.award(Place.voyage(stop).code(), 2) }
  expect logbook.next_stop() == :twelfth and logbook.voyage_stars() == 25
}

test "a draft that breaks the rules keeps only the moves that they allow" {
  (inside, outside) = (Slot { column: 0, row: 0 }, Slot { column: 0, row: 5 })
  var logbook = Logbook {}
  logbook.drafts["crowded"] = Draft { spot: home, places: [inside, inside, outside] }
  expect logbook.resume("crowded", hovering()).places == [none, inside, none, none, none, none]
  logbook.drafts["buried"] = Draft { spot: Spot { offset: 1, height: 0 }, places: [inside] }
  expect logbook.resume("buried", hovering()) == hovering()
}

test "any draft at all can be resumed" (draft: Draft) {
  var logbook = Logbook {}
  logbook.drafts["any"] = draft
  expect logbook.resume("any", hovering()).land == hovering().land
}

test "a landing that is kept comes back from storage just as it was left" {
  var play = Play.open(:voyage(:second), Logbook())
  play.fly_to(Spot { offset: 3, height: 6 })
  play.put(4, Slot { column: 4, row: 1 })
  var logbook = Logbook()
  logbook.keep_draft(play)
  stored = json.decode<Logbook>(json.encode(logbook))
  expect Play.open(:voyage(:second), stored).landing == play.landing and not play.landing.is_bare()
  expect Play.open(:voyage(:third), stored).landing == Place.voyage(:third).puzzle().start()
}

test "a perfect landing earns nothing until the kingdom is down" {
  var play = Play.open(:voyage(:second), Logbook()), logbook = Logbook()
  answer = copy play.puzzle.answer
  play.fly_to(answer.spot)
  for tile, place in answer.places { play.put(tile, place else continue) }
  logbook.record_landing(play)
  expect logbook.best.is_empty()
  play.land()
  logbook.record_landing(play)
  expect logbook.best.keys() == ["voyage-2"] and logbook.stars_at("voyage-2") == 3
}

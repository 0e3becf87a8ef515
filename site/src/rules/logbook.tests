import ./samples { home, hovering, spell }

test "the voyage goes on from the first stop with no stars" {
  var logbook = Logbook {}
  expect logbook.next_stop() == :first
  logbook.award("voyage-1", 1)
  logbook.award("voyage-3", 3)
  expect logbook.next_stop() == :second
}

test "a draft that breaks the rules keeps only the moves that they allow" {
  (inside, outside) = (Slot { column: 0, row: 0 }, Slot { column: 0, row: 5 })
  var logbook = Logbook {}
  logbook.drafts["crowded"] = Draft { spot: home, places: [inside, inside, outside] }
  expect logbook.resume("crowded", hovering()).places == [none, inside, none, none, none, none]
  logbook.drafts["buried"] = Draft { spot: Spot { offset: 1, height: 0 }, places: [inside] }
  expect logbook.resume("buried", hovering()) == hovering()
}

test "any draft at all can be resumed" (draft: Draft) {
  var logbook = Logbook {}
  logbook.drafts["any"] = draft
  expect logbook.resume("any", hovering()).land == hovering().land
}

test "a landing that is kept comes back from storage just as it was left" {
  var landing = hovering()
  landing.fly_to(Spot { offset: 2, height: 6 })
  spell(edit landing, 3, "TAN")
  var logbook = Logbook {}
  logbook.keep_draft("here", landing)
  stored = json.decode<Logbook>(json.encode(logbook))
  expect stored.resume("here", hovering()) == landing
  expect stored.resume("elsewhere", hovering()) == hovering()
}

import ./cursor { slots }
import ./samples { first_convoy, hamlet, town, village }

// The kingdom's answer, without the letters of these columns.
fn answer_without(fleet: Fleet, kingdom: Int, columns: [Int]) -> Landing {
  var landing = copy fleet.puzzles[kingdom].answer
  for slot in slots(landing) {
    if columns.has(slot.column) { landing.take_back(slot) }
  }

  landing
}

fn solved() -> Fleet {
  var fleet = first_convoy().fleet
  expect fleet.replay(fleet.puzzles.map(puzzle => Draft.of(puzzle.answer)))
  fleet
}

test "a tile in one kingdom's gaps can't be used by the others" {
  var fleet = first_convoy().fleet
  fleet.set(village, answer_without(fleet, village, []))

  // The only C is in URCHIN, and the only D is still in the hold.
  expect fleet.holder(4) == village and fleet.holder(5) is none
  expect [hamlet, village, town].map(kingdom => fleet.can_use(kingdom, 4)) == [false, true, false]
  expect [hamlet, village, town].all(kingdom => fleet.can_use(kingdom, 5))
}

test "a convoy earns its kingdoms' stars only while all three stand" {
  var fleet = solved()
  fleet.set(town, answer_without(fleet, town, [1, 3]))
  for kingdom in [hamlet, village, town] {
    expect fleet.stars() == 0
    fleet.land(kingdom)
  }

  expect fleet.stars() == 7
  fleet.take_off(hamlet)
  expect fleet.stars() == 0
  fleet.set(hamlet, answer_without(fleet, hamlet, [0]))
  fleet.land(hamlet)
  expect fleet.has_fallen(hamlet) and fleet.stars() == 0
}

test "neither a move nor a replay changes a kingdom that is down" {
  var fleet = solved()
  fleet.land(village)
  fleet.set(village, fleet.puzzles[village].start())
  expect fleet.replay(first_convoy().fleet.drafts())
  expect fleet.landings.map(landing => landing.is_bare()) == [true, false, true]
}

test "drafts are all refused if they share a tile, or if one is missing or can't be replayed" {
  var drafts = solved().drafts()
  match each(0..4) {
    // The hamlet has the village's C in place of its own N.
    0 => drafts[hamlet].tile_slots.swap(4, 10)
    1 => drafts.truncate(2)
    2 => drafts[town].edition += 1
    else => drafts[town].spot.height = 0
  }

  var fleet = first_convoy().fleet
  expect not fleet.replay(drafts) and fleet == first_convoy().fleet
}

import ./samples { home, valley }

fn gaps(spot: Spot) -> List<Int> { [0, 1, 2, 3].map(column => valley().gap(spot, column)) }

test "the height changes every gap alike" {
  expect gaps(home) == [2, 2, 0, 2]
  expect gaps(Spot { offset: 1, height: 7 }) == [4, 4, 0, 4]
  expect gaps(Spot { offset: 1, height: 3 }) == [0, 0, 0, 0]
}

test "sliding changes the pairings, and there is no leg over water" {
  expect gaps(Spot { offset: 0, height: 5 }) == [2, 3, 0, 0]
  expect gaps(Spot { offset: 2, height: 5 }) == [1, 0, 0, 3]
  expect not valley().has_leg(Spot { offset: 2, height: 5 }, 1)
}

test "the kingdom fits only over the ground, under the ceiling and clear of the spires" {
  expect valley().fits(Spot { offset: 2, height: 4 })
  for (offset, height) in [(2, 3), (-1, 5), (3, 5), (1, 8)] {
    expect not valley().fits(Spot { offset, height })
  }
}

test "a pilot stops at the edges, and rises over a spire" {
  expect valley().nearest_spot(Spot { offset: 9, height: 0 }) == Spot { offset: 2, height: 4 }
  expect valley().nearest_spot(Spot { offset: -9, height: 99 }) == Spot { offset: 0, height: 7 }
}

test "there is no spot over a spire that reaches the ceiling" {
  ground: List<Plot> = [Plot { level: 4, spire: "ING" }]
  peak = Landscape { hangers: ["S"], center: 0, ground, hold: [] }
  expect peak.nearest_spot(Spot { offset: 0, height: 7 }) is none
}

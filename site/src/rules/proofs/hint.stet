// Why the navigator always has a next step, and always gets nearer to the answer.
part of hint

spec fn wrong_cells(landing: Landing, answer: Landing) -> Int {
  answer.places.count(place => place is some(slot) and is_wrong(landing, answer, slot))
}

proof fn fewer_cells_are_wrong(before: Landing, after: Landing, answer: Landing, slot: Slot) {
  require answer.places.has(some(slot))
  require is_wrong(before, answer, slot) and not is_wrong(after, answer, slot)
  require every cell: Slot {
    is_wrong(before, answer, cell) or not is_wrong(after, answer, cell)
  }

  claim wrong_cells(after, answer) < wrong_cells(before, answer)
}

proof fn a_perfect_landing_is_full(answer: Landing, slot: Slot) {
  require is_perfect(answer) and answer.has_slot(slot)
  claim answer.places.has(some(slot))

  prove is_whole(answer, slot.column)
  prove answer.places.has(some(Slot { column: slot.column, row: slot.row }))
}

proof fn the_answers_letters_are_perfect(landing: Landing, answer: Landing) {
  require landing.land == answer.land and is_perfect(answer)
  claim if is_answer(landing, answer) { is_perfect(landing) }

  if landing.spot == answer.spot and not is_perfect(landing) {
    an_unsound_leg_has_a_wrong_cell(landing, answer)
  }
}

proof fn an_unsound_leg_has_a_wrong_cell(landing: Landing, answer: Landing) {
  require landing.land == answer.land and landing.spot == answer.spot
  require is_perfect(answer) and not is_perfect(landing)
  claim any slot: Slot {
    landing.has_slot(slot)
      and is_wrong(landing, answer, slot)
      and not is_sound(landing, slot.column)
  }

  prove any column in 0..answer.land.hangers.size {
    is_sound(answer, column) and not is_sound(landing, column)
  }

  prove every column in 0..answer.land.hangers.size {
    if is_sound(answer, column) and not is_sound(landing, column) {
      any row in 0..landing.gap(column) { is_wrong(landing, answer, Slot { column, row }) }
    }
  } by {
    if every row in 0..landing.gap(column) { not is_wrong(landing, answer, Slot { column, row }) } {
      prove reading(landing, column) == reading(answer, column)
    }
  }
}

// The kingdoms and their answers have the same tiles. If each with this letter were in a cell that
// wants it, they would fill all of those cells, and this one too.
proof fn a_missing_letter_is_misplaced(fleet: Fleet, kingdom: Int, slot: Slot, letter: Letter) {
  require 0 <= kingdom < fleet.size() and fleet.spare_tile(letter) is none
  require fleet.puzzles[kingdom].answer.letter_at(slot) == letter
  require fleet.landings[kingdom].letter_at(slot) != letter
  claim any other in 0..fleet.size() { has_misplaced(fleet, other, letter) }

  if every other in 0..fleet.size() { not has_misplaced(fleet, other, letter) } {
    tiles = range_list(0, fleet.hold().size).filter(tile => fleet.hold().get(tile) == letter)
    prove every tile in tiles { tiles.has(twin(fleet, tile)) } by {
      a_twin_has_the_same_place(fleet, tile)
    }

    prove every tile in tiles {
      every other in tiles { tile == other or twin(fleet, tile) != twin(fleet, other) }
    } by {
      twins_differ(fleet, tile, other)
    }

    pigeonhole(tiles, tile => twin(fleet, tile), tiles)
    wanted = fleet.puzzles[kingdom].answer.tile_at(slot) else -1
    prove tiles.has(wanted)
    prove every tile in tiles { twin(fleet, tile) != wanted } by {
      a_twin_has_the_same_place(fleet, tile)
    }
  }
}

proof fn a_twin_has_the_same_place(fleet: Fleet, tile: Int) {
  require fleet.holder(tile) is some(holder) and not is_misplaced(fleet, holder, tile)
  claim fleet.holder(tile) is some(holder)
    and 0 <= twin(fleet, tile) < fleet.hold().size
    and fleet.hold()[twin(fleet, tile)] == fleet.hold()[tile]
    and fleet.puzzles[holder].answer.places[twin(fleet, tile)]
      == fleet.landings[holder].places[tile]
}

proof fn twins_differ(fleet: Fleet, tile: Int, other: Int) {
  require fleet.holder(tile) is some(holder) and not is_misplaced(fleet, holder, tile)
  require fleet.holder(other) is some(holder) and not is_misplaced(fleet, holder, other)
  claim tile == other or twin(fleet, tile) != twin(fleet, other)

  a_twin_has_the_same_place(fleet, tile)
  a_twin_has_the_same_place(fleet, other)
}

// The tile that the answer has where the player has put this one.
spec fn twin(fleet: Fleet, tile: Int) -> Int {
  holder = fleet.holder(tile) else return -1
  fleet.puzzles[holder].answer.places.find(fleet.landings[holder].places[tile]) else -1
}

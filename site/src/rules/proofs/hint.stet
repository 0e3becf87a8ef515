// Where following the hints leads. The page runs none of this.
part of hint

// Unless the player has placed a letter of their own, no hint spells an unwelcome word across the
// picture, and so neither does the next. A convoy's answer has another hold than its place's `own`.
pub proof fn hints_spell_nothing_unwelcome(fleet: Fleet, kingdom: Int, own: Landing) {
  require 0 <= kingdom < fleet.size() and not fleet.is_down[kingdom]
  require differs_only_in_hold(fleet.puzzles[kingdom].answer, own) and has_clean_rows(own)
  require fleet.landings[kingdom].is_bare() or fleet.landings[kingdom].is_part_of(own)
  claim if next_hint(fleet, kingdom) is some(hint) {
    after = followed(fleet, kingdom, hint).landings[kingdom]
    after.is_part_of(own) and has_clean_rows(after)
  }

  if next_hint(fleet, kingdom) is some(hint) {
    part_of_a_clean_answer_is_clean(followed(fleet, kingdom, hint).landings[kingdom], own)
  }
}

// From any muddle, taking one hint after another comes to an end, in a perfect landing. It undoes
// no kingdom that has its answer, and such a one is never in the way, even if it's down.
pub fn hints_lead_home(take fleet: Fleet, kingdom: Int) -> Fleet {
  proved require 0 <= kingdom < fleet.size() and not fleet.is_down[kingdom]
  proved require every other, is_down in fleet.is_down { not is_down or is_home(fleet, other) }
  claim result.puzzles == fleet.puzzles and result.is_down == fleet.is_down
  claim is_home(result, kingdom) and is_perfect(result.landings[kingdom])
  claim every other, landing in fleet.landings {
    if is_home(fleet, other) { result.landings[other] == landing }
  }

  claim terminates
  claim never panics

  var now = copy fleet
  spec answer = fleet.puzzles[kingdom].answer
  while next_hint(now, kingdom) is some(hint) {
    invariant now.puzzles == fleet.puzzles and now.is_down == fleet.is_down
    invariant every other, landing in fleet.landings {
      if is_home(fleet, other) { now.landings[other] == landing }
    }

    decreases (
      Int(now.landings[kingdom].spot != answer.spot),
      wrong_cells(now.landings[kingdom], answer),
    )

    spec before = now.landings[kingdom]
    now = followed(now, kingdom, hint)
    spec after = now.landings[kingdom]
    prove hint is not :held_by(_, _)
    prove if hint is :put(_, _) {
      after.spot == before.spot and wrong_cells(after, answer) < wrong_cells(before, answer)
    } by {
      if hint is :put(tile, slot) {
        prove after.tile_slots[tile] == some(slot) and not is_wrong(after, answer, slot)
        prove every cell: Slot {
          is_wrong(before, answer, cell) or not is_wrong(after, answer, cell)
        }

        fewer_cells_are_wrong(before, after, answer, slot)
      }
    }
  }

  proof the_answers_letters_are_perfect(now.landings[kingdom], answer)
  now
}

// From any position, the kingdoms can take off, follow their hints and land for three stars each.
pub fn hints_earn_every_star(take fleet: Fleet) -> Bool {
  claim result
  claim terminates
  claim never panics

  for kingdom in 0..fleet.size() { fleet.take_off(kingdom) }
  for kingdom in 0..fleet.size() {
    // Those before it are down on their answers, and the rest are flying.
    invariant every other, is_down in fleet.is_down {
      is_down == (other < kingdom)
        and if is_down { is_home(fleet, other) and stars(fleet.landings[other]) == 3 }
    }

    fleet = hints_lead_home(fleet, kingdom)
    fleet.land(kingdom)
  }

  fleet.stars() == 3 * fleet.size()
}

// The rest is why the navigator always has a next step, and always gets nearer to the answer.

spec fn wrong_cells(landing: Landing, answer: Landing) -> Int {
  answer.tile_slots.count(tile_slot => tile_slot is some(slot) and is_wrong(landing, answer, slot))
}

proof fn fewer_cells_are_wrong(before: Landing, after: Landing, answer: Landing, slot: Slot) {
  require answer.tile_slots.has(some(slot))
  require is_wrong(before, answer, slot) and not is_wrong(after, answer, slot)
  require every cell: Slot {
    is_wrong(before, answer, cell) or not is_wrong(after, answer, cell)
  }

  claim wrong_cells(after, answer) < wrong_cells(before, answer)
}

proof fn a_perfect_landing_is_full(answer: Landing, slot: Slot) {
  require is_perfect(answer) and answer.has_slot(slot)
  claim answer.tile_slots.has(some(slot))

  prove is_whole(answer, slot.column)
  prove answer.tile_slots.has(some(Slot { column: slot.column, row: slot.row }))
}

proof fn the_answers_letters_are_perfect(landing: Landing, answer: Landing) {
  require landing.land == answer.land and is_perfect(answer)
  claim if is_answer(landing, answer) { is_perfect(landing) }

  if landing.spot == answer.spot and not is_perfect(landing) {
    an_unsound_leg_has_a_wrong_cell(landing, answer)
  }
}

proof fn an_unsound_leg_has_a_wrong_cell(landing: Landing, answer: Landing) {
  require landing.land == answer.land and landing.spot == answer.spot
  require is_perfect(answer) and not is_perfect(landing)
  claim any slot: Slot {
    landing.has_slot(slot)
      and is_wrong(landing, answer, slot)
      and not is_sound(landing, slot.column)
  }

  prove any column in 0..answer.land.hangers.size {
    is_sound(answer, column) and not is_sound(landing, column)
  }

  prove every column in 0..answer.land.hangers.size {
    if is_sound(answer, column) and not is_sound(landing, column) {
      any row in 0..landing.gap(column) { is_wrong(landing, answer, Slot { column, row }) }
    }
  } by {
    if every row in 0..landing.gap(column) { not is_wrong(landing, answer, Slot { column, row }) } {
      prove reading(landing, column) == reading(answer, column)
    }
  }
}

// The kingdoms and their answers have the same tiles. If each with this letter were in a cell that
// wants it, they would fill all of those cells, and this one too.
proof fn a_missing_letter_is_misplaced(fleet: Fleet, kingdom: Int, slot: Slot, letter: Letter) {
  require 0 <= kingdom < fleet.size() and fleet.spare_tile(letter) is none
  require fleet.puzzles[kingdom].answer.letter_at(slot) == letter
  require fleet.landings[kingdom].letter_at(slot) != letter
  claim any other in 0..fleet.size() { has_misplaced(fleet, other, letter) }

  if every other in 0..fleet.size() { not has_misplaced(fleet, other, letter) } {
    tiles = range_list(0, fleet.hold().size).filter(tile => fleet.hold().get(tile) == letter)
    prove every tile in tiles { tiles.has(twin(fleet, tile)) } by {
      a_twin_has_the_same_place(fleet, tile)
    }

    prove every tile in tiles {
      every other in tiles { tile == other or twin(fleet, tile) != twin(fleet, other) }
    } by {
      twins_differ(fleet, tile, other)
    }

    pigeonhole(tiles, tile => twin(fleet, tile), tiles)
    wanted = fleet.puzzles[kingdom].answer.tile_at(slot) else -1
    prove tiles.has(wanted)
    prove every tile in tiles { twin(fleet, tile) != wanted } by {
      a_twin_has_the_same_place(fleet, tile)
    }
  }
}

proof fn a_twin_has_the_same_place(fleet: Fleet, tile: Int) {
  require fleet.holder(tile) is some(holder) and not is_misplaced(fleet, holder, tile)
  claim fleet.holder(tile) is some(holder)
    and 0 <= twin(fleet, tile) < fleet.hold().size
    and fleet.hold()[twin(fleet, tile)] == fleet.hold()[tile]
    and fleet.puzzles[holder].answer.tile_slots[twin(fleet, tile)]
      == fleet.landings[holder].tile_slots[tile]
}

proof fn twins_differ(fleet: Fleet, tile: Int, other: Int) {
  require fleet.holder(tile) is some(holder) and not is_misplaced(fleet, holder, tile)
  require fleet.holder(other) is some(holder) and not is_misplaced(fleet, holder, other)
  claim tile == other or twin(fleet, tile) != twin(fleet, other)

  a_twin_has_the_same_place(fleet, tile)
  a_twin_has_the_same_place(fleet, other)
}

// The tile that the answer has where the player has put this one.
spec fn twin(fleet: Fleet, tile: Int) -> Int {
  holder = fleet.holder(tile) else return -1
  fleet.puzzles[holder].answer.tile_slots.find(fleet.landings[holder].tile_slots[tile]) else -1
}

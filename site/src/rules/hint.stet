// The royal navigator, who gives away a kingdom's answer one step at a time. What is proved of
// following the hints to the end is in proofs/hint.
import ./balance { is_perfect, stars }
import ./cursor { slots }
import ./fleet { Fleet }
import ./landing { Landing, Slot }
import ./landscape { Letter, Spot }
import ./legs { is_sound, is_whole, reading }
import ./pooling { differs_only_in_hold }
import ./screening { has_clean_rows, part_of_a_clean_answer_is_clean }

part proofs/hint

pub type Hint = fly_to(Spot) | put(tile: Int, slot: Slot) | held_by(kingdom: Int, letter: Letter)

// First the spot, and then a letter, starting with the legs that aren't words yet.
pub fn next_hint(fleet: Fleet, kingdom: Int) -> Hint? {
  proved require 0 <= kingdom < fleet.size()
  spec mine = fleet.landings[kingdom]
  spec wanted = fleet.puzzles[kingdom].answer
  claim (result is none) == is_home(fleet, kingdom)
  claim if result is some(:fly_to(spot)) { spot == wanted.spot and spot != mine.spot }

  // A letter goes where the answer has it. It's never taken from a cell that was right, or from a
  // cell at all if the hold has one, or from another kingdom that is down.
  claim if result is some(:put(tile, slot)) {
    mine.spot == wanted.spot
      and mine.has_slot(slot)
      and is_wrong(mine, wanted, slot)
      and 0 <= tile < mine.tile_slots.size
      and mine.land.hold[tile] == wanted.letter_at(slot)
      and if fleet.holder(tile) is some(holder) {
        is_misplaced(fleet, holder, tile)
          and fleet.spare_tile(mine.land.hold[tile]) is none
          and (holder == kingdom or not fleet.is_down[holder])
      }
  }

  // A kingdom is named only if it's down on a letter that is needed, and no other can give one.
  claim if result is some(:held_by(holder, letter)) {
    0 <= holder < fleet.size()
      and holder != kingdom
      and mine.spot == wanted.spot
      and has_misplaced(fleet, holder, letter)
      and (any slot: Slot {
        wanted.letter_at(slot) == letter and is_wrong(mine, wanted, slot)
      })
      and fleet.spare_tile(letter) is none
      and every other, is_down in fleet.is_down {
        is_down or not has_misplaced(fleet, other, letter)
      }
  }

  (landing, answer) = (fleet.landings[kingdom], fleet.puzzles[kingdom].answer)
  if fleet.size() == 1 and is_perfect(landing) { return none }
  if landing.spot != answer.spot { return :fly_to(answer.spot) }

  proof the_answers_letters_are_perfect(landing, answer)
  wrong = slots(landing).filter(slot => landing.letter_at(slot) != answer.letter_at(slot))
  slot = wrong.first_where(cell => not is_sound(landing, cell.column)) else try wrong.first()
  proof a_perfect_landing_is_full(answer, slot)
  letter = try answer.letter_at(slot)
  if fleet.spare_tile(letter) is some(tile) { return :put(tile, slot) }

  // The letter is in use, so it's taken from a cell where it doesn't belong.
  proof a_missing_letter_is_misplaced(fleet, kingdom, slot, letter)
  if misplaced_tile(fleet, kingdom, letter) is some(tile) { return :put(tile, slot) }
  var holder: Int? = none
  for other, is_down in fleet.is_down {
    invariant holder is not none
      or every earlier in 0..other { not has_misplaced(fleet, earlier, letter) }

    tile = misplaced_tile(fleet, other, letter) else continue
    if not is_down { return :put(tile, slot) }
    holder = holder else other
  }

  :held_by(try holder, letter)
}

fn misplaced_tile(fleet: Fleet, kingdom: Int, letter: Letter) -> Int? {
  proved require 0 <= kingdom < fleet.size()
  claim (result is none) == not has_misplaced(fleet, kingdom, letter)
  claim if result is some(tile) {
    is_misplaced(fleet, kingdom, tile) and fleet.landings[kingdom].land.hold[tile] == letter
  }

  (landing, answer) = (fleet.landings[kingdom], fleet.puzzles[kingdom].answer)
  cells = slots(landing).filter(cell => landing.letter_at(cell) == letter)
  source =
    try cells.first_where(cell => landing.spot != answer.spot or answer.letter_at(cell) != letter)
  landing.tile_at(source)
}

// A lone kingdom needs no hint once it's perfect. In a convoy, words of its own could use up a
// letter that another needs, so it has to have the answer's.
pub spec fn is_home(fleet: Fleet, kingdom: Int) -> Bool {
  (landing, answer) = (fleet.landings[kingdom], fleet.puzzles[kingdom].answer)
  if fleet.size() == 1 { is_perfect(landing) } else { is_answer(landing, answer) }
}

spec fn is_answer(landing: Landing, answer: Landing) -> Bool {
  landing.spot == answer.spot and every slot: Slot { not is_wrong(landing, answer, slot) }
}

spec fn is_wrong(landing: Landing, answer: Landing, slot: Slot) -> Bool {
  landing.letter_at(slot) != answer.letter_at(slot)
}

// The tile is in this kingdom, which is at the wrong spot or needs another letter in that cell.
spec fn is_misplaced(fleet: Fleet, kingdom: Int, tile: Int) -> Bool {
  (landing, answer) = (fleet.landings[kingdom], fleet.puzzles[kingdom].answer)
  landing.tile_slots.get(tile) is some(some(slot))
    and (landing.spot != answer.spot or is_wrong(landing, answer, slot))
}

spec fn has_misplaced(fleet: Fleet, kingdom: Int, letter: Letter) -> Bool {
  any tile, held in fleet.landings[kingdom].land.hold {
    held == letter and is_misplaced(fleet, kingdom, tile)
  }
}

// A letter from another kingdom comes by way of the hold, so any that it displaces goes there.
pub fn followed(take fleet: Fleet, kingdom: Int, hint: Hint) -> Fleet {
  proved require 0 <= kingdom < fleet.size()
  claim result.can_follow(fleet) and result.is_down == fleet.is_down

  var landing = copy fleet.landings[kingdom]
  match hint {
    :fly_to(spot) => landing.fly_to(spot)
    :put(tile, slot) => {
      if not fleet.can_use(kingdom, tile) { fleet.recall(tile) }
      if fleet.can_use(kingdom, tile) { landing.put(tile, slot) }
    }
    :held_by(_, _) => {}
  }

  fleet.set(kingdom, landing)
  fleet
}

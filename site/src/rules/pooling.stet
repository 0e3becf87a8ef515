// Puts the holds of several puzzles together, so that they can be played from one.
import ./balance { is_perfect }
import ./landing { Landing, Slot, are_allowed }
import ./landscape { Landscape, Letter }
import ./legs { is_sound, reading }
import ./puzzle { Puzzle }

part proofs/pooling

// A letter of the pooled hold, the puzzle that brought it, and its position in that one's own hold.
data PooledLetter { letter: Letter, owner: Int, position: Int }

pub fn pool(puzzles: [Puzzle]) -> List<Puzzle> {
  claim result.size == puzzles.size and can_all_be_solved(result)
  claim every index, pooled in result { differs_only_in_hold(pooled.answer, puzzles[index].answer) }
  claim every pooled in result {
    is_sorted_from(pooled.answer.land.hold, puzzles.flat_map(puzzle => puzzle.answer.land.hold))
  }

  claim never panics
  claim terminates

  gathered = gather(puzzles).sorted_by(entry => entry.letter)
  prove is_sorted_from(
    gathered.map(entry => entry.letter),
    puzzles.flat_map(puzzle => puzzle.answer.land.hold),
  ) by {
    permutation_map(gathered, gather(puzzles), entry => entry.letter)
  }

  var pooled = List<Puzzle>()
  for owner, _ in puzzles {
    invariant pooled.size == owner and every index, puzzle in pooled {
      differs_only_in_hold(puzzle.answer, puzzles[index].answer)
        and uses_own_tiles(puzzle.answer, index, gathered)
    }

    pooled.push(with_hold(puzzles, owner, gathered))
  }

  pooled
}

fn gather(puzzles: [Puzzle]) -> List<PooledLetter> {
  claim are_letters_of(puzzles, result)
  claim result.map(entry => entry.letter) == puzzles.flat_map(puzzle => puzzle.answer.land.hold)

  var gathered = List<PooledLetter>()
  for owner, puzzle in puzzles {
    invariant are_letters_of(puzzles[..owner], gathered)

    hold = puzzle.answer.land.hold
    gathered.append(List.filled_by(hold.size, position => PooledLetter {
      letter: hold[position],
      owner,
      position,
    }))
  }

  gathered
}

// The answer uses just the tiles that its own puzzle brought.
fn with_hold(puzzles: [Puzzle], owner: Int, gathered: [PooledLetter]) -> Puzzle {
  proved require 0 <= owner < puzzles.size and are_letters_of(puzzles, gathered)
  claim differs_only_in_hold(result.answer, puzzles[owner].answer)
  claim uses_own_tiles(result.answer, owner, gathered)
  claim never panics

  own = puzzles[owner].answer
  land = Landscape { ..own.land, hold: gathered.map(entry => entry.letter) }
  tile_slots =
    gathered.map(entry => if entry.owner == owner { own.tile_slots[entry.position] } else { none })
  prove are_allowed(land, own.spot, tile_slots)
  answer = Landing.replay(land, own.spot, tile_slots) else panic("the ground is the same")
  proof the_hold_changes_no_word(answer, own)
  Puzzle.of(answer) else panic("the words are the same")
}

// No letter is lost or added, and their order gives nothing away.
pub spec fn is_sorted_from(hold: [Letter], letters: [Letter]) -> Bool {
  is_permutation(hold, letters) and every tile in 1..hold.size { hold[tile - 1] <= hold[tile] }
}

// They have the same hold, and no tile of it is in two of the answers.
pub spec fn can_all_be_solved(puzzles: [Puzzle]) -> Bool {
  every index, puzzle in puzzles {
    every other_index, other in puzzles {
      index == other_index or puzzle.answer.shares_hold_with(other.answer)
    }
  }
}

// The same kingdom is at the same spot over the same ground, and each cell has the same letter.
pub spec fn differs_only_in_hold(pooled: Landing, own: Landing) -> Bool {
  pooled.land == Landscape { ..own.land, hold: pooled.land.hold }
    and pooled.spot == own.spot
    and every slot: Slot { pooled.letter_at(slot) == own.letter_at(slot) }
}

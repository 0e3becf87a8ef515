// Puts the holds of several puzzles together, so that they can be played from one.
import ./balance { is_perfect }
import ./landing { Landing, Slot, are_allowed }
import ./landscape { Landscape, Letter }
import ./legs { is_sound, reading }
import ./puzzle { Puzzle }

part proofs/pooling

// A letter of the pooled hold, the puzzle that brought it, and its position in that one's own hold.
data Tile { letter: Letter, owner: Int, position: Int }

pub fn pool(puzzles: [Puzzle]) -> List<Puzzle> {
  claim result.size == puzzles.size and can_all_be_solved(result)
  claim every index, pooled in result { differs_only_in_hold(pooled.answer, puzzles[index].answer) }
  claim every pooled in result {
    is_sorted_from(pooled.answer.land.hold, puzzles.flat_map(puzzle => puzzle.answer.land.hold))
  }

  claim never panics
  claim terminates

  tiles = gather(puzzles).sorted_by(tile => tile.letter)
  prove is_sorted_from(
    tiles.map(tile => tile.letter),
    puzzles.flat_map(puzzle => puzzle.answer.land.hold),
  ) by {
    permutation_map(tiles, gather(puzzles), tile => tile.letter)
  }

  var pooled = List<Puzzle>()
  for owner, _ in puzzles {
    invariant pooled.size == owner and every index, puzzle in pooled {
      differs_only_in_hold(puzzle.answer, puzzles[index].answer)
        and uses_own_tiles(puzzle.answer, index, tiles)
    }

    pooled.push(with_hold(puzzles, owner, tiles))
  }

  pooled
}

fn gather(puzzles: [Puzzle]) -> List<Tile> {
  claim are_tiles_of(puzzles, result)
  claim result.map(tile => tile.letter) == puzzles.flat_map(puzzle => puzzle.answer.land.hold)

  var tiles = List<Tile>()
  for owner, puzzle in puzzles {
    invariant are_tiles_of(puzzles[..owner], tiles)

    hold = puzzle.answer.land.hold
    tiles.append(List.filled_by(hold.size, position => Tile {
      letter: hold[position],
      owner,
      position,
    }))
  }

  tiles
}

// The answer uses just the tiles that its own puzzle brought.
fn with_hold(puzzles: [Puzzle], owner: Int, tiles: [Tile]) -> Puzzle {
  proved require 0 <= owner < puzzles.size and are_tiles_of(puzzles, tiles)
  claim differs_only_in_hold(result.answer, puzzles[owner].answer)
  claim uses_own_tiles(result.answer, owner, tiles)
  claim never panics

  own = puzzles[owner].answer
  land = Landscape { ..own.land, hold: tiles.map(tile => tile.letter) }
  places = tiles.map(tile => if tile.owner == owner { own.places[tile.position] } else { none })
  prove are_allowed(land, own.spot, places)
  answer = Landing.replay(land, own.spot, places) else panic("the ground is the same")
  proof the_hold_changes_no_word(answer, own)
  Puzzle.of(answer) else panic("the words are the same")
}

// No letter is lost or added, and their order gives nothing away.
pub spec fn is_sorted_from(hold: [Letter], letters: [Letter]) -> Bool {
  is_permutation(hold, letters) and every tile in 1..hold.size { hold[tile - 1] <= hold[tile] }
}

// They have the same hold, and no tile of it is in two of the answers.
pub spec fn can_all_be_solved(puzzles: [Puzzle]) -> Bool {
  every index, puzzle in puzzles {
    every other_index, other in puzzles {
      index == other_index or puzzle.answer.shares_hold_with(other.answer)
    }
  }
}

// The same kingdom is at the same spot over the same ground, and each cell has the same letter.
pub spec fn differs_only_in_hold(pooled: Landing, own: Landing) -> Bool {
  pooled.land == Landscape { ..own.land, hold: pooled.land.hold }
    and pooled.spot == own.spot
    and every slot: Slot { pooled.letter_at(slot) == own.letter_at(slot) }
}

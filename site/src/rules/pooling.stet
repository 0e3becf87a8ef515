// Puts the holds of several puzzles together, so that they can be played from one.
import ./balance { is_perfect }
import ./landing { Landing, Slot }
import ./landscape { Landscape, Letter }
import ./puzzle { Puzzle }

// A letter of the pooled hold, the puzzle that brought it, and its position in that one's own hold.
data Tile { letter: Letter, owner: Int, position: Int }

pub fn pool(puzzles: [Puzzle]) -> List<Puzzle> {
  claim result.size == puzzles.size and can_all_be_solved(result)
  claim every index, pooled in result { differs_only_in_hold(pooled.answer, puzzles[index].answer) }

  // No letter is lost or added, and their order gives nothing away.
  claim every pooled in result {
    hold = pooled.answer.land.hold
    is_permutation(hold, puzzles.flat_map(puzzle => puzzle.answer.land.hold))
      and every tile in 1..hold.size { hold[tile - 1] <= hold[tile] }
  }

  claim never panics
  claim terminates

  tiles = gather(puzzles).sorted_by(tile => tile.letter)
  var pooled = List<Puzzle>()
  for owner, puzzle in puzzles { pooled.push(with_hold(puzzle, owner, tiles)) }
  pooled
}

fn gather(puzzles: [Puzzle]) -> List<Tile> {
  var tiles = List<Tile>()
  for owner, puzzle in puzzles {
    hold = puzzle.answer.land.hold
    tiles.append(List.filled_by(hold.size, position => Tile {
      letter: hold[position],
      owner,
      position,
    }))
  }

  tiles
}

// The answer uses just the tiles that its own puzzle brought.
fn with_hold(puzzle: Puzzle, owner: Int, tiles: [Tile]) -> Puzzle {
  own = puzzle.answer
  land = Landscape { ..own.land, hold: tiles.map(tile => tile.letter) }
  places = tiles.map(tile => if tile.owner == owner { own.places[tile.position] } else { none })
  answer = Landing.replay(land, own.spot, places) else panic("the ground is the same")
  Puzzle.of(answer) else panic("the words are the same")
}

// They have the same hold, and no tile of it is in two of the answers.
pub spec fn can_all_be_solved(puzzles: [Puzzle]) -> Bool {
  every index, puzzle in puzzles {
    every other_index, other in puzzles {
      index == other_index or puzzle.answer.shares_hold_with(other.answer)
    }
  }
}

// The same kingdom is at the same spot over the same ground, and each cell has the same letter.
pub spec fn differs_only_in_hold(pooled: Landing, own: Landing) -> Bool {
  pooled.land == Landscape { ..own.land, hold: pooled.land.hold }
    and pooled.spot == own.spot
    and every slot: Slot { pooled.letter_at(slot) == own.letter_at(slot) }
}

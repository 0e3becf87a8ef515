// Why each answer is still perfect with the pooled hold.
part of pooling

// Each letter of each puzzle's hold has exactly one tile, and there are no others.
spec fn are_tiles_of(puzzles: [Puzzle], tiles: [Tile]) -> Bool {
  (every tile in tiles {
    puzzles.get(tile.owner) is some(puzzle)
      and puzzle.answer.land.hold.get(tile.position) == tile.letter
  })
    and (every owner, puzzle in puzzles {
      every position, letter in puzzle.answer.land.hold {
        tiles.has(Tile { letter, owner, position })
      }
    })
    and every later in 0..tiles.size {
      every earlier in 0..later { tiles[earlier] != tiles[later] }
    }
}

spec fn uses_own_tiles(answer: Landing, owner: Int, tiles: [Tile]) -> Bool {
  answer.land.hold == tiles.map(tile => tile.letter)
    and every index, tile in tiles { tile.owner == owner or answer.places[index] is none }
}

proof fn the_hold_changes_no_word(pooled: Landing, own: Landing) {
  require differs_only_in_hold(pooled, own) and is_perfect(own)
  claim is_perfect(pooled)

  prove every column in 0..own.land.hangers.size {
    if is_sound(own, column) { is_sound(pooled, column) }
  } by {
    if is_sound(own, column) { prove reading(pooled, column) == reading(own, column) }
  }
}

// Why each answer is still perfect with the pooled hold.
part of pooling

// Each letter of each puzzle's hold is there exactly once, and there are no others.
spec fn are_letters_of(puzzles: [Puzzle], gathered: [PooledLetter]) -> Bool {
  (every entry in gathered {
    puzzles.get(entry.owner) is some(puzzle)
      and puzzle.answer.land.hold.get(entry.position) == entry.letter
  })
    and (every owner, puzzle in puzzles {
      every position, letter in puzzle.answer.land.hold {
        gathered.has(PooledLetter { letter, owner, position })
      }
    })
    and every later in 0..gathered.size {
      every earlier in 0..later { gathered[earlier] != gathered[later] }
    }
}

spec fn uses_own_tiles(answer: Landing, owner: Int, gathered: [PooledLetter]) -> Bool {
  answer.land.hold == gathered.map(entry => entry.letter)
    and every index, entry in gathered { entry.owner == owner or answer.tile_slots[index] is none }
}

proof fn the_hold_changes_no_word(pooled: Landing, own: Landing) {
  require differs_only_in_hold(pooled, own) and is_perfect(own)
  claim is_perfect(pooled)

  prove every column in 0..own.land.hangers.size {
    if is_sound(own, column) { is_sound(pooled, column) }
  } by {
    if is_sound(own, column) { prove reading(pooled, column) == reading(own, column) }
  }
}

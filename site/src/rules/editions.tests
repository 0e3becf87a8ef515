import ./screening { shows_unwelcome_word, spells_unwelcome_row }

// Its columns, legs, plots and ballast.
pub fn size_of(puzzle: Puzzle) -> (Int, Int, Int, Int) {
  land = puzzle.answer.land
  legs = land.hangers.count(hanger => not hanger.is_empty())
  (
    land.hangers.size,
    legs,
    land.ground.size,
    puzzle.answer.tile_slots.count(tile_slot => tile_slot is none),
  )
}

test "a search that runs out of editions still ends in a clean landscape of the right size" {
  for theme in Theme.all {
    for scale in Scale.all {
      puzzle = clean_puzzle(theme, scale, 26, editions: 0)
      expect not shows_unwelcome_word(puzzle.answer.land)
      expect not spells_unwelcome_row(puzzle.answer)
      expect size_of(puzzle) == (scale.columns, scale.legs, scale.plots, scale.ballast)
    }
  }
}

// Picks which edition of its seed a place gets: the first that shows no unwelcome word, either by
// itself or across its answer.
import ./landscape { Spot, ceiling }
import ./legs { reading }
import ./puzzle { Puzzle }
import ./screening { has_clean_rows, is_clean_without_tiles }
import ./survey { Scale, survey }
import ./themes { Theme }

// About one landscape in 30 is turned down, so no place is likely to need this many.
const most_editions = 20

pub fn clean_puzzle(
  theme: Theme,
  scale: Scale,
  seed: Int,
  editions: Size = most_editions,
) -> Puzzle {
  claim suits(result, theme)

  // A place is given another landscape only if it needs one.
  spec first = survey(theme, scale, seed)
  claim if editions > 0
      and is_clean_without_tiles(first.answer.land)
      and has_clean_rows(first.answer) {
    result == first
  }

  claim never panics
  claim terminates

  for edition in 0..editions {
    puzzle = survey(theme, scale, seed, edition: edition)
    if passes_screening(puzzle) { return puzzle }
  }

  reserves.puzzle(theme, scale)
}

fn passes_screening(puzzle: Puzzle) -> Bool {
  is_clean_without_tiles(puzzle.answer.land) and has_clean_rows(puzzle.answer)
}

// It shows no unwelcome word, its answer fits the clue, and the kingdom can cross it.
spec fn suits(puzzle: Puzzle, theme: Theme) -> Bool {
  land = puzzle.answer.land
  passes_screening(puzzle)
    and (every column, hanger in land.hangers {
      hanger.is_empty() or theme.words().has(reading(puzzle.answer, column))
    })
    and every offset in 0..=land.last_offset() { land.fits(Spot { offset, height: ceiling }) }
}

// A puzzle for each theme at each scale, so that the search has an answer however unlucky it is.
type Reserves { puzzles: List<Puzzle> }
  claim @puzzles.size == Theme.all.size * Scale.all.size
  claim every index, puzzle in @puzzles { suits(puzzle, Theme.all[index / Scale.all.size]) }

// These are found as the page is built.
const reserves = Reserves.find()

fn Reserves.find() -> Reserves {
  var puzzles = List<Puzzle>()
  for index in 0..Theme.all.size * Scale.all.size {
    puzzles.push(find_reserve(Theme.all[index / Scale.all.size], Scale.all[index % Scale.all.size]))
  }

  Reserves { puzzles }
}

fn find_reserve(theme: Theme, scale: Scale) -> Puzzle {
  claim suits(result, theme)

  for seed in 0..100 {
    puzzle = survey(theme, scale, seed, edition: most_editions)
    if passes_screening(puzzle) { return puzzle }
  }

  panic("a theme needs landscapes that show no unwelcome word")
}

fn Reserves.puzzle(self, theme: Theme, scale: Scale) -> Puzzle {
  claim suits(result, theme)

  index = Int(theme) * Scale.all.size + Int(scale)

  // Naming the theme saves the prover a long search.
  prove Theme.all[index / Scale.all.size] == theme
  @puzzles[index]
}

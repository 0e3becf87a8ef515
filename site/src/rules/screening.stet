// Two searches of the picture for unwelcome words. A landscape has to pass both (rules/editions).
//
// `is_clean_without_tiles` reads the hanging letters and spires, down and across, wherever the
// kingdom fits. That is thousands of runs of letters, so it reads each once and looks it up.
//
// `has_clean_rows` reads one landing with its tiles, and only across. It has time to try the words
// one by one, a letter at a time, and that is what proves that taking tiles out spells nothing new.
import ./landing { Landing, Slot }
import ./landscape { Landscape, Spot, ceiling }
import ./unwelcome { is_unwelcome, unwelcome_words }

// One square of the picture, which may be sky, earth, a letter or a cell of a gap. Rows count up
// from the lowest ground.
data Square { plot: Int, row: Int }

type Direction = down | across

fn Square.after(self, steps: Int, direction: Direction) -> Square {
  match direction {
    :down => Square { ..self, row: @row - steps }
    :across => Square { ..self, plot: @plot + steps }
  }
}

// Walks the picture for both searches. It skips the empty sky, and each claims that this misses
// nothing.
fn has_no_word(
  land: Landscape,
  spot: Spot,
  starts_word: pure fn(Landscape, Spot, Square) -> Bool,
) -> Bool {
  proved require land.fits(spot)
  claim result == every square: Square {
    not (is_below_sky(land, spot, square) and starts_word(land, spot, square))
  }

  for plot, ground in land.ground {
    for row in 0..max(spot.height, ground.level + ground.spire.size) {
      invariant every seen: Square {
        if seen.plot == plot and 0 <= seen.row < row { not starts_word(land, spot, seen) }
      }

      if starts_word(land, spot, Square { plot, row }) { return false }
    }
  }

  true
}

// The square is over a plot, and no higher than the kingdom's underside or that plot's spire.
spec fn is_below_sky(land: Landscape, spot: Spot, square: Square) -> Bool {
  land.ground.get(square.plot) is some(ground)
    and 0 <= square.row < max(spot.height, ground.level + ground.spire.size)
}

// Whether the landscape shows no unwelcome word, wherever the kingdom is flown.
pub fn is_clean_without_tiles(land: Landscape) -> Bool {
  // The search leaves out no spot and no square, and passes whatever has no such word.
  claim result == every spot: Spot {
    every square: Square {
      not (land.fits(spot) and starts_unwelcome_word(land, spot, square))
    }
  }

  claim never panics
  claim terminates

  for offset in 0..=land.last_offset() {
    invariant every seen: Spot {
      if seen.offset < offset and land.fits(seen) { is_clean_at(land, seen) }
    }

    for height in 0..=ceiling {
      invariant every seen: Spot {
        if seen.offset == offset and seen.height < height and land.fits(seen) {
          is_clean_at(land, seen)
        }
      }

      spot = Spot { offset, height }
      if land.fits(spot) and not is_clean_at(land, spot) { return false }
    }
  }

  true
}

fn is_clean_at(land: Landscape, spot: Spot) -> Bool {
  proved require land.fits(spot)
  claim result == every square: Square { not starts_unwelcome_word(land, spot, square) }

  has_no_word(land, spot, starts_unwelcome_word)
}

fn starts_unwelcome_word(land: Landscape, spot: Spot, square: Square) -> Bool {
  proved require land.fits(spot)
  claim if result { letter_without_tiles(land, spot, square) is not none }

  begins_badly(run_from(land, spot, square, :down))
    or begins_badly(run_from(land, spot, square, :across))
}

fn begins_badly(run: [u8]) -> Bool {
  any size in 1..=run.size { is_unwelcome(run[..size]) }
}

// The unbroken run of letters that starts in this square.
fn run_from(land: Landscape, spot: Spot, from: Square, direction: Direction) -> List<u8> {
  proved require land.fits(spot)
  claim every step, letter in result {
    letter_without_tiles(land, spot, from.after(step, direction)) == letter
  }

  claim letter_without_tiles(land, spot, from.after(result.size, direction)) is none
  claim never panics
  claim terminates

  var run = List<u8>()
  while letter_without_tiles(land, spot, from.after(run.size, direction)) is some(letter) {
    decreases land.ground.size - from.plot + from.row - run.size

    run.push(letter)
  }

  run
}

// The letter of a spire or a hanger that is in this square.
fn letter_without_tiles(land: Landscape, spot: Spot, square: Square) -> u8? {
  proved require land.fits(spot)

  plot = try land.ground.get(square.plot)
  tip = plot.level + plot.spire.size
  if square.row < plot.level { return none }
  if square.row < tip { return plot.spire[tip - 1 - square.row] }
  hanger = try land.hangers.get(square.plot - spot.offset)
  hanger.bytes.get(spot.height - 1 - square.row)
}

// Whether no row of the picture contains an unwelcome word, with this landing's tiles in the gaps.
// Its columns aren't read, since a leg such as GRAPE is a word in its own right.
pub fn has_clean_rows(landing: Landing) -> Bool {
  claim result == every square: Square { not starts_unwelcome_row(landing, square) }
  claim never panics
  claim terminates

  has_no_word(landing.land, landing.spot, (_, _, square) => starts_unwelcome_row(landing, square))
}

fn starts_unwelcome_row(landing: Landing, square: Square) -> Bool {
  claim result == any word in unwelcome_words { is_written_across(landing, square, word) }
  claim if result { letter_with_tiles(landing, square) is not none }
  claim never panics

  first = letter_with_tiles(landing, square) else return false
  unwelcome_words.any(word => word[0] == first and is_written_across(landing, square, word))
}

fn is_written_across(landing: Landing, from: Square, word: [u8]) -> Bool {
  every step, letter in word {
    letter_with_tiles(landing, from.after(step, :across)) == letter
  }
}

// The letter of a spire, a hanger or a tile that is in this square.
fn letter_with_tiles(landing: Landing, square: Square) -> u8? {
  claim if result is not none { is_below_sky(landing.land, landing.spot, square) }
  claim never panics

  (land, spot) = (landing.land, landing.spot)
  if letter_without_tiles(land, spot, square) is some(letter) { return letter }
  if square.plot < spot.offset or not (0 <= square.row < spot.height) { return none }
  column = square.plot - spot.offset
  hanger = try land.hangers.get(column)
  try landing.letter_at(Slot { column, row: spot.height - 1 - square.row - hanger.size })
}

// Leaving out some of an answer's letters spells nothing new, whichever hold the rest came from.
pub proof fn part_of_a_clean_answer_is_clean(part: Landing, answer: Landing) {
  require part.is_part_of(answer)
  claim if has_clean_rows(answer) { has_clean_rows(part) }

  prove every square: Square {
    letter_with_tiles(part, square) is none
      or letter_with_tiles(part, square) == letter_with_tiles(answer, square)
  }
}

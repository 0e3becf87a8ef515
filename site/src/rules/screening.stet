// Reads what a landscape spells by itself, and what its answer spells across the picture.
import ./landing { Landing, Slot }
import ./landscape { Landscape, Spot, ceiling }
import ./unwelcome { is_unwelcome, unwelcome_words }

// One cell of the picture. Rows count up from the lowest ground.
data Cell { plot: Int, row: Int }

type Direction = down | across

fn Cell.after(self, steps: Int, direction: Direction) -> Cell {
  match direction {
    :down => Cell { ..self, row: @row - steps }
    :across => Cell { ..self, plot: @plot + steps }
  }
}

// Whether the landscape shows no unwelcome word, wherever the kingdom is flown.
pub fn is_clean(land: Landscape) -> Bool {
  // The search leaves out no spot and no cell, and passes whatever has no such word.
  claim result == every spot: Spot {
    every cell: Cell {
      not (land.fits(spot) and starts_unwelcome_word(land, spot, cell))
    }
  }

  claim never panics
  claim terminates

  for offset in 0..=land.last_offset() {
    invariant every seen: Spot {
      if seen.offset < offset and land.fits(seen) { is_clean_at(land, seen) }
    }

    for height in 0..=ceiling {
      invariant every seen: Spot {
        if seen.offset == offset and seen.height < height and land.fits(seen) {
          is_clean_at(land, seen)
        }
      }

      spot = Spot { offset, height }
      if land.fits(spot) and not is_clean_at(land, spot) { return false }
    }
  }

  true
}

fn is_clean_at(land: Landscape, spot: Spot) -> Bool {
  proved require land.fits(spot)
  claim result == every cell: Cell { not starts_unwelcome_word(land, spot, cell) }

  for plot, ground in land.ground {
    invariant every seen: Cell {
      if seen.plot < plot { not starts_unwelcome_word(land, spot, seen) }
    }

    for row in 0..max(spot.height, ground.level + ground.spire.size) {
      invariant every seen: Cell {
        if seen.plot == plot and seen.row < row { not starts_unwelcome_word(land, spot, seen) }
      }

      if starts_unwelcome_word(land, spot, Cell { plot, row }) { return false }
    }
  }

  true
}

fn starts_unwelcome_word(land: Landscape, spot: Spot, cell: Cell) -> Bool {
  proved require land.fits(spot)
  claim if result { letter_at(land, spot, cell) is not none }

  begins_badly(run_from(land, spot, cell, :down))
    or begins_badly(run_from(land, spot, cell, :across))
}

fn begins_badly(run: [u8]) -> Bool {
  any size in 1..=run.size { is_unwelcome(run[..size]) }
}

// The unbroken run of letters that starts in this cell.
fn run_from(land: Landscape, spot: Spot, from: Cell, direction: Direction) -> List<u8> {
  proved require land.fits(spot)
  claim every step, letter in result {
    letter_at(land, spot, from.after(step, direction)) == letter
  }

  claim letter_at(land, spot, from.after(result.size, direction)) is none
  claim never panics
  claim terminates

  var run = List<u8>()
  while letter_at(land, spot, from.after(run.size, direction)) is some(letter) {
    decreases land.ground.size - from.plot + from.row - run.size

    run.push(letter)
  }

  run
}

// The letter of a spire or a hanger that is in this cell.
fn letter_at(land: Landscape, spot: Spot, cell: Cell) -> u8? {
  proved require land.fits(spot)

  plot = try land.ground.get(cell.plot)
  tip = plot.level + plot.spire.size
  if cell.row < plot.level { return none }
  if cell.row < tip { return plot.spire[tip - 1 - cell.row] }
  hanger = try land.hangers.get(cell.plot - spot.offset)
  hanger.bytes.get(spot.height - 1 - cell.row)
}

// Whether no row of the picture contains an unwelcome word, with this landing's tiles in the gaps.
// Its columns aren't read, since a leg such as GRAPE is a word in its own right.
pub fn has_clean_rows(landing: Landing) -> Bool {
  claim result == every cell: Cell { not starts_unwelcome_row(landing, cell) }
  claim never panics
  claim terminates

  for plot, ground in landing.land.ground {
    invariant every seen: Cell {
      if seen.plot < plot { not starts_unwelcome_row(landing, seen) }
    }

    for row in 0..max(landing.spot.height, ground.level + ground.spire.size) {
      invariant every seen: Cell {
        if seen.plot == plot and seen.row < row { not starts_unwelcome_row(landing, seen) }
      }

      if starts_unwelcome_row(landing, Cell { plot, row }) { return false }
    }
  }

  true
}

fn starts_unwelcome_row(landing: Landing, cell: Cell) -> Bool {
  claim result == any word in unwelcome_words { is_written_across(landing, cell, word) }
  claim if result { shown_at(landing, cell) is not none }
  claim never panics

  first = shown_at(landing, cell) else return false
  unwelcome_words.any(word => word[0] == first and is_written_across(landing, cell, word))
}

fn is_written_across(landing: Landing, from: Cell, word: [u8]) -> Bool {
  every step, letter in word { shown_at(landing, from.after(step, :across)) == letter }
}

// The letter of a spire, a hanger or a tile that is in this cell.
fn shown_at(landing: Landing, cell: Cell) -> u8? {
  claim if result is not none {
    landing.land.ground.get(cell.plot) is some(ground)
      and 0 <= cell.row < max(landing.spot.height, ground.level + ground.spire.size)
  }

  claim never panics

  (land, spot) = (landing.land, landing.spot)
  if letter_at(land, spot, cell) is some(letter) { return letter }
  if cell.plot < spot.offset or not (0 <= cell.row < spot.height) { return none }
  column = cell.plot - spot.offset
  hanger = try land.hangers.get(column)
  try landing.letter_at(Slot { column, row: spot.height - 1 - cell.row - hanger.size })
}

// Leaving out some of an answer's letters spells nothing new, whichever hold the rest came from.
pub proof fn part_of_a_clean_answer_is_clean(part: Landing, answer: Landing) {
  require part.is_part_of(answer)
  claim if has_clean_rows(answer) { has_clean_rows(part) }

  prove every cell: Cell {
    shown_at(part, cell) is none or shown_at(part, cell) == shown_at(answer, cell)
  }
}

// Reads what a landscape spells by itself, before the player has placed a letter.
import ./landscape { Landscape, Spot, ceiling }
import ./unwelcome { unwelcome_words }

// One cell of the picture. Rows count up from the lowest ground.
data Cell { plot: Int, row: Int }

// Whether the landscape shows no unwelcome word, wherever the kingdom is flown.
pub fn is_clean(land: Landscape) -> Bool {
  // The search leaves out no spot and no cell, and passes whatever has no such word.
  claim result == every spot: Spot {
    every cell: Cell {
      not (land.fits(spot) and starts_unwelcome_word(land, spot, cell))
    }
  }

  claim never panics
  claim terminates

  for offset in 0..=land.last_offset() {
    invariant every seen: Spot {
      if seen.offset < offset and land.fits(seen) { is_clean_at(land, seen) }
    }

    for height in 0..=ceiling {
      invariant every seen: Spot {
        if seen.offset == offset and seen.height < height and land.fits(seen) {
          is_clean_at(land, seen)
        }
      }

      spot = Spot { offset, height }
      if land.fits(spot) and not is_clean_at(land, spot) { return false }
    }
  }

  true
}

fn is_clean_at(land: Landscape, spot: Spot) -> Bool {
  proved require land.fits(spot)
  claim result == every cell: Cell { not starts_unwelcome_word(land, spot, cell) }

  for plot, ground in land.ground {
    for row in 0..max(spot.height, ground.level + ground.spire.size) {
      if starts_unwelcome_word(land, spot, Cell { plot, row }) { return false }
    }
  }

  true
}

fn starts_unwelcome_word(land: Landscape, spot: Spot, cell: Cell) -> Bool {
  first = letter_at(land, spot, cell) else return false
  unwelcome_words.any(word => word.bytes.first() == first and spells(land, spot, cell, word))
}

// Whether the word runs from this cell, either downward or to the right.
fn spells(land: Landscape, spot: Spot, from: Cell, word: Str) -> Bool {
  (every step, letter in word.bytes {
    letter_at(land, spot, Cell { ..from, row: from.row - step }) == letter
  })
    or every step, letter in word.bytes {
      letter_at(land, spot, Cell { ..from, plot: from.plot + step }) == letter
    }
}

// The letter of a spire or a hanger that is in this cell.
fn letter_at(land: Landscape, spot: Spot, cell: Cell) -> u8? {
  plot = try land.ground.get(cell.plot)
  tip = plot.level + plot.spire.size
  if cell.row < tip { return plot.spire.bytes.get(tip - 1 - cell.row) }
  hanger = try land.hangers.get(cell.plot - spot.offset)
  hanger.bytes.get(spot.height - 1 - cell.row)
}

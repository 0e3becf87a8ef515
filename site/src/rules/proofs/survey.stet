// What each stage of the survey hands on to the next.
part of survey

spec fn is_low(plot: Plot) -> Bool { plot.level + plot.spire.size <= highest_tip }

// No two legs share a column.
spec fn are_apart(legs: [Leg]) -> Bool {
  every later in 0..legs.size {
    every earlier in 0..later { legs[earlier].column != legs[later].column }
  }
}

// The legs all reach the same height, and both outermost columns have one.
spec fn are_level(legs: [Leg], columns: Int, height: Int) -> Bool {
  are_apart(legs)
    and (every leg in legs {
      0 <= leg.column < columns and leg.plot.level + leg.word.size == height
    })
    and (any leg in legs { leg.column == 0 })
    and (any leg in legs { leg.column == columns - 1 })
}

// Each leg's hanger is over its spire, and nothing else hangs.
spec fn are_set_up(legs: [Leg], hangers: [Letters], ground: [Plot], offset: Int) -> Bool {
  (every leg in legs {
    hangers.get(leg.column) == leg.hanger and ground.get(offset + leg.column) == leg.plot
  })
    and (every column, hanger in hangers {
      hanger.is_empty() or any leg in legs { leg.column == column }
    })
    and ground.all(is_low)
}

// Each cell of each leg has exactly one tile, with the right letter, and no tile goes elsewhere.
spec fn is_hold_for(legs: [Leg], tiles: [Tile]) -> Bool {
  (every leg in legs {
    every row, letter in leg.filling {
      tiles.has(Tile { letter, place: Slot { column: leg.column, row } })
    }
  })
    and (every tile in tiles {
      if tile.place is some(slot) {
        any leg in legs {
          leg.column == slot.column and 0 <= slot.row < leg.filling.size
        }
      }
    })
    and every later in 0..tiles.size {
      every earlier in 0..later {
        tiles[later].place is none or tiles[earlier].place != tiles[later].place
      }
    }
}

proof fn can_be_crossed(land: Landscape) {
  require land.ground.all(is_low) and land.hangers.all(hanger => hanger.size <= longest_piece)
  claim every offset in 0..=land.last_offset() { land.fits(Spot { offset, height: ceiling }) }
}

// What each stage of the survey hands on to the next.
part of survey

spec fn is_low(plot: Plot) -> Bool { plot.level + plot.spire.size <= highest_tip }

// No two legs share a column.
spec fn are_apart(cuts: [CutWord]) -> Bool {
  every later in 0..cuts.size {
    every earlier in 0..later { cuts[earlier].column != cuts[later].column }
  }
}

// The legs all reach the same height, and both outermost columns have one.
spec fn are_level(cuts: [CutWord], columns: Int, height: Int) -> Bool {
  are_apart(cuts)
    and (every cut in cuts {
      0 <= cut.column < columns and cut.plot.level + cut.word.size == height
    })
    and (any cut in cuts { cut.column == 0 })
    and (any cut in cuts { cut.column == columns - 1 })
}

// Each leg's hanger is over its spire, and nothing else hangs.
spec fn are_set_up(cuts: [CutWord], hangers: [Letters], ground: [Plot], offset: Int) -> Bool {
  (every cut in cuts {
    hangers.get(cut.column) == cut.hanger and ground.get(offset + cut.column) == cut.plot
  })
    and (every column, hanger in hangers {
      hanger.is_empty() or any cut in cuts { cut.column == column }
    })
    and ground.all(is_low)
}

// Each cell of each leg has exactly one spare letter, the right one, and none goes elsewhere.
spec fn is_hold_for(cuts: [CutWord], spares: [SpareLetter]) -> Bool {
  (every cut in cuts {
    every row, letter in cut.filling {
      spares.has(SpareLetter { letter, slot: Slot { column: cut.column, row } })
    }
  })
    and (every spare in spares {
      if spare.slot is some(slot) {
        any cut in cuts {
          cut.column == slot.column and 0 <= slot.row < cut.filling.size
        }
      }
    })
    and every later in 0..spares.size {
      every earlier in 0..later {
        spares[later].slot is none or spares[earlier].slot != spares[later].slot
      }
    }
}

proof fn can_be_crossed(land: Landscape) {
  require land.ground.all(is_low) and land.hangers.all(hanger => hanger.size <= longest_piece)
  claim every offset in 0..=land.last_offset() { land.fits(Spot { offset, height: ceiling }) }
}

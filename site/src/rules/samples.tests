// A small landscape for the tests, worked out by hand. At offset 1 and height 5 it looks like
// this, and the hold fills it to read STONE, ARCH and GATE.
//
//            column   0 1 2 3
//                     S A . G      The kingdom's center is column 1.
//                     T _ . _
//                     _ _ . _
//                     _ H . E
//                   D E # ~ # K    Plot 3 is water, and # is a hill.
//              plot 0 1 2 3 4 5
import ./landing { Landing, Slot }
import ./landscape { Landscape, Letter, Plot, Spot }

pub const home = Spot { offset: 1, height: 5 }

pub fn letters(text: Str) -> List<Letter> { text.bytes.filter_map(byte => Letter.of(byte)) }

pub fn valley() -> Landscape {
  Landscape {
    hangers: ["ST", "A", "", "G"],
    center: 1,
    ground: [
      Plot { level: 0, spire: "D" },
      Plot { level: 0, spire: "E" },
      Plot { level: 1, spire: "H" },
      Plot { level: 0, spire: "" },
      Plot { level: 1, spire: "E" },
      Plot { level: 0, spire: "K" },
    ],
    hold: letters("ONRCAT"),
  }
}

pub fn hovering() -> Landing {
  Landing.at(valley(), home) else panic("the kingdom fits at home")
}

// Fills a gap from the top with these letters from the hold.
pub fn spell(edit landing: Landing, column: Int, text: Str) {
  for row, letter in letters(text) {
    tile = landing.spare_tile(letter) else panic("that letter is not in the hold")
    expect landing.put(tile, Slot { column, row })
  }
}

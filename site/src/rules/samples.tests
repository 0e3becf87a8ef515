// A small landscape for the tests, worked out by hand. At offset 1 and height 5 it looks like
// this, and the hold fills it to read STONE, ARCH and GATE.
//
//            column   0 1 2 3
//                     S A . G      The kingdom's center is column 1.
//                     T _ . _
//                     _ _ . _
//                     _ H . E
//                   D E # ~ # K    Plot 3 is water, and # is a hill.
//              plot 0 1 2 3 4 5
import ./cursor { slots }
import ./fleet { Fleet }
import ./landing { Landing, Slot }
import ./landscape { Landscape, Letter, Plot, Spot }
import ./legs { is_sound, reading }
import ./logbook { Logbook }
import ./play { Play }
import ./puzzle { Puzzle }

pub const home = Spot { offset: 1, height: 5 }

pub fn letters(text: Str) -> List<Letter> { text.bytes.filter_map(byte => Letter.of(byte)) }

pub fn valley() -> Landscape {
  Landscape {
    hangers: ["ST", "A", "", "G"],
    center: 1,
    ground: [
      Plot { level: 0, spire: "D" },
      Plot { level: 0, spire: "E" },
      Plot { level: 1, spire: "H" },
      Plot { level: 0, spire: "" },
      Plot { level: 1, spire: "E" },
      Plot { level: 0, spire: "K" },
    ],
    hold: letters("ONRCAT"),
  }
}

pub fn hovering() -> Landing {
  Landing.at(valley(), home) else panic("the kingdom fits at home")
}

// Fills a gap from the top with these letters from the hold.
pub fn spell(edit landing: Landing, column: Int, text: Str) {
  for row, letter in letters(text) {
    tiles = List.filled_by(landing.tile_slots.size, tile => tile)
    tile = tiles.first_where(it => landing.land.hold[it] == letter and not landing.uses(it))
    expect landing.put(tile else panic("that letter is not in the hold"), Slot { column, row })
  }
}

// The valley as a puzzle, whose answer is STONE, ARCH and GATE.
pub fn valley_puzzle() -> Puzzle {
  var answer = hovering()
  for (column, text) in [(0, "ON"), (1, "RC"), (3, "AT")] { spell(edit answer, column, text) }
  Puzzle.of(answer) else panic("all three legs are words")
}

// The legs of a puzzle's answer, from left to right, as "OLIVE GRAPE KIWI".
pub fn answer_words(puzzle: Puzzle) -> Text {
  var words = List<Text>()
  for column in 0..puzzle.answer.land.hangers.size {
    if is_sound(puzzle.answer, column) { words.push(reading(puzzle.answer, column)) }
  }

  words.join(" ")
}

// Paints the picture at each spot, with no letter placed, and gives all its rows and columns. It
// shares no code with the rules.
pub fn painted_lines(land: Landscape) -> List<Text> {
  var lines = List<Text>()
  for offset in 0..=land.ground.size - land.hangers.size {
    for height in 0..=7 {
      columns = painted_columns(land, offset, height) else continue
      lines.extend(columns + rows_of(columns))
    }
  }

  lines
}

// Paints a landing's picture with its tiles, and gives its rows from the top.
pub fn painted_rows(landing: Landing) -> List<Text> {
  Spot { offset, height } = landing.spot
  var columns = painted_columns(landing.land, offset, height) else panic("a landing fits")
  for tile, tile_slot in landing.tile_slots {
    slot = tile_slot else continue
    row = 7 - height + landing.land.hangers[slot.column].size + slot.row
    edit column = columns[offset + slot.column]
    column = "{column[..row]}{Char(landing.land.hold[tile])}{column[row + 1..]}"
  }

  rows_of(columns)
}

fn rows_of(columns: [Text]) -> List<Text> {
  List.filled_by(7, row => columns.map(column => Text(column[row..row + 1])).join(""))
}

// Each plot's seven rows from the top, with a space for air and a # for earth.
fn painted_columns(land: Landscape, offset: Int, height: Int) -> List<Text>? {
  var columns = List<Text>()
  for index, plot in land.ground {
    below = plot.spire + "#".repeat(plot.level)
    above = if land.hangers.get(index - offset) is some(hanger) {
      " ".repeat(7 - height) + hanger
    } else {
      ""
    }

    if above.size + below.size > 7 { return none }
    columns.push(above + below.pad_start(7 - above.size))
  }

  columns
}

// Convoy no. 1, as a newcomer opens it.
pub fn first_convoy() -> Play { Play.open(:convoy(1), Logbook()) }

// A convoy's kingdoms.
pub const hamlet = 0
pub const village = 1
pub const town = 2

// Shows a kingdom, flies it to its answer's spot and types into its gaps. A "_" skips a cell.
pub fn fill(edit play: Play, kingdom: Int, text: Str) {
  play.show(kingdom)
  play.fly_to(play.fleet.puzzles[kingdom].answer.spot)
  play.take_all_back()
  for index, slot in slots(play.landing()) {
    letter = Letter.of(text.bytes.get(index) else '_') else continue
    tile = play.fleet.spare_tile(letter)
    play.put(tile else panic("that letter is not in the hold"), slot)
  }
}

// What each kingdom has in its gaps, with "_" for an empty cell.
pub fn gap_letters(fleet: Fleet) -> List<Text> {
  fleet.landings.map(landing => {
    slots(landing).map(slot => "{Char(landing.letter_at(slot) else '_')}").join("")
  })
}

import random
import ./landscape { Plot }
import ./cursor { slots }
import ./samples { letters, painted_lines, painted_rows }
import ./unwelcome { unwelcome_words }

pub fn shows_unwelcome_word(land: Landscape) -> Bool {
  painted_lines(land).any(line => unwelcome_words.any(word => line.contains(word)))
}

pub fn spells_unwelcome_row(landing: Landing) -> Bool {
  painted_rows(landing).any(row => unwelcome_words.any(word => row.contains(word)))
}

// Each plot is its level and then its spire, as in "2ON".
fn sketch(hangers: [Str], plots: Str) -> Landscape {
  ground = plots.words().list().map(plot => Plot { level: plot[0] - '0', spire: plot[1..] })
  Landscape { hangers: hangers.map(hanger => Text(hanger)), center: 0, ground, hold: [] }
}

test "an unwelcome word is found down or across, in hanging letters, in spires or in both" {
  expect not is_clean_without_tiles(sketch(["O"], "0E 2ASS"))
  expect not is_clean_without_tiles(sketch(["", "TIT"], "0 0"))
  expect not is_clean_without_tiles(sketch(["SH"], "0E 0E 3IT"))
  expect not is_clean_without_tiles(sketch(["OA", "OS", "OS"], "0 0 0"))
  expect not is_clean_without_tiles(sketch(["O"], "0 1K 0EEK 0KE 1OK 0KE"))
  expect not is_clean_without_tiles(sketch(["A", "S"], "0 0 0 6S"))
}

test "an unwelcome word is found inside a longer run" {
  expect not is_clean_without_tiles(sketch(["BRA"], "0SSY"))
  expect not is_clean_without_tiles(sketch(["E"], "0G 0R 0A 0P 0E"))
}

test "letters that are apart, backward or never in reach of each other spell nothing" {
  expect is_clean_without_tiles(sketch(["E"], "0K 0K 0 0K"))
  expect is_clean_without_tiles(sketch(["E"], "0K 0K 1K"))
  expect is_clean_without_tiles(sketch(["E"], "0S 0S 0A 0SSA"))

  // The O comes to rest on its spire while SH is still a row above IT.
  expect is_clean_without_tiles(sketch(["SH", "O"], "0IT 3E"))
}

// These few letters spell ASS, TIT and TITS often, and miss them by one letter more often still.
fn scrap(edit rng: random.Rng) -> Text {
  List.filled_by(rng.below(4), _ => Text(["A", "S", "T", "I", "E"][rng.below(5)])).join("")
}

test "the search of a landscape without tiles agrees with reading the painted picture" (seed: Int) {
  var rng = random.new(seed)
  hangers = List.filled_by(3, _ => scrap(edit rng))
  plots = List.filled_by(5, _ => "{rng.below(3)}{scrap(edit rng)}")
  land = sketch(hangers.map(hanger => hanger[..]), plots.join(" "))
  expect is_clean_without_tiles(land) == not shows_unwelcome_word(land)
}

// Puts these letters in the gaps, from left to right and from top to bottom.
fn filled(land: Landscape, spot: Spot, text: Str) -> Landing? {
  var landing = try Landing.at(Landscape { ..land, hold: letters(text) }, spot)
  for tile, slot in slots(landing) { landing.put(tile, slot) }
  landing
}

test "a row is read through hanging letters, tiles and spires, but a leg isn't read" {
  land = sketch(["OW", "E"], "0E 0E 1P")
  spot = Spot { offset: 0, height: 3 }
  expect filled(land, spot, "O").map(has_clean_rows) == false
  expect filled(land, spot, each("", "E")).map(has_clean_rows) == true
  expect filled(sketch(["GR"], "0PE"), Spot { offset: 0, height: 5 }, "A").map(has_clean_rows)
    == true
}

test "the search of a landing's rows agrees with reading the painted picture" (seed: Int) {
  var rng = random.new(seed)
  for _ in 0..20 {
    hangers = List.filled_by(4, _ => scrap(edit rng))
    plots = List.filled_by(6, _ => "{rng.below(2)}{scrap(edit rng)}")
    land = sketch(hangers.map(hanger => hanger[..]), plots.join(" "))
    spot = Spot { offset: rng.below(3), height: rng.between(5, 7) }
    landing = filled(land, spot, List.filled_by(8, _ => scrap(edit rng)).join("")) else continue
    expect has_clean_rows(landing) == not spells_unwelcome_row(landing)
  }
}

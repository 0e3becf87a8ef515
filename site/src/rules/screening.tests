import random
import ./landscape { Plot }
import ./samples { painted_lines }
import ./unwelcome { unwelcome_words }

pub fn shows_unwelcome_word(land: Landscape) -> Bool {
  painted_lines(land).any(line => unwelcome_words.any(word => line.contains(word)))
}

// Each plot is its level and then its spire, as in "2ON".
fn sketch(hangers: [Str], plots: Str) -> Landscape {
  ground = plots.words().list().map(plot => Plot { level: plot[0] - '0', spire: plot[1..] })
  Landscape { hangers: hangers.map(hanger => Text(hanger)), center: 0, ground, hold: [] }
}

test "a word is found down or across, in hanging letters, in spires or in both" {
  expect not is_clean(sketch(["O"], "0E 2ASS"))
  expect not is_clean(sketch(["", "TIT"], "0 0"))
  expect not is_clean(sketch(["SH"], "0E 0E 3IT"))
  expect not is_clean(sketch(["OA", "OS", "OS"], "0 0 0"))
  expect not is_clean(sketch(["O"], "0 1K 0EEK 0KE 1OK 0KE"))
  expect not is_clean(sketch(["A", "S"], "0 0 0 6S"))
}

test "a word is found inside a longer run" {
  expect not is_clean(sketch(["BRA"], "0SSY"))
  expect not is_clean(sketch(["E"], "0G 0R 0A 0P 0E"))
}

test "letters that are apart, backward or never in reach of each other spell nothing" {
  expect is_clean(sketch(["E"], "0K 0K 0 0K"))
  expect is_clean(sketch(["E"], "0K 0K 1K"))
  expect is_clean(sketch(["E"], "0S 0S 0A 0SSA"))

  // The O comes to rest on its spire while SH is still a row above IT.
  expect is_clean(sketch(["SH", "O"], "0IT 3E"))
}

// These few letters spell ASS, TIT and TITS often, and miss them by one letter more often still.
fn scrap(edit rng: random.Rng) -> Text {
  List.filled_by(rng.below(4), _ => Text(["A", "S", "T", "I", "E"][rng.below(5)])).join("")
}

test "the search agrees with reading the painted picture" (seed: Int) {
  var rng = random.new(seed)
  hangers = List.filled_by(3, _ => scrap(edit rng))
  plots = List.filled_by(5, _ => "{rng.below(3)}{scrap(edit rng)}")
  land = sketch(hangers.map(hanger => hanger[..]), plots.join(" "))
  expect is_clean(land) == not shows_unwelcome_word(land)
}

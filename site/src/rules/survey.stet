// Makes a puzzle backward from its answer. It stands words under the kingdom, cuts a gap out of
// each for the hold, and then hides their spires among others.
import random { Rng }
import ./landing { Landing, Slot }
import ./landscape { Landscape, Letter, Letters, Plot, Spot, ceiling }
import ./puzzle { Puzzle }
import ./themes { Theme }

// The longest hanger just clears the highest spire, so the kingdom can cross any landscape.
const longest_piece = 3
const highest_tip = ceiling - longest_piece
const lowest_answer = 5

// Ballast is the letters in the hold that the answer doesn't need.
pub table Scale | columns: Int | legs: Int | plots: Int | widest_gap: Int | ballast: Int {
  hamlet        | 5            | 2         | 8          | 2               | 0
  village       | 5            | 3         | 9          | 2               | 0
  town          | 6            | 4         | 10         | 3               | 0
  city          | 7            | 5         | 11         | 3               | 1
  capital       | 7            | 6         | 12         | 3               | 2
}

// A word, cut into what hangs, what goes in the hold and what stands on the ground.
data Leg { column: Int, hanger: Text, filling: Text, plot: Plot }

pub fn survey(theme: Theme, scale: Scale, seed: Int) -> Puzzle {
  var rng = random.new(seed)
  offset = rng.between(0, scale.plots - scale.columns)
  spot = Spot { offset, height: rng.between(lowest_answer, ceiling) }
  legs = choose_legs(edit rng, theme, scale, spot.height)

  var hangers = List<Letters>.filled(scale.columns, "")
  var ground = scatter_ground(edit rng, theme, scale)
  for leg in legs {
    hangers[leg.column] = leg.hanger
    ground[offset + leg.column] = leg.plot
  }

  center = if scale.legs < 4 { scale.columns / 2 } else { rng.between(2, scale.columns - 3) }
  hold = pack_hold(edit rng, legs, scale.ballast)
  answer = fill(Landscape { hangers, center, ground, hold }, spot, legs)
  Puzzle.of(answer) else panic("every leg was cut from a word")
}

// The outermost columns always have legs, so that there is one on each side of any center.
fn choose_legs(edit rng: Rng, theme: Theme, scale: Scale, height: Int) -> List<Leg> {
  inner = List.filled_by(scale.columns - 2, index => index + 1)
  columns = rng.sample(inner, scale.legs - 2) + [0, scale.columns - 1]
  words = rng.sample(theme.words().filter(word => word.size <= height), scale.legs)
  var legs = List<Leg>()
  for index, column in columns {
    legs.push(cut(edit rng, words[index], column, height, scale.widest_gap))
  }

  legs
}

fn cut(edit rng: Rng, word: Str, column: Int, height: Int, widest_gap: Int) -> Leg {
  level = height - word.size
  gap = min(rng.between(widest_gap - 1, widest_gap), word.size / 2)
  fixed = word.size - gap
  tallest_spire = min(min(longest_piece, highest_tip - level), fixed - 1)
  spire = rng.between(max(1, fixed - longest_piece), tallest_spire)
  hanger = fixed - spire
  Leg {
    column,
    hanger: word[..hanger],
    filling: word[hanger..hanger + gap],
    plot: Plot { level, spire: word[hanger + gap..] },
  }
}

// The other spires are endings of the theme's words too, so that they look just as promising.
fn scatter_ground(edit rng: Rng, theme: Theme, scale: Scale) -> List<Plot> {
  words = theme.words()
  var ground = List<Plot>()
  for _ in 0..scale.plots {
    word = words[rng.below(words.size)]
    level = rng.between(0, 2)
    spire = rng.between(1, min(longest_piece, highest_tip - level))
    ground.push(Plot { level, spire: word[word.size - spire..] })
  }

  for _ in 0..2 {
    ground[rng.below(scale.plots)] = Plot { level: 0, spire: "" }
  }

  ground
}

// The hold is in alphabetical order, which gives nothing away.
fn pack_hold(edit rng: Rng, legs: [Leg], ballast: Int) -> List<Letter> {
  var hold = rng.sample(letters("AEILNORST"), ballast)
  for leg in legs { hold.append(letters(leg.filling)) }
  hold.sorted()
}

fn fill(take land: Landscape, spot: Spot, legs: [Leg]) -> Landing {
  var landing = Landing.at(land, spot) else panic("no spire reaches the lowest answer")
  for leg in legs {
    for row, letter in letters(leg.filling) {
      tile = landing.spare_tile(letter) else panic("the hold was packed from these legs")
      landing.put(tile, Slot { column: leg.column, row })
    }
  }

  landing
}

fn letters(text: Str) -> List<Letter> { text.bytes.map(byte => Letter(byte)) }

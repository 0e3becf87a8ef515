// Makes a puzzle backward from its answer. It stands words under the kingdom, cuts a gap out of
// each for the hold, and then hides their spires among others.
import random { Rng }
import ./balance { is_perfect }
import ./landing { Landing, Slot, are_allowed }
import ./landscape { Landscape, Letter, Letters, Plot, Spot, ceiling }
import ./legs { is_sound, reading }
import ./puzzle { Puzzle }
import ./themes { Theme, shortest_word }
import ./words { is_word }

part proofs/survey

// The longest hanger just clears the highest spire, so the kingdom can cross any landscape.
const longest_piece = 3
const highest_tip = ceiling - longest_piece
const lowest_answer = 5

// Ballast is the letters in the hold that the answer doesn't need.
pub table Scale | columns: Int | legs: Int | plots: Int | widest_gap: Int | ballast: Int {
  hamlet        | 5            | 2         | 8          | 2               | 0
  village       | 5            | 3         | 9          | 2               | 0
  town          | 6            | 4         | 10         | 3               | 0
  city          | 7            | 5         | 11         | 3               | 1
  capital       | 7            | 6         | 12         | 3               | 2
}

// The word for one leg, cut into what hangs, what goes in the hold and what stands on the ground.
type CutWord { column: Int, word: Text, hanger: Letters, filling: List<Letter>, plot: Plot }
  claim is_word(@word) and @word.bytes == @hanger.bytes + @filling + @plot.spire.bytes
  claim 0 < @hanger.size <= longest_piece and @plot.spire.size > 0 and is_low(@plot)

// A letter of the hold, and where the answer puts it.
data SpareLetter { letter: Letter, slot: Slot? }

// Each edition of a seed is a different puzzle.
pub fn survey(theme: Theme, scale: Scale, seed: Int, edition: Int = 0) -> Puzzle {
  // Every seed gives a puzzle.
  claim never panics
  claim terminates

  claim result.answer.land.edition == edition

  // The clue is true, and no spire bars the way to the answer.
  claim every column, hanger in result.answer.land.hangers {
    hanger.is_empty() or theme.words().has(reading(result.answer, column))
  }

  claim every offset in 0..=result.answer.land.last_offset() {
    result.answer.land.fits(Spot { offset, height: ceiling })
  }

  var rng = random.stream(seed, edition)
  offset = rng.between(0, scale.plots - scale.columns)
  spot = Spot { offset, height: rng.between(lowest_answer, ceiling) }
  cuts = choose_words(edit rng, theme, scale, spot.height)

  var hangers = List<Letters>.filled(scale.columns, "")
  var ground = scatter_ground(edit rng, theme, scale)
  for index, cut in cuts {
    invariant hangers.size == scale.columns and ground.size == scale.plots
    invariant are_set_up(cuts[..index], hangers, ground, offset)

    hangers[cut.column] = cut.hanger
    ground[offset + cut.column] = cut.plot
  }

  center = if scale.legs < 4 { scale.columns / 2 } else { rng.between(2, scale.columns - 3) }
  spares = pack_hold(edit rng, cuts, scale.ballast)
  land = Landscape { hangers, center, ground, hold: spares.map(spare => spare.letter), edition }
  proof can_be_crossed(land)
  Puzzle.of(fill(land, spot, cuts, spares)) else panic("every leg was cut from a word")
}

// The outermost columns always have legs, so that there is one on each side of any center.
fn choose_words(edit rng: Rng, theme: Theme, scale: Scale, height: Int) -> List<CutWord> {
  require lowest_answer <= height <= ceiling
  claim are_level(result, scale.columns, height)
  claim result.size == scale.legs and every cut in result { theme.words().has(cut.word) }
  claim never panics

  inner = List.filled_by(scale.columns - 2, index => index + 1)
  columns = rng.sample(inner, scale.legs - 2) + [0, scale.columns - 1]
  words = rng.sample(theme.words().filter(word => word.size <= height), scale.legs)
  var cuts = List<CutWord>()
  for index, column in columns {
    invariant cuts.size == index and every at, cut in cuts {
      cut.column == columns[at]
        and cut.word == words[at]
        and cut.plot.level + cut.word.size == height
    }

    cuts.push(cut_word(edit rng, words[index], column, height, scale.widest_gap))
  }

  cuts
}

fn cut_word(edit rng: Rng, word: Str, column: Int, height: Int, widest_gap: Int) -> CutWord {
  proved require is_word(word)
    and shortest_word <= word.size <= height <= ceiling
    and 2 <= widest_gap <= 3
  claim result.column == column and result.word == word and result.plot.level + word.size == height
  claim never panics

  level = height - word.size
  gap = min(rng.between(widest_gap - 1, widest_gap), word.size / 2)
  fixed = word.size - gap
  tallest_spire = min(min(longest_piece, highest_tip - level), fixed - 1)
  spire = rng.between(max(1, fixed - longest_piece), tallest_spire)
  hanger = fixed - spire
  CutWord {
    column,
    word,
    hanger: word[..hanger],
    filling: letters(word[hanger..hanger + gap]),
    plot: Plot { level, spire: word[hanger + gap..] },
  }
}

// The other spires are endings of the theme's words too, so that they look just as promising.
fn scatter_ground(edit rng: Rng, theme: Theme, scale: Scale) -> List<Plot> {
  claim result.size == scale.plots and result.all(is_low)
  claim never panics

  words = theme.words()
  var ground = List<Plot>()
  for _ in 0..scale.plots {
    word = words[rng.below(words.size)]
    level = rng.between(0, 2)
    spire = rng.between(1, min(longest_piece, highest_tip - level))
    ground.push(Plot { level, spire: word[word.size - spire..] })
  }

  for _ in 0..2 {
    ground[rng.below(scale.plots)] = Plot { level: 0, spire: "" }
  }

  ground
}

// The hold is in alphabetical order, which gives nothing away.
fn pack_hold(edit rng: Rng, cuts: [CutWord], ballast: Size) -> List<SpareLetter> {
  proved require are_apart(cuts)
  claim is_hold_for(cuts, result)
  claim never panics

  var spares = List<SpareLetter>()
  for index, cut in cuts {
    invariant is_hold_for(cuts[..index], spares)

    spares.append(List.filled_by(cut.filling.size, row => SpareLetter {
      letter: cut.filling[row],
      slot: Slot { column: cut.column, row },
    }))
  }

  unneeded = rng.sample(letters("AEILNORST"), ballast)
  spares.append(unneeded.map(letter => SpareLetter { letter, slot: none }))
  spares.sorted_by(spare => spare.letter)
}

// Puts every tile in its cell, which makes each leg read as the word that it was cut from.
fn fill(take land: Landscape, spot: Spot, cuts: [CutWord], spares: [SpareLetter]) -> Landing {
  proved require 0 <= spot.offset <= land.last_offset() and lowest_answer <= spot.height <= ceiling
  proved require 0 < land.center < land.hangers.size - 1
  proved require are_level(cuts, land.hangers.size, spot.height)
  proved require are_set_up(cuts, land.hangers, land.ground, spot.offset)
  proved require is_hold_for(cuts, spares) and land.hold == spares.map(spare => spare.letter)
  claim is_perfect(result) and result.land == land
  claim every cut in cuts {
    is_sound(result, cut.column) and reading(result, cut.column) == cut.word
  }

  claim never panics

  tile_slots = spares.map(spare => spare.slot)

  // Each filling is just as long as its gap, so the rules allow every tile's cell.
  prove every cut in cuts { land.gap(spot, cut.column) == cut.filling.size }
  prove are_allowed(land, spot, tile_slots)
  answer = Landing.replay(land, spot, tile_slots) else panic("no spire reaches the lowest answer")
  prove every cut in cuts {
    is_sound(answer, cut.column) and reading(answer, cut.column) == cut.word
  } by {
    prove every row, letter in cut.filling {
      answer.letter_at(Slot { column: cut.column, row }) == letter
    }

    prove reading(answer, cut.column) == cut.word
  }

  answer
}

fn letters(text: Str) -> List<Letter> { text.bytes.map(byte => Letter(byte)) }

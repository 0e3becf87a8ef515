// Looks for a perfect landing as a player would, from the landscape alone. It shares none of the
// code that measures gaps, reads legs or weighs the kingdom.
fn can_be_landed(land: Landscape, words: [Text]) -> Bool {
  any offset in 0..=land.ground.size - land.hangers.size {
    any height in 0..=7 {
      can_finish(land, words, Spot { offset, height }, 0, land.hold)
    }
  }
}

fn can_finish(land: Landscape, words: [Text], spot: Spot, column: Int, hold: [Letter]) -> Bool {
  if column == land.hangers.size { return true }
  (hanger, plot) = (land.hangers[column], land.ground[spot.offset + column])
  if plot.level + plot.spire.size + hanger.size > spot.height { return false }
  if hanger.is_empty() { return can_finish(land, words, spot, column + 1, hold) }
  if plot.spire.is_empty() { return false }
  for word in words {
    if word.size != spot.height - plot.level { continue }
    if not word.starts_with(hanger) or not word.ends_with(plot.spire) { continue }
    rest = without(hold, word[hanger.size..word.size - plot.spire.size]) else continue
    if can_finish(land, words, spot, column + 1, rest) { return true }
  }

  false
}

fn without(hold: [Letter], used: Str) -> List<Letter>? {
  var rest: List<Letter> = hold
  for letter in letters(used) { _ = rest.remove(try rest.find(letter)) }
  rest
}

test "a search lands every landscape, on words that fit its clue" (
  theme: Theme,
  scale: Scale,
  seed: Int,
) {
  land = survey(theme, scale, seed).start().land
  expect can_be_landed(land, theme.words())
  expect land.hangers[..land.center].any(hanger => not hanger.is_empty())
  expect land.hangers[land.center + 1..].any(hanger => not hanger.is_empty())
}

test "a search finds no landing once a needed letter is gone" {
  land = survey(:farm, :town, 1).start().land
  expect not can_be_landed(Landscape { ..land, hold: land.hold[1..] }, Theme.farm.words())
}

test "a landscape is the size that its scale says, and the kingdom can cross all of it" (
  theme: Theme,
  scale: Scale,
  seed: Int,
) {
  puzzle = survey(theme, scale, seed)
  land = puzzle.answer.land
  expect land.hangers.count(hanger => not hanger.is_empty()) == scale.legs
  expect puzzle.answer.tile_slots.count(tile_slot => tile_slot is none) == scale.ballast
  expect puzzle.start().spot.offset != puzzle.answer.spot.offset
  for offset in 0..=land.last_offset() { expect land.fits(Spot { offset, height: ceiling }) }
}

test "every theme has enough short words for the most legs at the lowest height" {
  for theme in Theme.all {
    expect theme.words().count(word => word.size <= lowest_answer) >= Scale.capital.legs
  }
}

test "every word of every theme can be cut at every height" {
  var rng = random.new(1)
  for theme in Theme.all {
    for word in theme.words() {
      for height in max(word.size, lowest_answer)..=ceiling {
        cut = cut_word(edit rng, word, 0, height, rng.between(2, 3))
        expect concat([cut.hanger, cut.filling, cut.plot.spire]) == word.bytes
          and not cut.filling.is_empty()
        expect 1 <= cut.hanger.size <= longest_piece and not cut.plot.spire.is_empty()
        expect cut.plot.level + cut.plot.spire.size <= highest_tip
      }
    }
  }
}

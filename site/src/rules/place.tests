import fnv
import json
import ./editions { size_of }
import ./samples { answer_words, painted_lines }
import ./screening { shows_unwelcome_word, spells_unwelcome_row }

// A change to the themes or the survey that fails here also changes what old links lead to.
test "the voyage is the twelve puzzles that were picked for it" {
  expect Stop.all.map(stop => answer_words(Place.voyage(stop).puzzle())) == [
    "SHEEP MARE",
    "OLIVE GRAPE KIWI",
    "SEAL TUNA WALRUS",
    "BIRCH LAUREL WILLOW",
    "PINK SILVER VIOLET ORANGE",
    "WIND CLOUD FLOOD SNOW",
    "SWALLOW SPARROW STORK WREN",
    "FLUTE CYMBAL TUBA HORN BANJO",
    "STAR AURORA ECLIPSE COMET DUSK",
    "BLOUSE BOOT SOCK MITTEN SCARF",
    "BADGER JAGUAR BEAR MONKEY TIGER MOOSE",
    "QUEEN BANNER TOWER PALACE SWORD KNIGHT",
  ]
}

// A checksum of all that these puzzles hold.
fn fingerprint(puzzles: [Puzzle]) -> u32 {
  var text = ""
  for puzzle in puzzles {
    answer = puzzle.answer
    text.add("{answer.land.hangers.join(",")} {answer.land.center} {json.encode(answer.spot)}")
    for plot in answer.land.ground { text.add(" {plot.level}{plot.spire}") }
    for tile, letter in answer.land.hold {
      text.add(" {Char(letter)}{json.encode(answer.tile_slots[tile])}")
    }
  }

  fnv.hash_32(text)
}

fn first_edition(place: Place) -> Puzzle { survey(place.theme(), place.scale(), place.seed()) }

// A link or a saved draft names only the place, so a new spire or a reordered hold would spoil it.
test "every kind of place still leads to the very same landscape, hold and answer" {
  expect fingerprint(Stop.all.map(stop => Place.voyage(stop).puzzle())) == 3583112581
  dates = Date { year: 2027, month: 1, day: 1 }.through(Date { year: 2027, month: 3, day: 1 })
  days = dates.map(day => Place.daily(day))
  lands = List.filled_by(500, n => Place.uncharted(Scale.all[n / 100], n * 1999))
  expect fingerprint(days.map(first_edition)) == 4108123274
  expect fingerprint(lands.map(first_edition)) == 1932910041

  // A few of these have a later edition.
  expect fingerprint(days.map(place => place.puzzle())) == 3439170842
  expect fingerprint(lands.map(place => place.puzzle())) == 3564147037
}

test "any place has a puzzle, and its code leads back to it" (place: Place) {
  expect answer_words(place.puzzle()).words().list().size == place.scale().legs
  expect Place.from_code(place.code()) == place
}

test "a code that names no place is refused" {
  codes = ["", "voyage", "voyage-0", "voyage-13", "daily-2027-02-30", "town--1", "town-1000000"]
  for code in codes { expect Place.from_code(code) is none }
  expect Place.from_code("castle-1") is none
}

test "each day of a year has a different puzzle" {
  first = Date { year: 2027, month: 1, day: 1 }
  days = first.through(Date { year: 2027, month: 12, day: 31 })
  expect Set.of(days.map(day => answer_words(Place.daily(day).puzzle()))).size == 365
}

fn named(code: Str) -> Place { Place.from_code(code) else panic("that code names no place") }

test "the places that once spelled a rude word no longer do" {
  (code, word) = each(
    ("daily-2027-04-13", "COON"),
    ("daily-2027-11-18", "SHIT"),
    ("daily-2027-10-03", "ASS"),
    ("town-26", "KKK"),
    ("village-41", "COON"),
  )
  expect not painted_lines(named(code).puzzle().answer.land).any(line => line.contains(word))
}

test "no place shows an unwelcome word in its painted picture" (place: Place) {
  expect not shows_unwelcome_word(place.puzzle().answer.land)
}

test "no place's answer spells an unwelcome word in a row of its painted picture" (from: Seed) {
  for seed in from..min(from + 20, seeds) {
    expect not spells_unwelcome_row(Place.uncharted(Scale.all[seed % 5], seed).puzzle().answer)
  }
}

test "a place gets another landscape only if its first was rude, and then one of the same size" {
  for seed in 0..300 {
    place = Place.uncharted(Scale.all[seed % 5], seed)
    (first, puzzle) = (first_edition(place), place.puzzle())
    expect (puzzle != first)
      == (shows_unwelcome_word(first.answer.land) or spells_unwelcome_row(first.answer))
    expect size_of(puzzle) == size_of(first)
  }
}

// The places that were replaced for their answer alone. Every other has the first edition that is
// clean with its gaps empty.
fn replaced_for_their_answers(places: [Place]) -> List<Text> {
  places.filter_map(place => {
    var edition = 0
    loop {
      puzzle = survey(place.theme(), place.scale(), place.seed(), edition: edition)
      if is_clean_without_tiles(puzzle.answer.land) {
        return if puzzle == place.puzzle() { none } else { some(place.code()) }
      }

      edition += 1
    }
  })
}

test "eight dailies in three years get another landscape for what their answers spelled" {
  set_time_limit(120s)
  days = Date { year: 2027, month: 1, day: 9 }.through(Date { year: 2030, month: 1, day: 7 })
  expect replaced_for_their_answers(days.map(day => Place.daily(day))) == [
    "daily-2027-02-23",
    "daily-2027-10-18",
    "daily-2028-10-21",
    "daily-2029-04-10",
    "daily-2029-08-18",
    "daily-2029-10-17",
    "daily-2029-11-19",
    "daily-2030-01-02",
  ]
}

test "eight of 2,000 uncharted lands, and no stop of the voyage, are replaced for their answers" {
  set_time_limit(120s)
  lands = List.filled_by(2000, n => Place.uncharted(Scale.all[n / 400], n % 400))
  expect replaced_for_their_answers(lands + Stop.all.map(stop => Place.voyage(stop))).join(" ")
    == "village-90 town-201 city-60 city-79 city-153 capital-192 capital-207 capital-314"
}

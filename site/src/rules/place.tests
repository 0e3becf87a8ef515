import ./legs { is_sound, reading }

fn answer_words(place: Place) -> Text {
  answer = place.puzzle().answer
  var words = List<Text>()
  for column in 0..answer.land.hangers.size {
    if is_sound(answer, column) { words.push(reading(answer, column)) }
  }

  words.join(" ")
}

// A change to the themes or the survey that fails here also changes what old links lead to.
test "the voyage is the twelve puzzles that were picked for it" {
  expect Stop.all.map(stop => answer_words(:voyage(stop))) == [
    "SHEEP MARE",
    "OLIVE GRAPE KIWI",
    "SEAL TUNA WALRUS",
    "BIRCH LAUREL WILLOW",
    "PINK SILVER VIOLET ORANGE",
    "WIND CLOUD FLOOD SNOW",
    "SWALLOW SPARROW STORK WREN",
    "FLUTE CYMBAL TUBA HORN BANJO",
    "STAR AURORA ECLIPSE COMET DUSK",
    "BLOUSE BOOT SOCK MITTEN SCARF",
    "BADGER JAGUAR BEAR MONKEY TIGER MOOSE",
    "QUEEN BANNER TOWER PALACE SWORD KNIGHT",
  ]
}

test "any place has a puzzle, and its code leads back to it" (place: Place) {
  expect answer_words(place).words().list().size == place.scale().legs
  expect Place.from_code(place.code()) == place
}

test "a code that names no place is refused" {
  codes = ["", "voyage", "voyage-0", "voyage-13", "daily-2027-02-30", "town--1", "town-1000000"]
  for code in codes { expect Place.from_code(code) is none }
  expect Place.from_code("castle-1") is none
}

test "each day of a year has a different puzzle" {
  first = Date { year: 2027, month: 1, day: 1 }
  days = first.through(Date { year: 2027, month: 12, day: 31 })
  expect Set.of(days.map(day => answer_words(:daily(day)))).size == 365
}

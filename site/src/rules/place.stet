// Names each landscape that can be played. A name always gives the same puzzle, so it can be saved
// or sent to a friend.
import time { Date }
import ./editions { clean_puzzle }
import ./legs { reading }
import ./puzzle { Puzzle }
import ./screening { has_clean_rows, is_clean_without_tiles }
import ./survey { Scale, survey }
import ./themes { Theme }

// The voyage's stops, in order. Each seed was picked by looking at the puzzle that it makes.
pub table Stop | theme: Theme | scale: Scale | seed: Int {
  first        | :farm        | :hamlet      | 1
  second       | :orchard     | :village     | 1
  third        | :sea         | :village     | 23
  fourth       | :trees       | :village     | 33
  fifth        | :colors      | :town        | 42
  sixth        | :weather     | :town        | 54
  seventh      | :birds       | :town        | 65
  eighth       | :music       | :city        | 72
  ninth        | :sky         | :city        | 82
  tenth        | :clothes     | :city        | 95
  eleventh     | :beasts      | :capital     | 104
  twelfth      | :castle      | :capital     | 111
}

pub fn Stop.number(self) -> Int { Int(self) + 1 }

pub fn Stop.next(self) -> Stop? { Stop.all.get(Int(self) + 1) }

pub const seeds = 1_000_000
pub type Seed = Int where 0 <= it < seeds

pub type Place = voyage(Stop) | daily(Date) | uncharted(Scale, Seed)

pub fn Place.puzzle(self) -> Puzzle {
  // Every stop, every date and every seed has one.
  claim never panics
  claim terminates

  // Its answer fits the clue that this place shows.
  claim every column, hanger in result.answer.land.hangers {
    hanger.is_empty() or @theme().words().has(reading(result.answer, column))
  }

  // Nothing rude is on show before the player places a letter, or across the finished answer.
  claim is_clean_without_tiles(result.answer.land)
  claim has_clean_rows(result.answer)

  // A landscape that never was rude stays as it was.
  spec original = survey(@theme(), @scale(), @seed())
  claim if is_clean_without_tiles(original.answer.land) and has_clean_rows(original.answer) {
    result == original
  }

  clean_puzzle(@theme(), @scale(), @seed())
}

pub fn Place.theme(self) -> Theme {
  match self {
    :voyage(stop) => stop.theme
    :daily(day) => Theme.all[day.day_number().floor_mod(Theme.all.size)]
    :uncharted(_, seed) => Theme.all[seed % Theme.all.size]
  }
}

pub fn Place.scale(self) -> Scale {
  match self {
    :voyage(stop) => stop.scale
    :daily(_) => :city
    :uncharted(scale, _) => scale
  }
}

fn Place.seed(self) -> Int {
  match self {
    :voyage(stop) => stop.seed
    :daily(day) => seeds + day.day_number()
    :uncharted(_, seed) => seed
  }
}

// The place's name in an address and in the logbook.
pub fn Place.code(self) -> Text {
  match self {
    :voyage(stop) => "voyage-{stop.number()}"
    :daily(day) => "daily-{day}"
    :uncharted(scale, seed) => "{scale.name}-{seed}"
  }
}

pub fn Place.from_code(code: Str) -> Place? {
  (kind, some(rest)) = code.cut('-') else return none
  if kind == "daily" { return :daily(try Date.parse(rest)) }
  number = try Seed.of(try rest.to_int())
  if kind == "voyage" { return :voyage(try Stop.all.get(number - 1)) }
  :uncharted(try Scale.from_name(kind), number)
}

// A link leads back to its place, so no two places share their stars or their draft.
pub proof fn codes_read_back(place: Place) { claim Place.from_code(place.code()) == place }

pub fn Place.caption(self) -> Text {
  match self {
    :voyage(stop) => "Landing {stop.number()} of {Stop.all.size}"
    :daily(day) => "Daily: {time.month_names[day.month - 1]} {day.day}, {day.year}"
    :uncharted(scale, seed) => "Uncharted {scale.name} no. {seed}"
  }
}

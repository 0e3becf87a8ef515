// What an address can lead to: one place, or a convoy of three that share their holds.
import ./place { Place, Seed, seeds }
import ./pooling { can_all_be_solved, differs_only_in_hold, is_sorted_from, pool }
import ./puzzle { Puzzle }

pub type Destination = lone(Place) | convoy(Seed)

// Where each kingdom lands. A convoy borrows the landscapes and clues of three uncharted lands.
pub fn Destination.places(self) -> List<Place> {
  match self {
    :lone(place) => [place]
    :convoy(number) => [
      :uncharted(:hamlet, number),
      :uncharted(:village, (number + 1) % seeds),
      :uncharted(:town, (number + 2) % seeds),
    ]
  }
}

pub fn Destination.puzzles(self) -> List<Puzzle> {
  claim result.size == @places().size and can_all_be_solved(result)
  claim if self is :lone(place) { result == [place.puzzle()] }
  claim every kingdom, place in @places() {
    differs_only_in_hold(result[kingdom].answer, place.puzzle().answer)
  }

  claim if @places() is [hamlet, village, town] {
    holds = hamlet.puzzle().answer.land.hold
      + village.puzzle().answer.land.hold
      + town.puzzle().answer.land.hold
    every pooled in result { is_sorted_from(pooled.answer.land.hold, holds) }
  }

  claim never panics
  claim terminates

  own = @places().map(place => place.puzzle())
  prove if own is [a, b, c] {
    own.flat_map(puzzle => puzzle.answer.land.hold)
      == a.answer.land.hold + b.answer.land.hold + c.answer.land.hold
  }

  if self is :convoy(_) { pool(own) } else { own }
}

// Its name in an address and in the logbook.
pub fn Destination.code(self) -> Text {
  match self {
    :lone(place) => place.code()
    :convoy(number) => "convoy-{number}"
  }
}

pub fn Destination.from_code(code: Str) -> Destination? {
  if code.cut('-') is ("convoy", some(rest)) { return :convoy(try Seed.of(try rest.to_int())) }
  :lone(try Place.from_code(code))
}

// So a convoy doesn't share its count of hints with any place.
pub proof fn codes_read_back(destination: Destination) {
  claim Destination.from_code(destination.code()) == destination
}

pub fn Destination.caption(self) -> Text {
  match self {
    :lone(place) => place.caption()
    :convoy(number) => "Convoy no. {number}"
  }
}

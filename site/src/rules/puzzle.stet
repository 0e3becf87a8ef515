// A puzzle is a landscape that is known to have a landing. The page plays nothing else.
import ./balance { is_perfect, outcome }
import ./landing { Landing }
import ./landscape { Spot, ceiling }

// The answer is a Landing, so it keeps the same rules as the player's and uses the same hold.
pub type Puzzle { pub readonly answer: Landing }
  claim is_perfect(@answer)

pub fn Puzzle.of(take answer: Landing) -> Puzzle? {
  claim (result is not none) == is_perfect(answer)
  claim if result is some(puzzle) { puzzle.answer == answer }

  if is_perfect(answer) { Puzzle { answer } } else { none }
}

// The kingdom arrives high up, and never straight above its answer if there is room elsewhere.
pub fn Puzzle.start(self) -> Landing {
  claim result.land == @answer.land and result.is_bare()
  claim never panics

  middle = @answer.land.last_offset() / 2
  offset = if middle == @answer.spot.offset { middle + 1 } else { middle }
  var landing = @answer
  landing.take_all_back()
  landing.fly_to(Spot { offset, height: ceiling })
  landing
}

pub proof fn every_puzzle_can_be_landed(puzzle: Puzzle) {
  claim puzzle.answer.land == puzzle.start().land and outcome(puzzle.answer) == :stands
}

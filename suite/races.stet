// Scenarios in which requests, items, endings and cancels race with each other.
import random
import ./driver { Move }
import ./report { Scenario }
import ./scenarios { closing, pause }
import ./timeline { unbounded }

// Any deeper, and the races couldn't be counted in an Int.
pub type RaceDepth = Int where 0 <= it <= 17

const flowing: List<Move> = [
  :request(1),
  :request(2),
  :request(unbounded),
  :send(1),
  :send(3),
  :tick,
  pause,
]

// A request for zero is here because a stage may reject it.
const stopping: List<Move> = [:request(0), :cancel, :end(:complete), :end(:error)]
const racers = flowing + stopping

// Each race is run at the very start, and again once items have begun to flow.
const openings: List<List<Move>> = [[], [:request(1), pause, :send(3), pause]]

const random_moves = 40

// More than a race's source can have sent.
const leftovers = 4 * random_moves

// How many races have exactly `depth` moves.
pub fn count(depth: RaceDepth) -> Int { openings.size * racers.size.pow(depth) }

// The indexes below `count(depth)` give every order of that many moves.
pub fn race(depth: RaceDepth, index: Int) -> Scenario {
  var moves = copy openings[index % openings.size], choices = index / openings.size
  for _ in 0..depth {
    moves.push(racers[choices % racers.size])
    choices /= racers.size
  }

  Scenario { name: "a race", moves: moves + closing(leftovers) }
}

// A longer race. Its stream is seldom stopped, or it would rarely get deeper than the short ones.
pub fn random_race(seed: Int, index: Int) -> Scenario {
  var rng = random.stream(seed, index), moves = List<Move>()
  for _ in 0..random_moves {
    choices = if rng.below(20) == 0 { stopping } else { flowing }
    moves.push(choices[rng.below(choices.size)])
  }

  Scenario { name: "a random race", moves: moves + closing(leftovers) }
}

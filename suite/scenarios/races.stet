// Scripts in which requests, items, endings and cancels race with each other.
import random
import ../contract { LargestRequest }
import ../driver { Move }
import ../timeline { SourceCount }
import ./moves { closing, pause }
import ./plan { Script }
import ./traffic { Traffic }

// Any deeper, and one source's races couldn't be counted in an Int.
pub type RaceDepth = Int where 0 <= it <= 17

fn flowing(largest: LargestRequest) -> List<Move> {
  [:request(1), :request(2), :request(largest), :send(1), :send(3), :tick, pause]
}

// A request for zero is here because a stage may reject it.
const stopping: List<Move> = [:request(0), :cancel, :end(:complete), :end(:error)]

// Each race is run at the very start, and again once items have begun to flow.
const openings: List<List<Move>> = [[], [:request(1), pause, :send(3), pause]]

const random_moves = 40

// More than a race's source can have sent.
const leftovers = 4 * random_moves

// The moves above, for one number of sources.
pub type Races {
  flowing: List<Move>,
  stopping: List<Move>,
  racers: List<Move>,
  openings: List<List<Move>>,
  closing: List<Move>,
}

pub fn Races.new(sources: SourceCount, largest: LargestRequest) -> Races {
  // With more than two sources, bursts are left to the openings and the random races. Racing them
  // too would take twice as long.
  racers = (flowing(largest) + stopping).filter(move => sources <= 2 or move != :send(3))
  together = Traffic.together(sources)
  Races {
    flowing: for_each_source(flowing(largest), sources),
    stopping: for_each_source(stopping, sources),
    racers: for_each_source(racers, sources),
    openings: openings.map(opening => together.spread(opening)),
    closing: together.spread(closing(leftovers)),
  }
}

// Each source's moves race by themselves.
fn for_each_source(moves: [Move], sources: SourceCount) -> List<Move> {
  if sources == 1 { return copy moves }
  moves.flat_map(move => match move {
    :send(count) => List.filled_by(sources, at => Move.send_from(at + 1, count))
    :end(ending) => List.filled_by(sources, at => Move.end_source(at + 1, ending))
    else => [move]
  })
}

// How many races have exactly `depth` moves.
pub fn Races.count(self, depth: RaceDepth) -> Int { @openings.size * @racers.size.pow(depth) }

// The indexes below `count(depth)` give every order of that many moves.
pub fn Races.race(self, depth: RaceDepth, index: Int) -> Script {
  var moves = copy @openings[index % @openings.size], choices = index / @openings.size
  for _ in 0..depth {
    moves.push(@racers[choices % @racers.size])
    choices /= @racers.size
  }

  Script { name: "a race", moves: moves + @closing }
}

// A longer race. Its stream is seldom stopped, or it would rarely get deeper than the short ones.
pub fn Races.random_race(self, seed: Int, index: Int) -> Script {
  var rng = random.stream(seed, index), moves = List<Move>()
  for _ in 0..random_moves {
    choices = if rng.below(20) == 0 { @stopping } else { @flowing }
    moves.push(choices[rng.below(choices.size)])
  }

  Script { name: "a random race", moves: moves + @closing }
}

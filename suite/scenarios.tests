import ./comparisons
import ./traffic { Traffic }

type Length = Int where 1 <= it <= 20
type Reach = Int where 0 <= it <= 100

fn items_offered(scenario: Scenario) -> Int {
  scenario.moves.sum(move => if move is :send(count) { count } else { 0 })
}

test "a long run offers exactly its reach, unless the contract calls for more" (
  length: Length,
  reach: Reach,
) {
  for run in long_runs(length, reach, 1) { expect items_offered(run) == max(reach, 2 * length) }
  for draw in comparisons.long_draws(reach, Traffic.together(1)) {
    expect items_offered(draw.scenario) == reach and items_offered(draw.control) == reach
  }
}

import ../caps
import ../options { Options }

type Length = Int where 1 <= it <= 20
type Reach = Int where 0 <= it <= 100

fn items_offered(moves: [Move]) -> Int {
  moves.sum(move => if move is :send(count) { count } else { 0 })
}

test "a long run offers exactly its reach, unless the contract calls for more" (
  length: Length,
  reach: Reach,
) {
  plan = Plan(Contract { buffer_size: 0 }, 1, Options { extra_items: length, demand_reach: reach })
  for run in pressing_limits(plan) { expect items_offered(run.moves) == max(reach, 2 * length) }
  for draw in caps.long_draws(plan) {
    expect items_offered(draw.script.moves) == reach and items_offered(draw.control.moves) == reach
  }
}

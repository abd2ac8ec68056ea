// What the sources send in a comparison whose odd requests come at the start.
import ../driver { Move }
import ../scenarios/moves { trickle, trickle_to_end }
import ../scenarios/plan { Plan }
import ../timeline { Amount }

pub data Supply {
  // These follow each request. They're already spread, so that no silent source makes up for them.
  after_request: List<Move>,
  rest: List<Move>,
}

// The short ones make a breach easy to read, and the long one gets past the stage's buffer.
pub fn all(plan: Plan) -> List<Supply> {
  [(0, 3), (2, 3), (0, plan.length)].map(((gap, tail)) => Supply {
    after_request: plan.traffic.spread(trickle(gap)),
    rest: trickle_to_end(tail, plan.plenty()),
  })
}

pub fn Supply.around(self, amounts: [Amount]) -> List<Move> {
  claim every amount in amounts { result.has(:request(amount)) }

  amounts.flat_map(amount => [Move.request(amount)] + @after_request) + @rest
}

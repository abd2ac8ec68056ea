// Requests for zero, in a stage that says that it ignores them. Their control leaves them out.
import ../driver { Move }
import ../scenarios/late
import ../scenarios/moves { trickle_to_end }
import ../scenarios/plan { Plan, Script }
import ./comparison { Comparison }
import ./supplies { Supply }

pub fn at_the_start(plan: Plan, supply: Supply) -> List<Comparison> {
  claim every pair in result { pair.largest == plan.largest() }

  if plan.contract.zero_request != :ignored { return [] }
  moves = supply.around([0, 1, 0, plan.ample_for(plan.length), 0])
  [Comparison(:zeros, plan.scenario(Script { name: "requests for zero", moves }), plan.largest())]
}

pub fn in_mid_stream(plan: Plan) -> List<Comparison> {
  claim every pair in result { pair.largest == plan.largest() }

  if plan.contract.zero_request != :ignored { return [] }
  late.openings(plan).map(opening => {
    moves = opening + [:request(0)] + trickle_to_end(3, plan.plenty())
    scenario = plan.scenario(Script { name: "a late request for zero", moves })
    Comparison(:zeros, scenario, plan.largest())
  })
}

pub fn control_for(moves: [Move]) -> List<Move> { moves.filter(move => move != :request(0)) }

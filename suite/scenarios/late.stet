// A stage may only go wrong after many items, so these try an error and a zero in mid-stream.
import ../driver { Move }
import ./moves { closing, pause, trickle }
import ./plan { Plan, Script }

// After each opening, each busy source fails in turn, and then a zero comes if it's to be rejected.
pub fn errors_and_rejected_zeros(plan: Plan) -> List<Script> {
  var all = List<Script>()
  for opening in openings(plan) {
    for source in plan.traffic.busy {
      moves = opening + [:end_source(source, :error)] + closing(plan.plenty())
      all.push(Script { name: "a late error", moves })
    }

    if plan.contract.zero_request == :rejected {
      moves = opening + [:request(0)] + closing(plan.plenty())
      all.push(Script { name: "a late request for zero", moves })
    }
  }

  all
}

// Each ends with a request, so that there's unmet demand. The first gets past the buffer. The
// others stop at `extra_items`, since the stream may end soon after, even in answer to that last
// request.
pub fn openings(plan: Plan) -> List<List<Move>> {
  appetite: List<Move> = [:request(plan.ample_for(plan.length))]
  items = plan.extra_items
  measured = [Move.request(items * plan.traffic.busy.size)] + trickle(items) + [pause]
  [appetite + trickle(plan.length) + appetite, measured + [:request(1)], measured + appetite]
}

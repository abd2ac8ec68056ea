// A stage may only go wrong after many items, so these try an error and a zero in mid-stream.
import ./comparisons { Comparison, of_zeros }
import ./contract { Contract, LargestRequest }
import ./driver { Move }
import ./report { Scenario }
import ./scenarios { ample_within, closing, pause, trickle }
import ./traffic { Traffic }

// Each busy source fails in turn. A zero that's rejected needs no control, so it's here too.
pub fn endings(
  length: Size,
  extra_items: Size,
  traffic: Traffic,
  contract: Contract,
) -> List<Scenario> {
  var all = List<Scenario>()
  plenty = 4 * length * traffic.sources()
  for opening in openings(length, extra_items, traffic, contract.largest_request) {
    for source in traffic.busy {
      moves = opening + [:end_source(source, :error)] + closing(plenty)
      all.push(traffic.scenario(Scenario { name: "a late error", moves }))
    }

    if contract.zero_request == :rejected {
      moves = opening + [:request(0)] + closing(plenty)
      all.push(traffic.scenario(Scenario { name: "a late request for zero", moves }))
    }
  }

  all
}

pub fn ignored_zeros(
  length: Size,
  extra_items: Size,
  traffic: Traffic,
  contract: Contract,
) -> List<Comparison> {
  claim every pair in result { pair.largest == contract.largest_request }

  var all = List<Comparison>()
  if contract.zero_request != :ignored { return all }
  rest = trickle(3) + [:end(:complete), :wait(4 * length * traffic.sources())]
  for opening in openings(length, extra_items, traffic, contract.largest_request) {
    moves = traffic.spread(opening + [:request(0)] + copy rest)
    all.push(of_zeros(traffic.name("a late request for zero"), moves, contract.largest_request))
  }

  all
}

// Each ends with a request, so that there's unmet demand. The first gets past the buffer. The
// others stop at `extra_items`, since the stream may end soon after, even in answer to that last
// request.
fn openings(
  length: Size,
  extra_items: Size,
  traffic: Traffic,
  largest: LargestRequest,
) -> List<List<Move>> {
  appetite: List<Move> = [:request(ample_within(largest, 4 * length * traffic.sources()))]
  measured = [Move.request(extra_items * traffic.busy.size)] + trickle(extra_items) + [pause]
  [appetite + trickle(length) + appetite, measured + [:request(1)], measured + appetite]
}

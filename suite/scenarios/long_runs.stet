// The scripts whose length `demand_reach` sets.
import ../contract { Contract }
import ../driver { Move }
import ./moves { pause, repeated, trickle }
import ./plan { Plan, Script }

// A stage that filters, groups or multiplies its items takes more than the plan's length to reach
// its limits, so these go on for its reach. A stage may have a separate path for its largest
// request, or for a source that has ended.
pub fn pressing_limits(plan: Plan) -> List<Script> {
  items = max(2 * plan.length, plan.reach)
  pressing_with(:request(plan.ample_for(items)), items, plan.sources())
    + pressing_with(:request(plan.largest()), items, plan.sources())
}

fn pressing_with(request: Move, items: Size, sources: Size) -> List<Script> {
  appetite: List<Move> = [request, pause]
  vanish: List<Move> = [request, :cancel]
  pressure = repeated([pause, :send(2)], items / 2) + repeated([pause, :send(1)], items % 2)
  scripts: List<(Str, List<Move>)> = [
    ("a long burst", appetite + [:send(items)]),
    ("a long backlog", pressure + [request]),
    ("a long stream after a cancel", appetite + [:cancel] + pressure),
    ("a cancel with a long backlog", pressure + vanish),
    ("a cancel with a long backlog and a completion", pressure + [:end(:complete)] + vanish),
    ("a cancel with a long backlog and an error", pressure + [:end(:error)] + vanish),
  ]

  drain: List<Move> = [:end(:complete), :wait(items * sources)]
  scripts.map(((name, moves)) => Script { name, moves: moves + drain })
}

// A stage may only get a request wrong from some size up, and that only shows once it's used up. So
// each of these makes one request, with and without a backlog, and offers twice that many items.
// Nothing else is requested, which could hide the mistake.
pub fn single_requests(plan: Plan) -> List<Script> {
  var scripts = List<Script>()
  for amount in amounts_to_try(plan.contract, plan.reach) {
    for backlog in [0, amount + 1] {
      request: List<Move> = [pause, :request(amount)]
      drain: List<Move> = [pause, :end(:complete), :wait(2 * amount * plan.sources())]
      scripts.push(Script {
        name: "a single request for {amount.with_commas()}",
        moves: trickle(backlog) + request + trickle(2 * amount - backlog) + drain,
      })
    }
  }

  scripts
}

// The races only use up requests for 1 and 2. One less than the buffer is the most that leaves a
// full one with something to keep back.
fn amounts_to_try(contract: Contract, reach: Size) -> List<Size> {
  top = min(reach / 2, contract.largest_request)
  var amounts: List<Size> = [top], power: Size = 2
  while power < top {
    if power > 2 { amounts.push(power) }
    amounts.push_unique(power + 1)
    power *= 2
  }

  if contract.buffer_size is some(size) and size > 0 {
    amounts.push_unique(min(size - 1, contract.largest_request))
  }

  amounts.filter(amount => amount > 0).sorted()
}

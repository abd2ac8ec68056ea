// The subscribers that the suite plays, as lists of moves.
import ./contract { Contract, LargestRequest }
import ./driver { Move }
import ./report { Scenario }
import ./timeline { Amount, SourceCount, unbounded }

// More items than a scenario can use, though several such requests still add up within 32 bits.
pub const ample: Amount = 100_000_000

// `ample` could take millions of small requests, so those only add up to what a scenario needs.
pub fn ample_within(largest: LargestRequest, needed: Size) -> Amount {
  min(ample, max(largest, needed))
}

// Long enough for a stage to react. It's bounded because some stages never stop delivering.
pub const pause: Move = :wait(8)

// Draws out up to `items` that the stage still holds, ends the source, and prods the stage after
// its ending. Many faults only show here.
pub fn closing(items: Size) -> List<Move> {
  drain: List<Move> = [pause, :request(items), pause, :send(2), :end(:complete), :wait(items)]
  drain + [:request(1), :tick, :cancel, pause]
}

// The long scenarios. `length` is more items than the stage's buffer and allowance can absorb.
pub fn subscribers(length: Size, sources: SourceCount) -> List<Scenario> {
  plenty = 4 * length * sources
  appetite: List<Move> = [:request(plenty), pause]
  sip: List<Move> = [:request(1), pause]
  pressure = repeated([pause, :send(2)], length)
  scripts: List<(Str, List<Move>)> = [
    ("a demanding subscriber, with a steady source", appetite + pressure),
    ("a demanding subscriber, with bursts", appetite + repeated([:send(length), :wait(length)], 3)),
    ("a subscriber whose requests accumulate", repeated([:request(1)], length) + pressure),
    ("a stingy subscriber", repeated(sip + [:send(2)], length)),
    ("a subscriber that never asks", pressure),
    ("a subscriber that asks once", sip + pressure),
    ("a completion behind a full buffer", pressure + [:end(:complete)] + repeated(sip, length)),
    ("an error behind a full buffer", pressure + [:end(:error)] + repeated(sip, length)),
    ("a subscriber that vanishes in a burst", appetite + [:send(length), :cancel] + pressure),
    ("a subscriber that vanishes as the buffer drains", pressure + [:request(plenty), :cancel]),
  ]

  scripts.map(((name, moves)) => Scenario { name, moves: moves + closing(plenty) })
}

// A stage that filters, groups or multiplies its items takes more than `length` of them to reach
// its limits, so these go on for `reach`. A stage may have a separate path for its largest
// request, or for a source that has ended.
pub fn long_runs(
  length: Size,
  reach: Size,
  sources: SourceCount,
  largest: LargestRequest = unbounded,
) -> List<Scenario> {
  items = max(2 * length, reach)
  long_runs_with(:request(ample_within(largest, 4 * items * sources)), items, sources)
    + long_runs_with(:request(largest), items, sources)
}

fn long_runs_with(request: Move, items: Size, sources: SourceCount) -> List<Scenario> {
  appetite: List<Move> = [request, pause]
  vanish: List<Move> = [request, :cancel]
  pressure = repeated([pause, :send(2)], items / 2) + repeated([pause, :send(1)], items % 2)
  scripts: List<(Str, List<Move>)> = [
    ("a long burst", appetite + [:send(items)]),
    ("a long backlog", pressure + [request]),
    ("a long stream after a cancel", appetite + [:cancel] + pressure),
    ("a cancel with a long backlog", pressure + vanish),
    ("a cancel with a long backlog and a completion", pressure + [:end(:complete)] + vanish),
    ("a cancel with a long backlog and an error", pressure + [:end(:error)] + vanish),
  ]

  drain: List<Move> = [:end(:complete), :wait(items * sources)]
  scripts.map(((name, moves)) => Scenario { name, moves: moves + drain })
}

// A stage may only get a request wrong from some size up, and that only shows once it's used up. So
// each of these makes one request, with and without a backlog, and offers twice that many items.
// Nothing else is requested, which could hide the mistake.
pub fn single_requests(contract: Contract, reach: Size, sources: SourceCount) -> List<Scenario> {
  var scenarios = List<Scenario>()
  for amount in amounts_to_try(contract, reach) {
    for backlog in [0, amount + 1] {
      request: List<Move> = [pause, :request(amount)]
      drain: List<Move> = [pause, :end(:complete), :wait(2 * amount * sources)]
      scenarios.push(Scenario {
        name: "a single request for {amount.with_commas()}",
        moves: trickle(backlog) + request + trickle(2 * amount - backlog) + drain,
      })
    }
  }

  scenarios
}

// The races only use up requests for 1 and 2. One less than the buffer is the most that leaves a
// full one with something to keep back.
fn amounts_to_try(contract: Contract, reach: Size) -> List<Size> {
  top = min(reach / 2, contract.largest_request)
  var amounts: List<Size> = [top], power: Size = 2
  while power < top {
    if power > 2 { amounts.push(power) }
    amounts.push_unique(power + 1)
    power *= 2
  }

  if contract.buffer_size is some(size) and size > 0 {
    amounts.push_unique(min(size - 1, contract.largest_request))
  }

  amounts.filter(amount => amount > 0).sorted()
}

// One item at a time, so that a stage takes the same input however much it asks for.
pub fn trickle(items: Size) -> List<Move> {
  claim every move in result { move is not :request(_) }

  repeated([pause, :send(1)], items)
}

pub fn repeated(moves: [Move], times: Size) -> List<Move> {
  claim every move in result { moves.has(move) }

  var all = List<Move>()
  for _ in 0..times { all.extend(moves) }
  all
}

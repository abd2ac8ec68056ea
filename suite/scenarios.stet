// The subscribers that the suite plays, as lists of moves.
import ./contract { LargestRequest }
import ./driver { Move }
import ./report { Scenario }
import ./timeline { Amount, SourceCount, unbounded }

// More items than a scenario can use, though several such requests still add up within 32 bits.
pub const ample: Amount = 100_000_000

// `ample` could take millions of small requests, so those only add up to what a scenario needs.
pub fn ample_within(largest: LargestRequest, needed: Size) -> Amount {
  min(ample, max(largest, needed))
}

// Long enough for a stage to react. It's bounded because some stages never stop delivering.
pub const pause: Move = :wait(8)

// Draws out up to `items` that the stage still holds, ends the source, and prods the stage after
// its ending. Many faults only show here.
pub fn closing(items: Size) -> List<Move> {
  drain: List<Move> = [pause, :request(items), pause, :send(2), :end(:complete), :wait(items)]
  drain + [:request(1), :tick, :cancel, pause]
}

// The long scenarios. `length` is more items than the stage's buffer and allowance can absorb.
pub fn subscribers(length: Size, sources: SourceCount) -> List<Scenario> {
  plenty = 4 * length * sources
  appetite: List<Move> = [:request(plenty), pause]
  sip: List<Move> = [:request(1), pause]
  pressure = repeated([pause, :send(2)], length)
  scripts: List<(Str, List<Move>)> = [
    ("a demanding subscriber, with a steady source", appetite + pressure),
    ("a demanding subscriber, with bursts", appetite + repeated([:send(length), :wait(length)], 3)),
    ("a subscriber whose requests accumulate", repeated([:request(1)], length) + pressure),
    ("a stingy subscriber", repeated(sip + [:send(2)], length)),
    ("a subscriber that never asks", pressure),
    ("a subscriber that asks once", sip + pressure),
    ("a completion behind a full buffer", pressure + [:end(:complete)] + repeated(sip, length)),
    ("an error behind a full buffer", pressure + [:end(:error)] + repeated(sip, length)),
    ("a subscriber that vanishes in a burst", appetite + [:send(length), :cancel] + pressure),
    ("a subscriber that vanishes as the buffer drains", pressure + [:request(plenty), :cancel]),
  ]

  scripts.map(((name, moves)) => Scenario { name, moves: moves + closing(plenty) })
}

// A stage that filters, groups or multiplies its items takes more than `length` of them to reach
// its limits, so these go on for `reach`. A stage may have a separate path for its largest
// request, or for a source that has ended.
pub fn long_runs(
  length: Size,
  reach: Size,
  sources: SourceCount,
  largest: LargestRequest = unbounded,
) -> List<Scenario> {
  items = max(2 * length, reach)
  long_runs_with(:request(ample_within(largest, 4 * items * sources)), items, sources)
    + long_runs_with(:request(largest), items, sources)
}

fn long_runs_with(request: Move, items: Size, sources: SourceCount) -> List<Scenario> {
  appetite: List<Move> = [request, pause]
  vanish: List<Move> = [request, :cancel]
  pressure = repeated([pause, :send(2)], items / 2) + repeated([pause, :send(1)], items % 2)
  scripts: List<(Str, List<Move>)> = [
    ("a long burst", appetite + [:send(items)]),
    ("a long backlog", pressure + [request]),
    ("a long stream after a cancel", appetite + [:cancel] + pressure),
    ("a cancel with a long backlog", pressure + vanish),
    ("a cancel with a long backlog and a completion", pressure + [:end(:complete)] + vanish),
    ("a cancel with a long backlog and an error", pressure + [:end(:error)] + vanish),
  ]

  drain: List<Move> = [:end(:complete), :wait(items * sources)]
  scripts.map(((name, moves)) => Scenario { name, moves: moves + drain })
}

pub fn repeated(moves: [Move], times: Size) -> List<Move> {
  claim every move in result { moves.has(move) }

  var all = List<Move>()
  for _ in 0..times { all.extend(moves) }
  all
}

// How long a default check of a small join takes, on the real clock.
import demand { Contract }
import /demo/merge { Merge }

fn passes_within(sources: Size, limit: Duration) -> Bool {
  state = Merge { running: List.filled_by(sources, at => at + 1) }
  join = demand.number_join(sources, Contract { buffer_size: sources }, state, Merge.step)
  start = Clock.monotonic()
  outcome = demand.check_join(join).outcome()
  taken = Clock.monotonic() - start
  Console.print("{sources} sources: {outcome.name} in {taken}")
  outcome == :passed and taken < limit
}

fn main() -> u8 {
  if passes_within(2, 10s) and passes_within(4, 30s) { 0 } else { 1 }
}

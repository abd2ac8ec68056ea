// How long a default check of a small stage takes, on the real clock. The prover can't read `check`
// in a script that only calls `check_join`, so keep both.
import demand { Contract, Report }
import /demo/merge { Merge }
import /demo/relay { Relay }

fn check_with(sources: Size) -> Report {
  if sources == 1 { return demand.check(Relay {}.stage()) }
  state = Merge { running: List.filled_by(sources, at => at + 1) }
  contract = Contract { buffer_size: sources }
  demand.check_join(demand.number_join(sources, contract, state, Merge.step))
}

fn passes_within(sources: Size, limit: Duration) -> Bool {
  start = Clock.monotonic()
  outcome = check_with(sources).outcome()
  taken = Clock.monotonic() - start
  Console.print("With {sources}: {outcome.name} in {taken}")
  outcome == :passed and taken < limit
}

fn main() -> u8 {
  if passes_within(1, 5s) and passes_within(2, 10s) and passes_within(4, 30s) { 0 } else { 1 }
}

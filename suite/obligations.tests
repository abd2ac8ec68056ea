import ./contract { Promises }
import ./timeline { Crash }

test "an empty timeline exercises nothing" {
  expect each(Obligation.all).judge(Contract { buffer_size: 0 }, []) == :unexercised
}

test "an obligation applies unless the contract leaves it out" {
  obligation = each(Obligation.all)
  expect obligation.applies(Contract { buffer_size: 0 }, sources: 2)
  expect obligation.applies(Contract { buffer_size: 0 }) == (obligation != :no_starvation)

  lenient = Contract { buffer_size: none, promises: Promises { no_loss: false } }
  expect obligation.applies(lenient, sources: 2) == (obligation is not :within_buffer | :no_loss)
}

table promises_without(obligation: Obligation) -> Promises? {
  :in_order            => Promises { in_order: false }
  :no_duplicates       => Promises { no_duplicates: false }
  :no_loss             => Promises { no_loss: false }
  :no_invention        => Promises { no_invention: false }
  :forwards_completion => Promises { forwards_completion: false }
  :forwards_errors     => Promises { forwards_errors: false }
  :releases_source     => Promises { releases_source: false }
  :no_starvation       => Promises { no_starvation: false }
  else                 => none
}

test "a promise that's turned off only leaves out its own obligation" {
  for obligation in Obligation.all {
    promises = promises_without(obligation) else continue
    contract = Contract { buffer_size: 0, promises }
    expect Obligation.all.filter(other => not other.applies(contract, sources: 2)) == [obligation]
  }
}

test "each kind of crash is a breach" {
  events: List<Event> = [:started(1), :crashed(each(Crash.all))]
  expect Obligation.no_crash.judge(Contract { buffer_size: 0 }, events) is :broken(1, _)
}

test "any timeline can be judged, and a breach is inside it" (terms: Contract, events: [Event]) {
  for obligation in Obligation.all {
    if obligation.judge(terms, events) is :broken(at, _) { expect at < events.size }
  }
}

// A stage doesn't pass what it didn't show.
import demand { Contract, Input, Obligation, Output, Promises, unbounded }
import ./helpers/counter { Counter }
import ./helpers/searches { races_of_two }
import ./helpers/sieve { Sieve }

test "a stage that never ends hasn't shown that it ends only once" {
  report = demand.check(Counter { last: unbounded }.stage(), races_of_two)
  expect report.outcome() == :inconclusive
  expect Obligation.all.filter(each => report.verdict(each) == :unexercised) == [:single_ending]
}

fn silent(edit _state: Int, _input: Input<Int>) -> List<Output<Int>> { [] }

test "a stage that does nothing is only credited with not crashing" {
  report = demand.check(demand.number_stage(Contract { buffer_size: 0 }, 0, silent), races_of_two)
  expect Obligation.all.filter(each => report.verdict(each) is :passed(_)) == [:no_crash]
  expect report.failures() == [:no_stall, :forwards_completion, :forwards_errors, :releases_source]
}

fn black_hole(edit sieve: Sieve, input: Input<Int>) -> List<Output<Int>> {
  if input is :item(_) { [] } else { sieve.step(input) }
}

test "a stage that breaks no rule because it delivers nothing doesn't pass" {
  contract = Contract { buffer_size: 0, promises: Promises { no_loss: false } }
  stage = demand.number_stage(contract, Sieve { kind: :drop_excess }, black_hole)
  report = demand.check(stage, races_of_two)
  expect report.outcome() == :inconclusive
  unshown: List<Obligation> = [:within_demand, :no_overflow, :stops_on_cancel, :within_buffer]
  expect unshown.all(obligation => report.verdict(obligation) == :unexercised)
}

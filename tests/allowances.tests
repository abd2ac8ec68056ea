// Stages that still have items in flight at a cancel.
import demand { Contract, Input, Output }
import ./helpers/buffer { Buffer }
import ./helpers/link { Link }
import ./helpers/searches { no_races, no_races_or_reach, races_of_two }

test "a slow link passes with its true allowance, and fails with one less" {
  in_flight = each(1, 3)
  contract = Contract { buffer_size: 3, cancel_allowance: in_flight, max_delay: 6 }
  var stage = demand.number_stage(contract, Link { period: 6 }, Link.step(_, _, in_flight))
  expect demand.check(stage).outcome() == :passed

  stage.contract.cancel_allowance -= 1
  expect demand.check(stage, races_of_two).failures() == [:stops_on_cancel]
}

test "a large allowance is reached too" {
  contract = Contract { buffer_size: 900, cancel_allowance: 899 }
  link = Link { buffer: Buffer { capacity: 900 } }
  expect demand.check(demand.number_stage(contract, link, Link.step(_, _, 900)), races_of_two)
      .failures()
    == [:stops_on_cancel]
}

fn deaf(edit buffer: Buffer, input: Input<Int>) -> List<Output<Int>> {
  if input is :cancel and not buffer.is_done { [:cancel] } else { buffer.step(input) }
}

test "an allowance is outrun even if it's far larger than the buffer" {
  stage = demand.number_stage(Contract { buffer_size: 3, cancel_allowance: 1000 }, Buffer {}, deaf)
  expect demand.check(stage, no_races_or_reach).failures() == [:stops_on_cancel]
}

test "a breach that comes early in a long run is still cut down" {
  stage = demand.number_stage(Contract { buffer_size: 3, cancel_allowance: 20 }, Buffer {}, deaf)
  report = demand.check(stage, no_races)
  expect report.verdict(:stops_on_cancel) is :failed(breach) and breach.scenario.moves.size <= 15
}

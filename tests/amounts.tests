// Stages that get requests for 1 and 2 right, and larger ones wrong.
import demand { Contract, Input, Obligation, Options, Output, Stage, unbounded }
import ./buffer { Buffer }
import ./readme { Relay }

type Misreading = quarter_more | unbounded_above_2 | one_more_from_1000 | eighth_less | rounded_down

fn Misreading.of(self, amount: Int) -> Int {
  match self {
    :quarter_more => amount.checked_add(amount / 4) else unbounded
    :unbounded_above_2 if amount > 2 => unbounded
    :one_more_from_1000 if amount >= 1000 => amount.checked_add(1) else unbounded
    :eighth_less => amount - amount / 8
    :rounded_down if amount >= 16 => amount - amount % 16
    else => amount
  }
}

fn misreads(edit relay: Relay, input: Input<Int>, misreading: Misreading) -> List<Output<Int>> {
  relay.step(if input is :request(amount) { :request(misreading.of(amount)) } else { input })
}

table broken_by(misreading: Misreading) -> Obligation {
  :quarter_more or :unbounded_above_2 or :one_more_from_1000 => :within_demand
  :eighth_less or :rounded_down                              => :no_stall
}

test "a relay that passes on too much or too little fails" {
  misreading = each(Misreading.all)
  contract = Contract { buffer_size: 0, largest_request: each(unbounded, 2_147_483_647) }
  stage = demand.number_stage(contract, Relay {}, misreads(_, _, misreading))
  expect demand.check(stage).verdict(broken_by(misreading)) is :failed(breach)
    and demand.play(stage, breach.scenario.moves) == breach.timeline
}

// Answers a request for `from` or more with all that it holds.
fn flushes(edit buffer: Buffer, input: Input<Int>, from: Int) -> List<Output<Int>> {
  if input is :request(amount) and amount >= from {
    buffer.wanted = max(buffer.wanted, buffer.queue.size - amount)
  }

  buffer.step(input)
}

test "a buffer of 16 passes, unless it answers a request above 2 with all that it holds" {
  sound = Buffer { capacity: 16 }.stage()
  expect demand.check(sound).outcome() == :passed
  expect demand.check(Stage { ..sound, step: flushes(_, _, 3) }).failures() == [:within_demand]
}

// Stages that get requests for 1 and 2 right, and larger ones wrong.
import demand { Contract, Input, Obligation, Options, Output, Scenario, Stage, unbounded }
import /demo/relay as readme_relay { Relay }
import ./helpers/buffer { Buffer }
import ./helpers/searches { no_races, no_races_or_reach, races_of_two }

type Misreading = quarter_more | unbounded_above_2 | one_more_from_1000 | eighth_less | rounded_down

fn Misreading.of(self, amount: Int) -> Int {
  match self {
    :quarter_more => amount.checked_add(amount / 4) else unbounded
    :unbounded_above_2 if amount > 2 => unbounded
    :one_more_from_1000 if amount >= 1000 => amount.checked_add(1) else unbounded
    :eighth_less => amount - amount / 8
    :rounded_down if amount >= 16 => amount - amount % 16
    else => amount
  }
}

fn misreads(edit relay: Relay, input: Input<Int>, misreading: Misreading) -> List<Output<Int>> {
  relay.step(if input is :request(amount) { :request(misreading.of(amount)) } else { input })
}

table broken_by(misreading: Misreading) -> Obligation {
  :quarter_more or :unbounded_above_2 or :one_more_from_1000 => :within_demand
  :eighth_less or :rounded_down                              => :no_stall
}

test "a relay that passes on too much or too little fails" {
  misreading = each(Misreading.all)
  contract = Contract { buffer_size: 0, largest_request: each(unbounded, 2_147_483_647) }
  stage = demand.number_stage(contract, Relay {}, misreads(_, _, misreading))
  expect demand.check(stage).verdict(broken_by(misreading)) is :failed(breach)
    and demand.play(stage, breach.scenario.moves) == breach.timeline
}

fn adds_one_at(edit relay: Relay, input: Input<Int>, amount: Int) -> List<Output<Int>> {
  relay.step(if input == :request(amount) { :request(amount + 1) } else { input })
}

test "a mistake at just one amount is found if that amount is tried" {
  (amount, name, reason) = each(
    (17, "a single request for 17", "delivered 18 in all, against requests for 17"),
    (2_500, "a single request for 2,500", "delivered 2501 in all, against requests for 2500"),
  )

  report = demand.check(Stage { ..Relay {}.stage(), step: adds_one_at(_, _, amount) })
  expect report.failures() == [:within_demand]
  expect report.verdict(:within_demand) is :failed(breach)
    and breach.scenario.name == name
    and breach.reason == reason
}

test "it passes if that amount isn't tried" {
  stage = Stage { ..Relay {}.stage(), step: adds_one_at(_, _, each(18, 2_501)) }
  expect demand.check(stage).outcome() == :passed
}

// Answers a request for `from` or more with all that it holds.
fn flushes(edit buffer: Buffer, input: Input<Int>, from: Int) -> List<Output<Int>> {
  if input is :request(amount) and amount >= from {
    buffer.wanted = max(buffer.wanted, buffer.queue.size - amount)
  }

  buffer.step(input)
}

test "a buffer of 16 passes, unless it answers a request above 2 with all that it holds" {
  sound = Buffer { capacity: 16 }.stage()
  expect demand.check(sound).outcome() == :passed
  expect demand.check(Stage { ..sound, step: flushes(_, _, 3) }).failures() == [:within_demand]
}

type Reach = Int where 2 <= it <= 600
type Largest = Int where 1 <= it <= 400
type Slip = Int where -3 <= it <= 3
type Capacity = Int where 2 <= it <= 200

fn slips(edit relay: Relay, input: Input<Int>, from: Int, slip: Int) -> List<Output<Int>> {
  :request(amount) = input else return relay.step(input)
  if amount < from { return relay.step(input) }
  relay.step(:request(max(amount.checked_add(slip) else unbounded, 0)))
}

test "a relay fails just if it gets its requests wrong, from any size up to half the reach" (
  demand_reach: Reach,
  limit: Largest?,
  below_top: u8,
  slip: Slip,
) {
  largest_request = limit else unbounded
  from = max(min(demand_reach / 2, largest_request) - below_top, 1)
  contract = Contract { buffer_size: 0, largest_request }
  stage = demand.number_stage(contract, Relay {}, slips(_, _, from, slip))
  failures = demand.check(stage, Options { ..no_races, extra_items: 1, demand_reach }).failures()
  expect failures.has(:within_demand) == (slip > 0)
  expect failures.has(:no_stall) == (slip < 0)
}

test "a buffer fails if it empties itself at any request that's too small for that" (
  capacity: Capacity,
  below_top: u8,
) {
  from = max(capacity - 1 - below_top, 1)
  stage = Stage { ..Buffer { capacity }.stage(), step: flushes(_, _, from) }
  expect demand.check(stage, Options { ..no_races_or_reach, extra_items: 1 }).failures()
    == [:within_demand]
}

fn misreads_777(edit buffer: Buffer, input: Input<Int>) -> List<Output<Int>> {
  buffer.step(if input is :request(777) { :request(778) } else { input })
}

test "the caller's own scenarios are judged too" {
  stage = demand.number_stage(Contract { buffer_size: 3 }, Buffer {}, misreads_777)
  scenario = Scenario { name: "777", moves: [:request(777), :send(800)] }
  expect demand.check(stage, races_of_two).outcome() == :passed
  expect demand.check(stage, Options { ..races_of_two, scenarios: [scenario] }).failures()
    == [:within_demand]
}

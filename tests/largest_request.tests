// Stages that declare the largest request that their subscriber can make.
import demand {
  Contract, Input, Join, JoinInput, JoinOutput, Limits, Options, Origin, Output, RequestTooLarge,
  Scenario, Stage, unbounded,
}
import sim
import /demo/merge as readme_merge { Merge }
import /demo/relay as readme_relay { Relay }
import ./helpers/buffer { Buffer }
import ./helpers/joins { merge }
import ./helpers/largest { limited, max_i32, short_search }
import ./helpers/latest { latest }

const fits = Scenario { name: "fits", moves: [:request(max_i32)] }
const too_big = Scenario { name: "too big", moves: [:request(1), :request(max_i32 + 1)] }

test "an author's scenario with too large a request is refused" {
  expect demand.check(limited(Relay {}.stage()), Options {
    scenarios: [fits, too_big],
  }) fails RequestTooLarge {
    scenario: "too big",
    amount: 2_147_483_648,
    largest_request: 2_147_483_647,
  }
}

test "a refusal gives the first such scenario and amount, before anything is played" {
  var join = merge(2)
  join.contract.largest_request = 5
  join.make_item = unmakeable
  scenarios: List<Scenario> = [
    Scenario { name: "a", moves: [:request(5), :request(0), :send(1)] },
    Scenario { name: "b", moves: [:cancel, :request(7), :request(6), :request(9)] },
    too_big,
  ]

  expect demand.check_join(join, Options { scenarios }) fails RequestTooLarge {
    scenario: "b",
    amount: 7,
    largest_request: 5,
  }
}

fn unmakeable(_item: demand.Origin) -> demand.Origin { panic("a scenario was played") }

test "a refusal is printed with its scenario, its amount and the limit" {
  refusal = RequestTooLarge { scenario: "too big", amount: max_i32 + 1, largest_request: max_i32 }
  expect "{refusal}"
    == `the scenario "too big" requests 2,147,483,648, but Contract.largest_request is 2,147,483,647`
}

fn refusal_of(join: Join<Merge, Origin, Origin>, options: Options) -> Text {
  _ = demand.check_join(join, options) catch refusal { return "{refusal}" }
  "it wasn't refused"
}

test "a check is refused for its sources, then for its steps, and only then for a request" {
  contract = Contract { buffer_size: 2, largest_request: 5 }
  join = demand.number_join(2, contract, Merge {}, Merge.step)
  options = Options { scenarios: [Scenario { name: "mine", moves: [:request(6)] }] }
  few_steps = Options { ..options, max_steps: 100 }
  expect refusal_of(Join { ..join, sources: 5 }, few_steps)
    == "a join has two to four sources, but this one has 5"
  expect refusal_of(join, few_steps)
    == "this contract or its demand_reach takes 576 steps, but Options.max_steps is 100"
  expect demand.check_join(join, options) fails RequestTooLarge { .. }
}

test "moves that are played by themselves are played as given" {
  sim.allow_panics(1)
  expect demand.play(limited(Relay {}.stage()), too_big.moves) == [
    :started(1),
    :requested(1),
    :requested_source(1, 1),
    :requested(2_147_483_648),
    :crashed(:panicked),
  ]
}

test "a relay passes if it declares its limit, even with a scenario that requests just that" {
  expect demand.check(limited(Relay {}.stage())).outcome() == :passed
  expect demand.check(limited(Relay {}.stage()), Options { scenarios: [fits] }).outcome() == :passed
}

test "a relay fails if it keeps its limit to itself" {
  sim.allow_panics(1)
  stage = Stage { ..limited(Relay {}.stage()), contract: Relay {}.stage().contract }
  expect demand.check(stage).failures() == [:no_overflow, :no_crash]
}

test "the largest request itself is made" {
  sim.allow_panics(2)
  stage = limited(limited(Relay {}.stage(), max_i32 - 1))
  expect demand.check(stage).verdict(:no_crash) is :failed(breach)
    and breach.scenario.moves.has(:request(max_i32))
    and demand.play(stage, breach.scenario.moves) == breach.timeline
}

fn passes_on_at_most(edit state: Relay, input: Input<Int>, cap: Int) -> List<Output<Int>> {
  state.step(if input is :request(amount) { :request(min(amount, cap)) } else { input })
}

test "a cap on each request is still found" {
  stage =
    limited(Stage { ..Relay {}.stage(), step: passes_on_at_most(_, _, 1000) }, each(max_i32, 1023))
  expect demand.check(stage).failures() == [:no_overflow, :no_stall]
}

fn takes_255_as_unbounded(edit state: Relay, input: Input<Int>) -> List<Output<Int>> {
  state.step(if input is :request(255) { :request(unbounded) } else { input })
}

test "the largest request doesn't lift the limit on demand" {
  stage = limited(Stage { ..Relay {}.stage(), step: takes_255_as_unbounded }, 255)
  expect demand.check(stage, short_search).failures() == [:within_demand]
}

test "a stage may request more of its source than its own largest request" {
  expect demand.check(limited(latest())).outcome() == :passed
}

test "a stage isn't blamed for dropping what a small request's control had no demand for" {
  expect demand.check(limited(latest(), each(1, 2, 3, 7, 40, 100)), short_search).outcome()
    == :passed
}

test "a request for zero is judged under any limit" {
  stage = limited(Buffer { fault: :zero_means_pause }.stage(), each(1, 255, max_i32))
  expect demand.check(stage, short_search).failures()
    == [:zero_request, :no_stall, :forwards_completion]
}

test "the report has one more line, directly under the outcome" {
  usual = "{demand.check(Relay {}.stage())}"
  expect "{demand.check(limited(Relay {}.stage()))}" == usual.replace(
    "Outcome: passed\n",
    "Outcome: passed\nNo request was larger than 2,147,483,647.\n",
  )
}

test "a failed report has that line too" {
  report = demand.check(limited(Buffer { fault: :ignores_cancel }.stage(), 1), short_search)
  expect "{report}".starts_with("Outcome: failed\nNo request was larger than 1.\n\n")
}

test "the unbounded request limits nothing" {
  usual = "{demand.check(Relay {}.stage())}"
  expect not usual.contains("No request")
    and "{demand.check(limited(Relay {}.stage(), unbounded))}" == usual
}

fn merges_in_u32(edit state: Merge, input: JoinInput<Origin>) -> List<JoinOutput<Origin>> {
  if input is :request(amount) and amount > 4_294_967_295 { panic("too large a request") }
  state.step(input)
}

test "a join may declare its largest request" {
  set_time_limit(120s)
  contract = Contract { buffer_size: 2, largest_request: 4_294_967_295 }
  report = demand.check_join(demand.number_join(2, contract, Merge {}, merges_in_u32))
  expect "{report}".starts_with("Outcome: passed\nNo request was larger than 4,294,967,295.\n\n")
}

test "a stage isn't blamed if a sum takes more than its limits allow" {
  options = Options { ..short_search, limits: Limits { outputs: 1000 } }
  expect demand.check(limited(Relay {}.stage(), each(1, 65_535)), options).outcome() == :passed
}

// Answers each request at once, from the numbers 1 to 2,000.
fn counts_to_2000(edit count: Int, input: Input<Int>) -> List<Output<Int>> {
  if input is :cancel { count = 2000 }
  :request(amount) = input else return []
  var outputs = List<Output<Int>>()
  for _ in 0..min(amount, 2000 - count) {
    count += 1
    outputs.push(:item(count))
    if count == 2000 { outputs.push(:complete) }
  }

  outputs
}

test "a stage that takes many small requests to reach its ending can pass" {
  stage = demand.number_stage(Contract.without_source(), 0, counts_to_2000)
  expect demand.check(limited(stage, each(1, 16, 1500, 5000)), short_search).outcome() == :passed
}

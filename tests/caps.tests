// Stages that cap their demand. A cap doesn't wrap around, so it only shows once it's used up.
import demand {
  Contract, Input, Limits, Obligation, Options, Output, Promises, Scenario, Stage, unbounded,
}
import ./helpers/searches { races_of_one }

type Capped =
  | count              // It only asks its source for what its count has room for.
  | each_request       // It shrinks each request, and forgets the rest.
  | bounded_requests   // The same, but it passes an unbounded one on.
  | unbounded_request  // It only shrinks an unbounded one.
  | deliveries         // It passes each request on, and drops what its count has no room for.
  | stream             // It stops after so many items, however they were requested.

data CappedRelay { capped: Capped, cap: Int, wanted: Int = 0, is_done: Bool = false }

fn CappedRelay.stage(self) -> Stage<CappedRelay, Int, Int> {
  demand.number_stage(Contract { buffer_size: 0 }, self, CappedRelay.step)
}

fn CappedRelay.step(edit self, input: Input<Int>) -> List<Output<Int>> {
  if @is_done { return [] }
  @is_done = input is :cancel | :complete | :error
  match input {
    :start | :tick => []
    :request(amount) => [:request(@pass_on(amount))]
    :cancel => [:cancel]
    :item(_) if @capped == :deliveries and @wanted == 0 => []
    :item(number) => {
      if @capped != :stream { @wanted -= 1 }
      [:item(number)]
    }
    :complete => [:complete]
    :error => [:error]
  }
}

fn CappedRelay.pass_on(edit self, amount: Int) -> Int {
  counted = min(amount, @cap - @wanted)
  @wanted += counted
  match @capped {
    :count | :stream => counted
    :each_request => min(amount, @cap)
    :bounded_requests => if amount == unbounded { amount } else { min(amount, @cap) }
    :unbounded_request => if amount == unbounded { @cap } else { amount }
    :deliveries => amount
  }
}

test "a count that's capped at 255, or requests at 1,000, fail with the default options" {
  relay =
    each(CappedRelay { capped: :count, cap: 255 }, CappedRelay { capped: :each_request, cap: 1000 })
  report = demand.check(relay.stage())
  expect report.failures() == [:no_overflow, :no_stall]
  expect report.verdict(:no_overflow) is :failed(breach)
    and breach.timeline[..breach.at].count(event => event is :delivered(_)) == relay.cap
    and breach.timeline[breach.at] == :deadline
    and demand.play(relay.stage(), breach.scenario.moves) == breach.timeline
}

test "a cap is found whether or not it applies to an unbounded request" {
  relay = CappedRelay { capped: each(Capped.bounded_requests, Capped.unbounded_request), cap: 4096 }
  expect demand.check(relay.stage(), races_of_one).failures() == [:no_overflow, :no_stall]
}

test "a cap that drops items is found if the stage promised to lose none" {
  var stage = CappedRelay { capped: :deliveries, cap: 255 }.stage()
  expect demand.check(stage, races_of_one).failures() == [:no_overflow, :no_stall, :no_loss]

  // From outside, this is a filter, though one that doesn't request again what it drops.
  stage.contract.promises = Promises { no_loss: false }
  expect demand.check(stage, races_of_one).failures() == [:no_stall]
}

test "a stall that small requests don't cure isn't blamed on overflow" {
  expect demand.check(CappedRelay { capped: :stream, cap: 1000 }.stage(), races_of_one).failures()
    == [:no_stall]
}

test "a cap is found up to the reach, and no further" {
  options = Options { ..races_of_one, demand_reach: 600 }
  expect demand.check(CappedRelay { capped: :count, cap: 600 }.stage(), options).failures()
    == [:no_overflow, :no_stall]
  expect demand.check(CappedRelay { capped: :count, cap: 601 }.stage(), options).outcome()
    == :passed
}

test "a stage isn't blamed if the reach is more than its limits allow" {
  options = Options { ..races_of_one, limits: Limits { outputs: 1000 } }
  expect demand.check(CappedRelay { capped: :count, cap: unbounded }.stage(), options).outcome()
    == :passed

  // This stall comes within the limits, but the control that would show its cause goes over them.
  expect demand.check(CappedRelay { capped: :count, cap: 900 }.stage(), options).failures()
    == [:no_stall]
}

// Passes each request on whole, but caps its own count at 255, and keeps what it can't deliver.
data Hoarder {
  queue: Deque<Int> = Deque(),
  wanted: Int = 0,
  is_draining: Bool = false,
  is_done: Bool = false,
}

fn Hoarder.step(edit self, input: Input<Int>) -> List<Output<Int>> {
  if @is_done { return [] }
  @is_done = input is :cancel | :error
  var outputs = List<Output<Int>>()
  match input {
    :start | :tick => {}
    :request(amount) => {
      @wanted += min(amount, 255 - @wanted)
      if not @is_draining { outputs.push(:request(amount)) }
    }
    :cancel => return [:cancel]
    :item(number) => @queue.push_back(number)
    :complete => @is_draining = true
    :error => return [:error]
  }

  while @wanted > 0 and @queue.pop_front() is some(number) {
    @wanted -= 1
    outputs.push(:item(number))
  }

  @is_done = @is_draining and @queue.is_empty()
  if @is_done { outputs.push(:complete) }
  outputs
}

test "a cap's breach says how many items had been delivered and sent" {
  report = demand.check(CappedRelay { capped: :each_request, cap: 1000 }.stage(), races_of_one)
  expect report.verdict(:no_overflow) is :failed(breach)
    and breach.reason.ends_with("It had delivered 1,000, and its source had sent 1,000")
}

test "a cap shows in the report, however long after it the breach comes" {
  report = demand.check(demand.number_stage(Contract { buffer_size: 0 }, Hoarder {}, Hoarder.step))
  expect report.failures() == [:no_overflow, :no_stall, :forwards_completion]
  expect report.verdict(:no_overflow) is :failed(breach)
    and breach.reason.ends_with("It had delivered 255, and its source had sent 5,000")

  for obligation in [Obligation.no_overflow, Obligation.no_stall] {
    expect report.verdict(obligation) is :failed(breach)
      and "{breach}".contains("|     item 255 -->")
  }
}

test "the report gives the fewest items of any long run that ended at the limit on outputs" {
  options = Options { ..races_of_one, limits: Limits { outputs: 1500 } }
  uncapped = demand.check(CappedRelay { capped: :count, cap: unbounded }.stage(), options)
  expect "{uncapped}".contains("A long run ended at `limits.outputs` after 1,500 items")

  // This stall is followed by a control, whose requests use up half of the outputs.
  capped = demand.check(CappedRelay { capped: :count, cap: 900 }.stage(), options)
  expect "{capped}".contains("A long run ended at `limits.outputs` after 750 items")
}

test "the report says nothing of that limit if no long run ended there" {
  stage = CappedRelay { capped: :count, cap: unbounded }.stage()
  expect not "{demand.check(stage)}".contains("limits.outputs")

  // Only the replay without a cancel goes over it.
  flood = Scenario { name: "a flood", moves: [:cancel, :request(unbounded), :send(1 << 40)] }
  options = Options { ..races_of_one, scenarios: [flood], limits: Limits { outputs: 20_000 } }
  expect not "{demand.check(stage, options)}".contains("limits.outputs")
}

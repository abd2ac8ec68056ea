// Stages that only mistreat an error or a zero once many items have gone by.
import demand {
  Contract, Input, Join, JoinInput, JoinOutput, Limits, Obligation, Options, Origin, Output,
  Promises, Scenario, Stage, unbounded,
}
import /demo/relay as readme_relay { Relay }
import ./helpers/counter { Counter }
import ./helpers/joins { concat_of, merge, zip }
import ./helpers/searches { no_races_or_reach }

table Fault           | breaks: Obligation | at_zero: Bool {
  error_as_completion | :forwards_errors   | false
  swallows_error      | :forwards_errors   | false
  ends_twice          | :single_ending     | false
  rejects_zero        | :zero_request      | true
  ignores_zero        | :zero_request      | true
}

// A relay that drops its first `skips` items. Its fault only begins once it has delivered one.
data Skipper {
  skips: Int,
  rejects_zero: Bool = false,
  fault: Fault? = none,
  relay: Relay = Relay {},
  has_requested: Bool = false,
  has_delivered: Bool = false,
}

fn Skipper.stage(self) -> Stage<Skipper, Int, Int> {
  contract = Contract {
    buffer_size: 0,
    zero_request: if @rejects_zero { :rejected } else { :ignored },
    promises: Promises { no_loss: false },
  }

  demand.number_stage(contract, self, Skipper.step)
}

fn Skipper.step(edit self, input: Input<Int>) -> List<Output<Int>> {
  if @relay.is_done { return [] }
  fault = if @has_delivered { @fault } else { none }
  match input {
    :request(0) => {
      @relay.is_done = fault == :rejects_zero or (@rejects_zero and fault != :ignores_zero)
      return if @relay.is_done { [:cancel, :error] } else { [] }
    }
    :request(amount) if not @has_requested => {
      @has_requested = true
      return [:request(amount.checked_add(@skips) else unbounded)]
    }
    :item(number) if number <= @skips => return []
    :item(_) => @has_delivered = true
    else => {}
  }

  outputs = @relay.step(input)
  match (input, fault) {
    (:error, some(:error_as_completion)) => [:complete]
    (:error, some(:swallows_error)) => []
    (:error, some(:ends_twice)) => [:error, :complete]
    else => outputs
  }
}

test "a stage that skips 50 items passes, whichever way it treats a zero" {
  stage = Skipper { skips: 50, rejects_zero: each(false, true) }.stage()
  expect demand.check(stage, Options { extra_items: 100 }).outcome() == :passed
}

test "it fails if it then mistreats an error or a zero" {
  fault = each(Fault.all)
  stage = Skipper { skips: 50, rejects_zero: fault == :ignores_zero, fault }.stage()
  expect demand.check(stage, Options { extra_items: 100 }).verdict(fault.breaks) is :failed(breach)
    and demand.play(stage, breach.scenario.moves) == breach.timeline
}

// A relay that answers a zero with a cancel and an error, once it has delivered 33 items.
data Tiring { relay: Relay = Relay {}, delivered: Int = 0 }

fn Tiring.step(edit self, input: Input<Int>) -> List<Output<Int>> {
  if @relay.is_done { return [] }
  if input == :request(0) and @delivered >= 33 { return @relay.step(:cancel) + [:error] }
  if input is :item(_) { @delivered += 1 }
  @relay.step(input)
}

test "a fault just past the extra items passes, even if the author's own scenario shows it" {
  contract = Contract { buffer_size: 0, promises: Promises { no_loss: false } }
  stage = demand.number_stage(contract, Tiring {}, Tiring.step)
  mine = Scenario { name: "mine", moves: [:request(40), :send(33), :request(0), :wait(8)] }
  expect demand.check(stage).outcome() == :passed
  expect demand.check(stage, Options { scenarios: [mine] }).outcome() == :passed

  report = demand.check(stage, Options { extra_items: 33 })
  expect report.failures() == [:zero_request]
  expect report.verdict(:zero_request) is :failed(breach)
    and breach.scenario.name == "a late request for zero"
    and breach.reason
      == "delivered 33 and then `error`, "
        + "but with ordinary requests it delivered 36 and then `complete`"
}

type Items = Int where 1 <= it <= 60
type Largest = Int where 1 <= it <= 3

// The limit cuts short the long sums of small requests.
fn just_past(extra_items: Items) -> Options {
  Options { ..no_races_or_reach, extra_items, limits: Limits { outputs: 3_000 } }
}

test "a fault is found if it begins within the extra items" (
  fault: Fault,
  items: Items,
  largest: Largest?,
) {
  var stage = Skipper { skips: items - 1, rejects_zero: fault == :ignores_zero, fault }.stage()
  stage.contract.largest_request = largest else unbounded
  expect demand.check(stage, just_past(items)).failures().has(fault.breaks)
}

// Fails at a zero if it only has the last number left, and that's been requested.
fn fails_before_last(edit counter: Counter, input: Input<Int>) -> List<Output<Int>> {
  is_due = counter.count == counter.last - 1 and counter.wanted > 0 and not counter.is_done
  if input != :request(0) or not is_due { return counter.step(input) }
  counter.is_done = true
  [:error]
}

test "so is one in a stage that ends straight after them" (items: Items) {
  stage = Stage { ..Counter { last: items + 1 }.stage(), step: fails_before_last }
  expect demand.check(stage, just_past(items)).failures() == [:zero_request]
}

// Once `source` has sent `items`, and while there's unmet demand, the join takes that source's
// error for a completion, or else a zero for that error.
data Lapse { source: Int, items: Int, is_at_zero: Bool, has_begun: Bool = false, unmet: i128 = 0 }

fn lapses<State: Owned + Copy, Out: Owned>(
  edit state: (State, Lapse),
  input: JoinInput<Origin>,
  step: fn(edit State, JoinInput<Origin>) -> List<JoinOutput<Out>>,
) -> List<JoinOutput<Out>> {
  edit lapse = state.1
  if input is :request(amount) { lapse.unmet += amount }
  if input is :item(_, item) and item == Origin(lapse.source, lapse.items) {
    lapse.has_begun = true
  }

  is_due = lapse.has_begun and lapse.unmet > 0
  outputs = step(edit state.0, match input {
    :request(0) if is_due and lapse.is_at_zero => :error(lapse.source)
    :error(source) if is_due and not lapse.is_at_zero and source == lapse.source =>
      :complete(source)
    else => input
  })

  lapse.unmet -= outputs.count(output => output is :item(_))
  outputs
}

fn failures_with<State: Owned + Copy, Out: Owned>(
  join: Join<State, Origin, Out>,
  lapse: Lapse,
) -> List<Obligation> {
  faulty = Join {
    sources: join.sources,
    contract: join.contract,
    state: (join.state, lapse),
    step: lapses(_, _, join.step),
    make_item: join.make_item,
    origins: join.origins,
  }

  demand.check_join(faulty, just_past(lapse.items)).failures()
}

type Kind = merge | concat | zip
type Sources = Int where 2 <= it <= 3

test "and so is one in a join, at any of its sources" (
  kind: Kind,
  sources: Sources,
  pick: u8,
  items: Items,
  is_at_zero: Bool,
) {
  lapse = Lapse { source: 1 + Int(pick) % sources, items, is_at_zero }
  failures = match kind {
    :merge => failures_with(merge(sources), lapse)
    :concat => failures_with(concat_of(sources), lapse)
    :zip => failures_with(zip(sources), lapse)
  }

  expect failures.has(if is_at_zero { :zero_request } else { :forwards_errors })
}

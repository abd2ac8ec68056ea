// The whole suite, on generated stages: correct ones of many shapes, and ones with random slips.
import demand {
  Contract, Input, Move, Obligation, Options, Output, Promises, Scenario, Stage, unbounded,
}
import sim
import /suite/scorecard { Scorecard }

const small = Options { extra_items: 4, race_depth: 1, random_races: 10, demand_reach: 30 }

type Few = Int where 0 <= it <= 3
type Several = Int where 1 <= it <= 4

// The choices that are left to a correct stage.
data Shape {
  capacity: Several,
  refill_at: Several,  // It asks for more once it has this much room, or is empty.
  keeps_every: Several,
  copies: Several,
  limit: Several?,  // It cancels its source once it has kept this many.
  delay: Few,       // With a delay, it only acts once in that many ticks.
  allowance: Few,
  rejects_zero: Bool,
  drains_before_error: Bool,
  ends_on_demand: Bool,
  ends_after_cancel: Bool,
}

fn Shape.contract(self) -> Contract {
  Contract {
    buffer_size: @capacity,
    cancel_allowance: @allowance,
    max_delay: @delay,
    zero_request: if @rejects_zero { :rejected } else { :ignored },
    promises: Promises {
      no_duplicates: @copies == 1,
      no_loss: @keeps_every == 1 and @limit is none,
    },
  }
}

data Operator {
  shape: Shape,
  queue: Deque<Int> = Deque(),
  copies_sent: Int = 0,
  kept: Int = 0,
  wanted: Int = 0,
  expected: Int = 0,
  ticks: Int = 0,
  ending: Output<Int>? = none,
  needs_source: Bool = true,
  has_released_source: Bool = false,
  is_canceled: Bool = false,
  is_done: Bool = false,
}

fn Operator.step(edit self, input: Input<Int>) -> List<Output<Int>> {
  if @is_done { return [] }
  if input == :request(0) and @shape.rejects_zero {
    @is_done = true
    return [:error, :cancel]
  }

  if not @is_canceled { @absorb(input) }
  if input is :tick { @ticks += 1 }
  if @shape.delay == 0 or (input is :tick and @ticks % @shape.delay == 0) { @act() } else { [] }
}

fn Operator.absorb(edit self, input: Input<Int>) {
  match input {
    :start | :tick => {}
    :request(amount) => @wanted = @wanted.checked_add(amount) else unbounded
    :cancel => {
      @is_canceled = true
      @needs_source = false
      @wanted = min(@wanted, @shape.allowance)
    }
    // An error is owed until the cancel has gone out, even once the limit is reached.
    :error if not @has_released_source => {
      if not @shape.drains_before_error { @queue = Deque() }
      @finish_with(:error)
    }
    :item(number) if @needs_source => {
      @expected -= 1
      if number % @shape.keeps_every != 0 { return }
      @queue.push_back(number)
      @kept += 1
      if @shape.limit == @kept { @finish_with(:complete) }
    }
    :complete if @needs_source => @finish_with(:complete)
    :item(_) | :complete | :error => {}
  }
}

fn Operator.finish_with(edit self, take ending: Output<Int>) {
  @ending = ending
  @needs_source = false
}

fn Operator.act(edit self) -> List<Output<Int>> {
  var outputs = List<Output<Int>>()
  while @wanted > 0 and @queue.first() is some(number) {
    outputs.push(:item(number))
    @wanted -= 1
    @copies_sent = (@copies_sent + 1) % @shape.copies
    if @copies_sent == 0 { _ = @queue.pop_front() }
  }

  room = @shape.capacity - @queue.size - @expected
  if @needs_source and room >= min(@shape.refill_at, @shape.capacity) {
    outputs.push(:request(room))
    @expected += room
  }

  if not @needs_source and not replace(edit @has_released_source, true) { outputs.push(:cancel) }
  if @is_canceled {
    @is_done = true
    if @shape.ends_after_cancel { outputs.push(:complete) }
  } else if @ending is some(ending) and @queue.size == 0 {
    @is_done = @wanted > 0 or not @shape.ends_on_demand
    if @is_done { outputs.push(ending) }
  }

  outputs
}

test "a stage that keeps its contract is never accused" (shape: Shape, seed: Int) {
  stage = demand.number_stage(shape.contract(), Operator { shape }, Operator.step)
  expect demand.check(stage, Options { ..small, seed }).failures() == []
}

type Bits = Int where 0 <= it <= 62

fn Operator.step_within(edit self, input: Input<Int>, largest: Int) -> List<Output<Int>> {
  if input is :request(amount) and amount > largest { panic("too large a request") }
  @step(input)
}

test "nor is one with a largest request, and it's given none larger" (
  shape: Shape,
  bits: Bits,
  less: Few,
) {
  set_time_limit(120s)
  largest = max((1 << bits) - less, 1)
  contract = Contract { ..shape.contract(), largest_request: largest }
  stage = demand.number_stage(contract, Operator { shape }, Operator.step_within(_, _, largest))
  report = demand.check(stage, small)
  expect report.failures() == []

  // The limit doesn't cost it a pass either.
  usual =
    demand.check(demand.number_stage(shape.contract(), Operator { shape }, Operator.step), small)
  if usual.outcome() == :passed { expect report.outcome() == :passed }
}

type Slip = drop_outputs | repeat_outputs | add_item | add_completion | add_error | add_request
type Trigger = tick | zero | request | enormous | cancel | item | complete | error

// An operator that slips at one input of some kind, once it has had `skipped` others like it.
data Mistake { slip: Slip, trigger: Trigger, skipped: Few }
type Mistakes = List<Mistake> where it.size <= 3

data Clumsy { operator: Operator, mistakes: List<Mistake>, seen: Map<Trigger, Int> = Map() }

table trigger_of(input: Input<Int>) -> Trigger {
  :start or :tick     => :tick
  :request(0)         => :zero
  :request(1..=1_000) => :request
  :request(_)         => :enormous
  :cancel             => :cancel
  :item(_)            => :item
  :complete           => :complete
  :error              => :error
}

fn Clumsy.step(edit self, input: Input<Int>) -> List<Output<Int>> {
  var outputs = @operator.step(input)
  trigger = trigger_of(input)
  for mistake in @mistakes {
    if mistake.trigger != trigger or mistake.skipped != (@seen.get(trigger) else 0) { continue }
    outputs = match mistake.slip {
      :drop_outputs => []
      :repeat_outputs => outputs + outputs
      :add_item => outputs + [:item(1)]
      :add_completion => outputs + [:complete]
      :add_error => outputs + [:error]
      :add_request => outputs + [:request(1)]
    }
  }

  @seen.increment(trigger)
  outputs
}

fn clumsy(shape: Shape, mistakes: [Mistake]) -> Stage<Clumsy, Int, Int> {
  state = Clumsy { operator: Operator { shape }, mistakes }
  demand.number_stage(shape.contract(), state, Clumsy.step)
}

test "the moves of every breach reproduce its timeline" (shape: Shape, mistakes: Mistakes) {
  stage = clumsy(shape, mistakes)
  report = demand.check(stage, small)
  for obligation in report.failures() {
    expect report.verdict(obligation) is :failed(breach)
      and breach.at < breach.timeline.size
      and demand.play(stage, breach.scenario.moves) == breach.timeline
  }
}

fn breaks_by(stage: Stage<Clumsy, Int, Int>, moves: [Move], obligation: Obligation) -> Size? {
  var card = Scorecard.new(stage.contract, 1)
  card.judge(Scenario { name: "a replay", moves }, demand.play(stage, moves))
  if card.verdict(obligation) is :failed(breach) { breach.at } else { none }
}

fn expect_no_needless_move(stage: Stage<Clumsy, Int, Int>) {
  report = demand.check(stage, small)
  for obligation in report.failures() {
    :failed(breach) = report.verdict(obligation) else panic("it's listed as a failure")
    for left_out in 0..breach.scenario.moves.size {
      var moves = copy breach.scenario.moves
      _ = moves.remove(left_out)
      expect breaks_by(stage, moves, obligation) is not some(at) or at > breach.at
    }
  }
}

test "no move can be left out of a breach without putting it off" (
  shape: Shape,
  mistakes: Mistakes,
) {
  expect_no_needless_move(clumsy(shape, mistakes))
}

test "a breach that turns up while another is shortened is shortened too" {
  shape = Shape {
    capacity: 1,
    refill_at: 1,
    keeps_every: 1,
    copies: 1,
    limit: none,
    delay: 0,
    allowance: 0,
    rejects_zero: false,
    drains_before_error: true,
    ends_on_demand: true,
    ends_after_cancel: false,
  }

  expect_no_needless_move(clumsy(shape, [
    Mistake { slip: :add_error, trigger: :cancel, skipped: 0 },
    Mistake { slip: :add_item, trigger: :error, skipped: 0 },
  ]))
}

// The scenarios of `small` stop at different numbers within this range, so that a panic may come in
// a race, a comparison, a control or a long run.
type Unlucky = Int where 1 <= it <= 30

fn make_item_but(number: Int, unlucky: Int) -> Int {
  if number == unlucky { panic("an unlucky number") }
  number
}

test "a panic in make_item is never blamed on the stage, and never passes" (
  shape: Shape,
  unlucky: Unlucky,
) {
  sim.allow_panics(1)
  expect_no_verdict_from_a_panic(Stage {
    ..clumsy(shape, []),
    make_item: make_item_but(_, unlucky),
  })
}

fn expect_no_verdict_from_a_panic(stage: Stage<Clumsy, Int, Int>) {
  report = demand.check(stage, small)
  expect report.failures() == []
  expect (report.verdict(:no_crash) == :unfinished) == (sim.panic_count() > 0)
}

test "a panic in make_item adds no failure, and each breach can still be replayed" (
  shape: Shape,
  mistakes: Mistakes,
  unlucky: Unlucky,
) {
  sim.allow_panics(1 + Obligation.all.size)
  sound = clumsy(shape, mistakes)
  expect_only_real_failures(Stage { ..sound, make_item: make_item_but(_, unlucky) }, sound)
}

// `sound` is the same stage, with functions that never panic.
fn expect_only_real_failures(stage: Stage<Clumsy, Int, Int>, sound: Stage<Clumsy, Int, Int>) {
  report = demand.check(stage, small)
  for obligation in report.failures() {
    :failed(breach) = report.verdict(obligation) else panic("it's listed as a failure")
    expect demand.play(stage, breach.scenario.moves) == breach.timeline
    expect breaks_by(sound, breach.scenario.moves, obligation) is not none
      or demand.check(sound, small).failures().has(obligation)
  }
}

fn origins_but(number: Int, unlucky: Int) -> List<Int> { [make_item_but(number, unlucky)] }

test "a panic in origins is never blamed on the stage, and never passes" (
  shape: Shape,
  unlucky: Unlucky,
  unmade: Unlucky?,
) {
  // Each function can panic twice: when that's found, and in the run that's played to show it.
  sim.allow_panics(4)
  var stage = Stage { ..clumsy(shape, []), origins: origins_but(_, unlucky) }
  if unmade is some(number) { stage.make_item = make_item_but(_, number) }
  expect_no_verdict_from_a_panic(stage)
}

test "a panic in origins adds no failure, and each breach can still be replayed" (
  shape: Shape,
  mistakes: Mistakes,
  unlucky: Unlucky,
) {
  sim.allow_panics(2 + Obligation.all.size)
  sound = clumsy(shape, mistakes)
  expect_only_real_failures(Stage { ..sound, origins: origins_but(_, unlucky) }, sound)
}

test "a stage that delivers too much fails, however early origins panics" (
  shape: Shape,
  mistakes: Mistakes,
) {
  sim.allow_panics(3)
  sound = clumsy(shape, mistakes)
  :failed(breach) = demand.check(sound, small).verdict(:within_demand) else return
  flow = Scenario { name: "a flow", moves: [:request(9), :wait(9), :send(9), :wait(9)] }
  stage = Stage { ..sound, origins: origins_but(_, each(1..4)) }
  expect demand.check(stage, Options { ..small, scenarios: [flow, breach.scenario] }).outcome()
    == :failed
}

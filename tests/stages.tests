// Stages of other shapes. None may be accused of what it didn't do, or pass what it didn't show.
import demand {
  Contract, Input, Limits, Obligation, Options, Output, Promises, Scenario, unbounded,
}
import sim
import tasks
import ./helpers/buffer { Buffer }
import ./helpers/counter { Counter }
import ./helpers/searches { races_of_two }
import ./helpers/sieve { Keeps, Sieve }

// A buffer whose outputs are in flight for a while. One item arrives every `period` ticks.
data Link {
  buffer: Buffer = Buffer {},
  period: Size = 1,
  ticks: Int = 0,
  wire: Deque<Output<Int>> = Deque(),
}

// At a cancel, all but `unrecalled` of the items in flight are taken off the wire.
fn Link.step(edit self, input: Input<Int>, unrecalled: Size) -> List<Output<Int>> {
  for output in @buffer.step(input) { @wire.push_back(output) }
  if input is :cancel {
    var items = 0
    @wire.retain(output => {
      if output is not :item(_) { return true }
      items += 1
      items <= unrecalled
    })
  }

  if input is not :tick { return [] }
  @ticks += 1
  if @ticks % @period != 0 { return [] }
  var outputs = List<Output<Int>>()
  while @wire.pop_front() is some(output) {
    outputs.push(output)
    if output is :item(_) { break }
  }

  outputs
}

test "a slow link passes with its true allowance, and fails with one less" {
  in_flight = each(1, 3)
  contract = Contract { buffer_size: 3, cancel_allowance: in_flight, max_delay: 6 }
  var stage = demand.number_stage(contract, Link { period: 6 }, Link.step(_, _, in_flight))
  expect demand.check(stage).outcome() == :passed

  stage.contract.cancel_allowance -= 1
  expect demand.check(stage, races_of_two).failures() == [:stops_on_cancel]
}

test "a large allowance is reached too" {
  contract = Contract { buffer_size: 900, cancel_allowance: 899 }
  link = Link { buffer: Buffer { capacity: 900 } }
  expect demand.check(demand.number_stage(contract, link, Link.step(_, _, 900)), races_of_two)
      .failures()
    == [:stops_on_cancel]
}

test "a stage may lose items exactly when it says so" {
  kind = each(Keeps.all)
  var stage = demand.number_stage(Contract { buffer_size: 0 }, Sieve { kind }, Sieve.step)
  expect demand.check(stage, races_of_two).failures()
    == if kind == :everything { [] } else { [:no_loss] }

  stage.contract.promises.no_loss = false
  report = demand.check(stage)
  expect report.outcome() == :passed and report.verdict(:no_loss) == :not_promised
}

fn rejecting(edit buffer: Buffer, input: Input<Int>) -> List<Output<Int>> {
  if input is not :request(0) or buffer.is_done { return buffer.step(input) }
  buffer.is_done = true
  [:cancel, :error]
}

test "a request for zero may be rejected or ignored, but only as declared" {
  strict = Contract { buffer_size: 3, zero_request: :rejected }
  lenient = Contract { buffer_size: 3 }
  expect demand.check(demand.number_stage(strict, Buffer {}, rejecting)).outcome() == :passed
  expect demand.check(demand.number_stage(strict, Buffer {}, Buffer.step), races_of_two).failures()
    == [:zero_request]
  expect demand.check(demand.number_stage(lenient, Buffer {}, rejecting), races_of_two).failures()
    == [:zero_request, :no_loss, :forwards_completion]
}

// Rejects a zero, unless its source has completed. Then it passes that on, and drops its buffer.
fn hasty_rejecting(edit buffer: Buffer, input: Input<Int>) -> List<Output<Int>> {
  if input is not :request(0) or not buffer.is_draining or buffer.is_done {
    return rejecting(edit buffer, input)
  }

  buffer.is_done = true
  [:complete]
}

test "a request for zero doesn't excuse a completion that leaves items out" {
  strict = Contract { buffer_size: 3, zero_request: :rejected }
  report = demand.check(demand.number_stage(strict, Buffer {}, hasty_rejecting))
  expect report.failures() == [:no_loss]
}

test "a stage with no source can pass" {
  expect demand.check(Counter { last: 20 }.stage()).outcome() == :passed
}

test "a stage that never ends hasn't shown that it ends only once" {
  report = demand.check(Counter { last: unbounded }.stage(), races_of_two)
  expect report.outcome() == :inconclusive
  expect Obligation.all.filter(each => report.verdict(each) == :unexercised) == [:single_ending]
}

fn silent(edit _state: Int, _input: Input<Int>) -> List<Output<Int>> { [] }

test "a stage that does nothing is only credited with not crashing" {
  report = demand.check(demand.number_stage(Contract { buffer_size: 0 }, 0, silent), races_of_two)
  expect Obligation.all.filter(each => report.verdict(each) is :passed(_)) == [:no_crash]
  expect report.failures() == [:no_stall, :forwards_completion, :forwards_errors, :releases_source]
}

fn black_hole(edit sieve: Sieve, input: Input<Int>) -> List<Output<Int>> {
  if input is :item(_) { [] } else { sieve.step(input) }
}

test "a stage that breaks no rule because it delivers nothing doesn't pass" {
  contract = Contract { buffer_size: 0, promises: Promises { no_loss: false } }
  stage = demand.number_stage(contract, Sieve { kind: :drop_excess }, black_hole)
  report = demand.check(stage, races_of_two)
  expect report.outcome() == :inconclusive
  unshown: List<Obligation> = [:within_demand, :no_overflow, :stops_on_cancel, :within_buffer]
  expect unshown.all(obligation => report.verdict(obligation) == :unexercised)
}

fn misreads_777(edit buffer: Buffer, input: Input<Int>) -> List<Output<Int>> {
  buffer.step(if input is :request(777) { :request(778) } else { input })
}

test "the caller's own scenarios are judged too" {
  stage = demand.number_stage(Contract { buffer_size: 3 }, Buffer {}, misreads_777)
  scenario = Scenario { name: "777", moves: [:request(777), :send(800)] }
  expect demand.check(stage, races_of_two).outcome() == :passed
  expect demand.check(stage, Options { ..races_of_two, scenarios: [scenario] }).failures()
    == [:within_demand]
}

test "a scenario may rely on its cancel to stay within the limits" {
  scenario = Scenario { name: "a flood", moves: [:cancel, :request(unbounded), :send(1 << 40)] }
  options = Options { ..races_of_two, scenarios: [scenario], limits: Limits { outputs: 1000 } }
  expect demand.check(Buffer {}.stage(), options).outcome() == :passed
}

test "shortening a breach doesn't blame the stage for the limits that a cancel kept it within" {
  flood = Scenario {
    name: "a flood",
    moves: [:cancel, :wait(1), :request(unbounded), :send(1 << 40)],
  }

  options = Options { ..races_of_two, scenarios: [flood], limits: Limits { outputs: 1000 } }
  expect demand.check(Buffer { fault: :keeps_source }.stage(), options).failures()
    == [:releases_source]
}

test "going over a limit fails the stage, and the same limits reproduce it" {
  stage = Buffer {}.stage()
  limits = Limits { outputs: 20 }
  report = demand.check(stage, Options { ..races_of_two, limits })
  expect report.failures() == [:no_crash]
  expect report.verdict(:no_crash) is :failed(breach)
    and breach.timeline[breach.at] == :crashed(:flooded)
    and demand.play(stage, breach.scenario.moves, limits) == breach.timeline
}

fn panics_at_777(edit buffer: Buffer, input: Input<Int>, only_if_open: Bool) -> List<Output<Int>> {
  if input is :request(777) and not (only_if_open and buffer.is_done) { panic("777") }
  buffer.step(input)
}

test "the first panic stops the suite, whether it's after a cancel or in its control" {
  sim.allow_panics(1)
  step = panics_at_777(_, _, each(false, true))
  stage = demand.number_stage(Contract { buffer_size: 3 }, Buffer {}, step)
  scenario = Scenario { name: "777", moves: [:cancel, :request(777)] }
  report = demand.check(stage, Options { ..races_of_two, scenarios: [scenario, scenario] })
  expect report.failures() == [:no_crash] and report.verdict(:stops_on_cancel) == :unfinished
}

test "checks that run at the same time don't mix their timelines" {
  buffers = [Buffer {}, Buffer { fault: :ignores_cancel }, Buffer { fault: :completes_twice }]
  together = tasks.map(buffers, buffer => "{demand.check(buffer.stage(), races_of_two)}")
  expect together == buffers.map(buffer => "{demand.check(buffer.stage(), races_of_two)}")
}

// Fetches one item in a tick, unless the subscriber takes everything.
fn fast_path(edit link: Link, input: Input<Int>) -> List<Output<Int>> {
  var outputs = link.step(input, 0)
  if input == :request(unbounded) and not link.buffer.is_done { outputs.push(:request(unbounded)) }
  outputs
}

// Starts its buffer at the first request, even if that's for zero.
data Lazy { buffer: Buffer = Buffer { capacity: 8 }, has_started: Bool = false }

fn Lazy.step(edit self, input: Input<Int>) -> List<Output<Int>> {
  if input is :start { return [] }
  if @has_started or input is not :request(_) { return @buffer.step(input) }
  @has_started = true
  fetch = @buffer.step(:start)
  fetch + @buffer.step(input)
}

test "an unbounded request may make a stage read its source faster" {
  link = Link { buffer: Buffer { capacity: 1 } }
  stage = demand.number_stage(Contract { buffer_size: none }, link, fast_path)
  expect demand.check(stage, races_of_two).outcome() == :passed
}

test "a request for zero may make a stage read its source sooner" {
  stage = demand.number_stage(Contract { buffer_size: 8 }, Lazy {}, Lazy.step)
  expect demand.check(stage, races_of_two).outcome() == :passed
}

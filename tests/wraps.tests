// Stages whose count of demand wraps around. Most may drop items, so only a control shows that.
import demand { Contract, Input, Obligation, Options, Output, Promises, Scenario, Stage, unbounded }
import sim
import /demo/relay as readme_relay { Relay }
import ./helpers/buffer { Buffer }
import ./helpers/counter { Counter }
import ./helpers/largest { limited, short_search }
import ./helpers/latest { keeps_latest, latest }
import ./helpers/searches { no_races, no_races_or_reach, races_of_one, races_of_two }
import ./helpers/sieve { Sieve }

fn plain_addition(edit buffer: Buffer, input: Input<Int>) -> List<Output<Int>> {
  :request(amount) = input else return buffer.step(input)
  buffer.wanted += amount
  buffer.step(:tick)
}

test "a sum that panics is blamed on overflow, and stops the suite" {
  sim.allow_panics(1)
  report = demand.check(demand.number_stage(Contract { buffer_size: 3 }, Buffer {}, plain_addition))
  expect report.failures() == [:no_overflow, :no_crash]
  expect report.verdict(:within_demand) == :unfinished
  expect report.verdict(:no_overflow) is :failed(breach)
    and breach.timeline.last_items(3) == [:requested(unbounded), :requested(1), :crashed(:panicked)]
}

fn wrapping_dropper(edit sieve: Sieve, input: Input<Int>) -> List<Output<Int>> {
  :request(amount) = input else return sieve.step(input)
  sieve.wanted = max(sieve.wanted +% amount, 0)
  []
}

test "overflow is found in a stage that's allowed to drop items" {
  contract = Contract { buffer_size: 0, promises: Promises { no_loss: false } }
  stage = demand.number_stage(contract, Sieve { kind: :drop_excess }, wrapping_dropper)
  expect demand.check(stage, races_of_two).failures() == [:no_overflow]
}

// Keeps only the latest item, and counts its demand in 32 signed bits.
data NarrowLatest { held: Int? = none, wanted: Int = 0, relay: Relay = Relay {} }

fn NarrowLatest.step(edit self, input: Input<Int>) -> List<Output<Int>> {
  if @relay.is_done { return [] }
  match input {
    :start => return [:request(unbounded)]
    :tick => {}
    :request(amount) => @wanted = max(Int(i32.wrap(@wanted +% amount)), 0)
    :item(number) => @held = number
    else => return @relay.step(input)
  }

  if @wanted == 0 { return [] }
  number = @held.take() else return []
  @wanted -= 1
  [:item(number)]
}

test "a stage that keeps the latest item still fails if its count wraps" {
  expect demand.check(demand.number_stage(latest().contract, NarrowLatest {}, NarrowLatest.step))
      .failures()
    == [:no_overflow]
}

// Skips its first items, and drops any other that nobody wants.
data Dropper {
  skips: Int = 0,
  wraps_after: Int?,  // Its count wraps around once it has delivered this many.
  wanted: Int = 0,
  delivered: Int = 0,
  relay: Relay = Relay {},
}

fn Dropper.stage(self) -> Stage<Dropper, Int, Int> {
  contract = Contract { buffer_size: 0, promises: Promises { no_loss: false } }
  demand.number_stage(contract, self, Dropper.step)
}

fn Dropper.step(edit self, input: Input<Int>) -> List<Output<Int>> {
  if @relay.is_done { return [] }
  match input {
    :start => [:request(unbounded)]
    :request(amount) => {
      wraps = @wraps_after is some(items) and @delivered >= items
      @wanted = @wanted.checked_add(amount) else if wraps { 0 } else { unbounded }
      []
    }
    :item(number) if number > @skips and @wanted > 0 => {
      @wanted -= 1
      @delivered += 1
      [:item(number)]
    }
    :item(_) => []
    else => @relay.step(input)
  }
}

test "overflow is judged in a stage that's slow to deliver its first item" {
  wraps = each(false, true)
  dropper = Dropper { skips: 20, wraps_after: if wraps { 0 } else { none } }
  report = demand.check(dropper.stage(), no_races_or_reach)
  expect report.failures() == if wraps { [:no_overflow] } else { [] }
  expect wraps or report.verdict(:no_overflow) is :passed(_)
}

test "overflow is judged when items flow between the enormous requests" {
  report = demand.check(Dropper { wraps_after: 3 }.stage(), no_races_or_reach)
  expect report.failures() == [:no_overflow]
}

// Counts up to `new_last` instead, once its demand overflows.
fn moves_its_end(edit counter: Counter, input: Input<Int>, new_last: Int) -> List<Output<Int>> {
  if input is :request(amount) and counter.wanted.checked_add(amount) is none {
    counter.last = new_last
  }

  counter.step(input)
}

test "a source that overflow cuts short, or sends past its end, fails" {
  (last, new_last) = each((1000, 1), (20, 1000))
  counter = Counter { last, ends_a_tick_later: true }
  stage = Stage { ..counter.stage(), step: moves_its_end(_, _, new_last) }
  expect demand.check(stage, races_of_one).failures() == [:no_overflow]
}

fn quits_at_overflow(edit buffer: Buffer, input: Input<Int>) -> List<Output<Int>> {
  overflows = input is :request(amount) and buffer.wanted.checked_add(amount) is none
  if buffer.is_done or not overflows { return buffer.step(input) }
  buffer.is_done = true
  [:cancel, :complete]
}

test "a stage that overflow makes give up on its source fails" {
  contract = Contract { buffer_size: 1, promises: Promises { no_loss: false } }
  stage = demand.number_stage(contract, Buffer { capacity: 1 }, quits_at_overflow)
  expect demand.check(stage, races_of_one).failures() == [:no_overflow]
}

// Under a largest request, it takes several requests to wrap a count.

fn counts_in_i32(edit buffer: Buffer, input: Input<Int>) -> List<Output<Int>> {
  :request(amount) = input else return buffer.step(input)
  buffer.wanted = i32.wrap(buffer.wanted + amount)
  buffer.step(:tick)
}

test "demand still has to be counted past the largest request" {
  report = demand.check(limited(Stage { ..Buffer { capacity: 4 }.stage(), step: counts_in_i32 }))
  expect report.failures() == [:no_overflow, :no_stall, :forwards_completion]
}

// It may drop items, so only a control shows that it forgets its demand when that reaches 2^bits.
fn forgets_at(edit buffer: Buffer, input: Input<Int>, bits: Int) -> List<Output<Int>> {
  if input is :request(amount) and i128(buffer.wanted) + amount >= i128(1) << bits {
    buffer.wanted = 0
    return []
  }

  if input is :complete { buffer.queue = Deque() }
  keeps_latest(edit buffer, input)
}

test "requests add up until they wrap a count that's as wide as they are, or wider" {
  (largest, bits) =
    each((1, 7), (7, 3), (255, 8), (255, 16), (65_535, 32), (1_000_000, 31), (1 << 50, 63))
  stage = limited(Stage { ..latest(), step: forgets_at(_, _, bits) }, largest)
  expect demand.check(stage, short_search).failures() == [:no_overflow]
}

fn wraps_at_16_bits(edit relay: Relay, input: Input<Int>) -> List<Output<Int>> {
  relay.step(if input is :request(amount) { :request(amount % 65_536) } else { input })
}

test "under a largest request, only the author's scenario finds requests that wrap at 16 bits" {
  var stage = Stage { ..Relay {}.stage(), step: wraps_at_16_bits }
  stage.contract.largest_request = 2_147_483_647
  expect demand.check(stage).outcome() == :passed

  mine = Scenario { name: "mine", moves: [:request(65_536), :wait(8)] }
  expect demand.check(stage, Options { scenarios: [mine] }).failures() == [:no_stall]
}

// These deliver between two requests, so their unmet demand is less than the requests' total.

// Delivers 1 to 200, up to `batch` of them at each tick and at each request above zero.
data Source { batch: Int, wraps: Bool, count: Int = 0, wanted: u64 = 0, is_done: Bool = false }

fn Source.step(edit self, input: Input<Int>) -> List<Output<Int>> {
  if input is :cancel { @is_done = true }
  if @is_done or input is not :tick | :request(_) or input == :request(0) { return [] }
  if input is :request(amount) {
    @wanted = if @wraps {
      @wanted +% u64(amount)
    } else {
      min(@wanted + u64(amount), u64(unbounded))
    }
  }

  var outputs = List<Output<Int>>()
  while outputs.size < @batch and @wanted > 0 and @count < 200 {
    @wanted -= 1
    @count += 1
    outputs.push(:item(@count))
  }

  @is_done = @count == 200
  if @is_done { outputs.push(:complete) }
  outputs
}

test "a source that answers each request with a batch passes, unless its count wraps" {
  source = Source { batch: each(16, 8, 1), wraps: each(false, true) }
  report = demand.check(demand.number_stage(Contract.without_source(), source, Source.step))
  expect if source.wraps {
    report.failures().has(:no_overflow)
  } else {
    report.outcome() == :passed
  }
}

// A buffer of 4 that starts with a header in its queue, and counts its demand in this many bits.
fn with_header(edit buffer: Buffer, input: Input<Int>, bits: Int?) -> List<Output<Int>> {
  if input is :start {
    buffer.queue.push_back(0)
    return [:request(3)]
  }

  (:request(amount), some(width)) = (input, bits) else return buffer.step(input)
  buffer.wanted = (buffer.wanted + amount) % (1 << width)
  buffer.step(:tick)
}

test "a buffer with a header passes, unless its count wraps" {
  (largest_request, bits) = each((65_535, 32), (255, 16))
  contract = Contract {
    buffer_size: 4,
    promises: Promises { no_invention: false },
    largest_request,
  }

  sound = demand.number_stage(contract, Buffer {}, with_header(_, _, none))
  expect demand.check(sound).outcome() == :passed
  expect demand.check(Stage { ..sound, step: with_header(_, _, bits) }).failures().has(:no_overflow)
}

type Batch = Int where 1 <= it <= 20
type Ready = Int where 0 <= it <= 90

// Answers each request with up to `batch` of its `ready` items, and has five more for the ticks. It
// loses count if a request that isn't its first brings its unmet demand to exactly `total`.
data Tripwire {
  total: i128?,
  batch: Batch,
  ready: Int,
  for_ticks: Int = 5,
  count: Int = 0,
  wanted: i128 = 0,
  has_requests: Bool = false,
}

fn Tripwire.step(edit self, input: Input<Int>) -> List<Output<Int>> {
  if input is :cancel { @for_ticks = 0 }
  if @for_ticks == 0 { return [] }
  var items = 0
  if input is :request(amount) and amount > 0 {
    @wanted += amount
    if replace(edit @has_requests, true) and @total == @wanted { @wanted = 0 }
    items = Int(min(@wanted, min(@batch, @ready)))
    @ready -= items
  } else if input is :tick and @wanted > 0 {
    items = 1
    @for_ticks -= 1
  }

  var outputs = List.filled_by(items, at => Output<Int>.item(@count + at + 1))
  @count += items
  @wanted -= items
  if @for_ticks == 0 { outputs.push(:complete) }
  outputs
}

// A largest request, and the bits of a total that README.md says it reaches.
const goals: List<(Int, Int)> = [
  (unbounded, 31),
  (unbounded, 32),
  (unbounded, 63),
  (unbounded, 64),
  (1 << 62, 64),
  (1 << 40, 32),
  (2_147_483_647, 31),
  (2_147_483_647, 32),
  (1 << 20, 32),
  (256, 16),
  (255, 8),
  (100, 15),
  (16, 7),
]

fn failures(tripwire: Tripwire, largest_request: Int) -> List<Obligation> {
  contract = Contract { ..Contract.without_source(), largest_request }
  options = Options { ..no_races, extra_items: 4, demand_reach: 100 }
  demand.check(demand.number_stage(contract, tripwire, Tripwire.step), options).failures()
}

test "unmet demand reaches each total exactly, whatever is delivered on the way" (
  pick: u8,
  batch: Batch,
  ready: Ready,
  is_armed: Bool,
) {
  (largest, bits) = goals[Int(pick) % goals.size]
  total = if is_armed { some(i128(1) << bits) } else { none }
  found = failures(Tripwire { total, batch, ready }, largest)
  expect if is_armed { found.has(:no_overflow) } else { found == [] }
}

test "a sum stops at its total, even if a whole number of requests gets there" {
  (largest, bits) = each((1, 7), (16, 7), (256, 16))
  tripwire = Tripwire { total: i128(1) << bits, batch: 16, ready: max(largest, 32) }
  expect failures(tripwire, largest).has(:no_overflow)
}

// Stages that deliver between two requests, so their unmet demand is less than the requests' total.
import demand { Contract, Input, Obligation, Options, Output, Promises, Stage, unbounded }
import ./helpers/buffer { Buffer }
import ./helpers/searches { no_races }

// Delivers 1 to 200, up to `batch` of them at each tick and at each request above zero.
data Source { batch: Int, wraps: Bool, count: Int = 0, wanted: u64 = 0, is_done: Bool = false }

fn Source.step(edit self, input: Input<Int>) -> List<Output<Int>> {
  if input is :cancel { @is_done = true }
  if @is_done or input is not :tick | :request(_) or input == :request(0) { return [] }
  if input is :request(amount) {
    @wanted = if @wraps {
      @wanted +% u64(amount)
    } else {
      min(@wanted + u64(amount), u64(unbounded))
    }
  }

  var outputs = List<Output<Int>>()
  while outputs.size < @batch and @wanted > 0 and @count < 200 {
    @wanted -= 1
    @count += 1
    outputs.push(:item(@count))
  }

  @is_done = @count == 200
  if @is_done { outputs.push(:complete) }
  outputs
}

test "a source that answers each request with a batch passes, unless its count wraps" {
  source = Source { batch: each(16, 8, 1), wraps: each(false, true) }
  report = demand.check(demand.number_stage(Contract.without_source(), source, Source.step))
  expect if source.wraps {
    report.failures().has(:no_overflow)
  } else {
    report.outcome() == :passed
  }
}

// A buffer of 4 that starts with a header in its queue, and counts its demand in this many bits.
fn with_header(edit buffer: Buffer, input: Input<Int>, bits: Int?) -> List<Output<Int>> {
  if input is :start {
    buffer.queue.push_back(0)
    return [:request(3)]
  }

  (:request(amount), some(width)) = (input, bits) else return buffer.step(input)
  buffer.wanted = (buffer.wanted + amount) % (1 << width)
  buffer.step(:tick)
}

test "a buffer with a header passes, unless its count wraps" {
  (largest_request, bits) = each((65_535, 32), (255, 16))
  contract = Contract {
    buffer_size: 4,
    promises: Promises { no_invention: false },
    largest_request,
  }

  sound = demand.number_stage(contract, Buffer {}, with_header(_, _, none))
  expect demand.check(sound).outcome() == :passed
  expect demand.check(Stage { ..sound, step: with_header(_, _, bits) }).failures().has(:no_overflow)
}

type Batch = Int where 1 <= it <= 20
type Ready = Int where 0 <= it <= 90

// Answers each request with up to `batch` of its `ready` items, and has five more for the ticks. It
// loses count if a request that isn't its first brings its unmet demand to exactly `total`.
data Tripwire {
  total: i128?,
  batch: Batch,
  ready: Int,
  for_ticks: Int = 5,
  count: Int = 0,
  wanted: i128 = 0,
  has_requests: Bool = false,
}

fn Tripwire.step(edit self, input: Input<Int>) -> List<Output<Int>> {
  if input is :cancel { @for_ticks = 0 }
  if @for_ticks == 0 { return [] }
  var items = 0
  if input is :request(amount) and amount > 0 {
    @wanted += amount
    if replace(edit @has_requests, true) and @total == @wanted { @wanted = 0 }
    items = Int(min(@wanted, min(@batch, @ready)))
    @ready -= items
  } else if input is :tick and @wanted > 0 {
    items = 1
    @for_ticks -= 1
  }

  var outputs = List.filled_by(items, at => Output<Int>.item(@count + at + 1))
  @count += items
  @wanted -= items
  if @for_ticks == 0 { outputs.push(:complete) }
  outputs
}

// A largest request, and the bits of a total that README.md says it reaches.
const goals: List<(Int, Int)> = [
  (unbounded, 31),
  (unbounded, 32),
  (unbounded, 63),
  (unbounded, 64),
  (1 << 62, 64),
  (1 << 40, 32),
  (2_147_483_647, 31),
  (2_147_483_647, 32),
  (1 << 20, 32),
  (256, 16),
  (255, 8),
  (100, 15),
  (16, 7),
]

fn failures(tripwire: Tripwire, largest_request: Int) -> List<Obligation> {
  contract = Contract { ..Contract.without_source(), largest_request }
  options = Options { ..no_races, extra_items: 4, demand_reach: 100 }
  demand.check(demand.number_stage(contract, tripwire, Tripwire.step), options).failures()
}

test "unmet demand reaches each total exactly, whatever is delivered on the way" (
  pick: u8,
  batch: Batch,
  ready: Ready,
  is_armed: Bool,
) {
  (largest, bits) = goals[Int(pick) % goals.size]
  total = if is_armed { some(i128(1) << bits) } else { none }
  found = failures(Tripwire { total, batch, ready }, largest)
  expect if is_armed { found.has(:no_overflow) } else { found == [] }
}

test "a sum stops at its total, even if a whole number of requests gets there" {
  (largest, bits) = each((1, 7), (16, 7), (256, 16))
  tripwire = Tripwire { total: i128(1) << bits, batch: 16, ready: max(largest, 32) }
  expect failures(tripwire, largest).has(:no_overflow)
}

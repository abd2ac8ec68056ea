// Stages that deliver between two requests, so their unmet demand is less than the requests' total.
import demand { Contract, Input, Options, Output, Promises, Stage, unbounded }
import ./buffer { Buffer }

// Delivers 1 to 200, up to `batch` of them at each tick and at each request above zero.
data Source { batch: Int, wraps: Bool, count: Int = 0, wanted: u64 = 0, is_done: Bool = false }

fn Source.step(edit self, input: Input<Int>) -> List<Output<Int>> {
  if input is :cancel { @is_done = true }
  if @is_done or input is not :tick | :request(_) or input == :request(0) { return [] }
  if input is :request(amount) {
    @wanted = if @wraps {
      @wanted +% u64(amount)
    } else {
      min(@wanted + u64(amount), u64(unbounded))
    }
  }

  var outputs = List<Output<Int>>()
  while outputs.size < @batch and @wanted > 0 and @count < 200 {
    @wanted -= 1
    @count += 1
    outputs.push(:item(@count))
  }

  @is_done = @count == 200
  if @is_done { outputs.push(:complete) }
  outputs
}

test "a source that answers each request with a batch passes, unless its count wraps" {
  source = Source { batch: each(16, 8, 1), wraps: each(false, true) }
  report = demand.check(demand.number_stage(Contract.without_source(), source, Source.step))
  expect if source.wraps {
    report.failures().has(:no_overflow)
  } else {
    report.outcome() == :passed
  }
}

// A buffer of 4 that starts with a header in its queue, and counts its demand in this many bits.
fn with_header(edit buffer: Buffer, input: Input<Int>, bits: Int?) -> List<Output<Int>> {
  if input is :start {
    buffer.queue.push_back(0)
    return [:request(3)]
  }

  (:request(amount), some(width)) = (input, bits) else return buffer.step(input)
  buffer.wanted = (buffer.wanted + amount) % (1 << width)
  buffer.step(:tick)
}

test "a buffer with a header passes, unless its count wraps" {
  (largest_request, bits) = each((65_535, 32), (255, 16))
  contract = Contract {
    buffer_size: 4,
    promises: Promises { no_invention: false },
    largest_request,
  }

  sound = demand.number_stage(contract, Buffer {}, with_header(_, _, none))
  expect demand.check(sound).outcome() == :passed
  expect demand.check(Stage { ..sound, step: with_header(_, _, bits) }).failures().has(:no_overflow)
}

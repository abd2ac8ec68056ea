// How a stage may treat a request for zero.
import demand { Contract, Input, Output }
import ./helpers/buffer { Buffer }
import ./helpers/searches { races_of_two }

fn rejecting(edit buffer: Buffer, input: Input<Int>) -> List<Output<Int>> {
  if input is not :request(0) or buffer.is_done { return buffer.step(input) }
  buffer.is_done = true
  [:cancel, :error]
}

test "a request for zero may be rejected or ignored, but only as declared" {
  strict = Contract { buffer_size: 3, zero_request: :rejected }
  lenient = Contract { buffer_size: 3 }
  expect demand.check(demand.number_stage(strict, Buffer {}, rejecting)).outcome() == :passed
  expect demand.check(demand.number_stage(strict, Buffer {}, Buffer.step), races_of_two).failures()
    == [:zero_request]
  expect demand.check(demand.number_stage(lenient, Buffer {}, rejecting), races_of_two).failures()
    == [:zero_request, :no_loss, :forwards_completion]
}

// Rejects a zero, unless its source has completed. Then it passes that on, and drops its buffer.
fn hasty_rejecting(edit buffer: Buffer, input: Input<Int>) -> List<Output<Int>> {
  if input is not :request(0) or not buffer.is_draining or buffer.is_done {
    return rejecting(edit buffer, input)
  }

  buffer.is_done = true
  [:complete]
}

test "a request for zero doesn't excuse a completion that leaves items out" {
  strict = Contract { buffer_size: 3, zero_request: :rejected }
  report = demand.check(demand.number_stage(strict, Buffer {}, hasty_rejecting))
  expect report.failures() == [:no_loss]
}

// Starts its buffer at the first request, even if that's for zero.
data Lazy { buffer: Buffer = Buffer { capacity: 8 }, has_started: Bool = false }

fn Lazy.step(edit self, input: Input<Int>) -> List<Output<Int>> {
  if input is :start { return [] }
  if @has_started or input is not :request(_) { return @buffer.step(input) }
  @has_started = true
  fetch = @buffer.step(:start)
  fetch + @buffer.step(input)
}

test "a request for zero may make a stage read its source sooner" {
  stage = demand.number_stage(Contract { buffer_size: 8 }, Lazy {}, Lazy.step)
  expect demand.check(stage, races_of_two).outcome() == :passed
}

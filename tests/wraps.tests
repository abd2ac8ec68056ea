// Stages whose stream changes length when their demand wraps around. They don't promise `no_loss`,
// so only a control can show that.
import demand { Contract, Input, Options, Output, Promises, unbounded }
import ./helpers/buffer { Buffer }
import ./helpers/searches { races_of_one }

// Counts up to `last`, one number in each tick, or up to `wrapped_last` once its demand overflows.
data Counter {
  last: Int,
  wrapped_last: Int,
  count: Int = 0,
  wanted: Int = 0,
  is_done: Bool = false,
}

fn Counter.step(edit self, input: Input<Int>) -> List<Output<Int>> {
  if input is :request(amount) {
    if @wanted.checked_add(amount) is none { @last = @wrapped_last }
    @wanted = @wanted.checked_add(amount) else unbounded
  }

  if input is :cancel { @is_done = true }
  if input is not :tick or @is_done or @wanted == 0 { return [] }
  @is_done = @count >= @last
  if @is_done { return [:complete] }
  @wanted -= 1
  @count += 1
  [:item(@count)]
}

test "a source that overflow cuts short, or sends past its end, fails" {
  counter = each(Counter { last: 1000, wrapped_last: 1 }, Counter { last: 20, wrapped_last: 1000 })
  stage = demand.number_stage(Contract.without_source(), counter, Counter.step)
  expect demand.check(stage, races_of_one).failures() == [:no_overflow]
}

fn quits_at_overflow(edit buffer: Buffer, input: Input<Int>) -> List<Output<Int>> {
  overflows = input is :request(amount) and buffer.wanted.checked_add(amount) is none
  if buffer.is_done or not overflows { return buffer.step(input) }
  buffer.is_done = true
  [:cancel, :complete]
}

test "a stage that overflow makes give up on its source fails" {
  contract = Contract { buffer_size: 1, promises: Promises { no_loss: false } }
  stage = demand.number_stage(contract, Buffer { capacity: 1 }, quits_at_overflow)
  expect demand.check(stage, races_of_one).failures() == [:no_overflow]
}

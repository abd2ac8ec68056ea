// Stages whose stream changes length when their demand wraps around. They don't promise `no_loss`,
// so only a control can show that.
import demand { Contract, Input, Output, Promises, Stage }
import ./helpers/buffer { Buffer }
import ./helpers/counter { Counter }
import ./helpers/searches { races_of_one }

// Counts up to `new_last` instead, once its demand overflows.
fn moves_its_end(edit counter: Counter, input: Input<Int>, new_last: Int) -> List<Output<Int>> {
  if input is :request(amount) and counter.wanted.checked_add(amount) is none {
    counter.last = new_last
  }

  counter.step(input)
}

test "a source that overflow cuts short, or sends past its end, fails" {
  (last, new_last) = each((1000, 1), (20, 1000))
  counter = Counter { last, ends_a_tick_later: true }
  stage = Stage { ..counter.stage(), step: moves_its_end(_, _, new_last) }
  expect demand.check(stage, races_of_one).failures() == [:no_overflow]
}

fn quits_at_overflow(edit buffer: Buffer, input: Input<Int>) -> List<Output<Int>> {
  overflows = input is :request(amount) and buffer.wanted.checked_add(amount) is none
  if buffer.is_done or not overflows { return buffer.step(input) }
  buffer.is_done = true
  [:cancel, :complete]
}

test "a stage that overflow makes give up on its source fails" {
  contract = Contract { buffer_size: 1, promises: Promises { no_loss: false } }
  stage = demand.number_stage(contract, Buffer { capacity: 1 }, quits_at_overflow)
  expect demand.check(stage, races_of_one).failures() == [:no_overflow]
}

import sim
import ./contract { Contract }
import ./stage { Output, of_numbers }
import ./timeline { unbounded }

const terms = Contract { buffer_size: 0, max_delay: 3 }

// Passes each signal on, and adds up its requests with no thought for overflow.
fn wire(edit total: Int, input: Input<Int>) -> List<Output<Int>> {
  if input is :request(amount) { total += amount }
  match input {
    :start | :tick => []
    :request(amount) => [:request(amount)]
    :cancel => [:cancel]
    :item(number) => [:item(number)]
    :complete => [:complete]
    :error => [:error]
  }
}

fn metronome(edit ticks: Int, input: Input<Int>, period: Int) -> List<Output<Int>> {
  if input is not :tick { return [] }
  ticks += 1
  if ticks % period == 0 { [:item(ticks)] } else { [] }
}

fn firehose(edit _state: Int, input: Input<Int>) -> List<Output<Int>> {
  var outputs = List<Output<Int>>()
  if input is :request(amount) {
    for number in 0..amount { outputs.push(:item(number)) }
  }

  outputs
}

fn spinner(edit state: Int, input: Input<Int>) -> List<Output<Int>> {
  if input is :request(amount) {
    for _ in 0..amount { state = state *% state +% 1 }
  }

  [:item(state)]
}

test "the source sends only what was requested, and nothing after its ending" {
  moves: List<Move> = [
    :send(1),
    :request(1),
    :send(5),
    :end(:error),
    :request(1),
    :send(1),
    :end(:complete),
  ]

  expect play(of_numbers(terms, 0, wire), moves) == [
    :started,
    :requested(1),
    :requested_source(1),
    :received(1),
    :delivered([1]),
    :source_ended(:error),
    :ended(:error),
    :requested(1),
    :requested_source(1),
  ]
}

test "the source's items race with a cancel" {
  events = play(of_numbers(terms, 0, wire), [:request(1), :cancel, :send(2)])
  expect events[3..] == [:canceled, :canceled_source, :received(1), :delivered([1])]
}

test "a wait lasts for the declared delay, which starts again at each delivery" {
  expect play(of_numbers(terms, 0, metronome(_, _, 4)), [:wait(2)])
    == [:started, :ticked(3), :deadline]
  expect play(of_numbers(terms, 0, metronome(_, _, 3)), [:wait(2)])
    == [:started, :ticked(3), :delivered([3]), :ticked(3), :delivered([6])]
}

test "a panic ends the timeline, after the input that caused it" {
  sim.allow_panics(1)
  events = play(of_numbers(terms, 0, wire), [:request(unbounded), :request(1), :cancel])
  expect events[3..] == [:requested(1), :crashed(:panicked)]
}

test "a stage that fills its memory is stopped" {
  sim.allow_panics(1)
  limits = Limits { memory_bytes: 1 << 20 }
  expect play(of_numbers(terms, 0, firehose), [:request(unbounded)], limits)
    == [:started, :requested(unbounded), :crashed(:out_of_memory)]
}

test "a stage that floods the timeline is stopped" {
  stage = of_numbers(terms, 0, firehose)
  expect play(stage, [:request(2)], Limits { outputs: 2 }).last() == :delivered([1])
  expect play(stage, [:request(3), :cancel], Limits { outputs: 2 }).last_items(2)
    == [:delivered([1]), :crashed(:flooded)]
}

test "a stage that never returns is stopped" {
  sim.allow_panics(1)
  events = play(of_numbers(terms, 0, spinner), [:request(unbounded)], Limits { cpu_time: 100ms })
  expect events.last_items(2) == [:requested(unbounded), :crashed(:out_of_time)]
}

test "a caller that's canceled doesn't blame the stage" {
  var was_interrupted = false
  _ = tasks.within(1s, () => {
    _ = tasks.sleep(2s)
    _ = play(of_numbers(terms, 0, wire), []) catch _ { was_interrupted = true }
  })

  expect was_interrupted
}

import sim
import ./contract { Contract }
import ./join { of_origins, of_stage }
import ./stage { Input, Output, Stage, of_numbers }
import ./timeline { unbounded }

const declared = Contract { buffer_size: 0, max_delay: 3 }

// Passes each signal on, and adds up its requests with no thought for overflow.
fn wire(edit total: Int, input: Input<Int>) -> List<Output<Int>> {
  if input is :request(amount) { total += amount }
  match input {
    :start | :tick => []
    :request(amount) => [:request(amount)]
    :cancel => [:cancel]
    :item(number) => [:item(number)]
    :complete => [:complete]
    :error => [:error]
  }
}

fn metronome(edit ticks: Int, input: Input<Int>, period: Int) -> List<Output<Int>> {
  if input is not :tick { return [] }
  ticks += 1
  if ticks % period == 0 { [:item(ticks)] } else { [] }
}

fn firehose(edit _state: Int, input: Input<Int>) -> List<Output<Int>> {
  var outputs = List<Output<Int>>()
  if input is :request(amount) {
    for number in 0..amount { outputs.push(:item(number)) }
  }

  outputs
}

fn spinner(edit state: Int, input: Input<Int>) -> List<Output<Int>> {
  if input is :request(amount) {
    for _ in 0..amount { state = state *% state +% 1 }
  }

  [:item(state)]
}

test "the source sends only what was requested, and nothing after its ending" {
  moves: List<Move> = [
    :send(1),
    :request(1),
    :send(5),
    :end(:error),
    :request(1),
    :send(1),
    :end(:complete),
  ]

  expect play(of_stage(of_numbers(declared, 0, wire)), moves, Limits {}) == [
    :started(1),
    :requested(1),
    :requested_source(1, 1),
    :received(Origin(1, 1)),
    :delivered([Origin(1, 1)]),
    :source_ended(1, :error),
    :ended(:error),
    :requested(1),
    :requested_source(1, 1),
  ]
}

test "the source's items race with a cancel" {
  events =
    play(of_stage(of_numbers(declared, 0, wire)), [:request(1), :cancel, :send(2)], Limits {})
  expect events[3..]
    == [:canceled, :canceled_source(1), :received(Origin(1, 1)), :delivered([Origin(1, 1)])]
}

test "a wait lasts for the declared delay, which starts again at each delivery" {
  expect play(of_stage(of_numbers(declared, 0, metronome(_, _, 4))), [:wait(2)], Limits {})
    == [:started(1), :ticked(3), :deadline]
  expect play(of_stage(of_numbers(declared, 0, metronome(_, _, 3))), [:wait(2)], Limits {})
    == [:started(1), :ticked(3), :delivered([Origin(1, 3)]), :ticked(3), :delivered([Origin(1, 6)])]
}

test "a panic ends the timeline, after the input that caused it" {
  sim.allow_panics(1)
  events = play(
    of_stage(of_numbers(declared, 0, wire)),
    [:request(unbounded), :request(1), :cancel],
    Limits {},
  )
  expect events[3..] == [:requested(1), :crashed(:panicked)]
}

fn third_tick(edit ticks: Int, input: Input<Int>, spins: Bool) -> List<Output<Int>> {
  if input is :tick { ticks += 1 }
  if ticks < 3 { return [] }
  if spins { spinner(edit ticks, :request(unbounded)) } else { panic("the third tick") }
}

test "the ticks that lead up to a crash are in the timeline" {
  sim.allow_panics(1)
  spins = each(false, true)
  stage = of_numbers(declared, 0, third_tick(_, _, spins))
  expect play(of_stage(stage), [:wait(1)], Limits { cpu_time: 100ms })
    == [:started(1), :ticked(3), :crashed(if spins { :out_of_time } else { :panicked })]
}

fn below_two(number: Int) -> Int {
  if number < 2 { number } else { panic("too large") }
}

test "a panic in make_item ends the timeline too, and needn't be repeated once it's known" {
  sim.allow_panics(1)
  stage = Stage { ..of_numbers(declared, 0, wire), make_item: below_two }
  moves: List<Move> = [:request(3), :send(3), :cancel]
  events = play(of_stage(stage), moves, Limits {})
  expect events[3..]
    == [:received(Origin(1, 1)), :delivered([Origin(1, 1)]), :make_item_panicked(Origin(1, 2))]
  expect play(of_stage(stage), moves, Limits {}, unmade: [Origin(1, 2)]) == events
}

test "the ticks before an unmade item or a flood are in the timeline" {
  stage = of_stage(of_numbers(declared, 0, wire))
  expect play(stage, [:request(1), :tick, :tick, :send(1)], Limits {}, unmade: [Origin(1, 1)])[3..]
    == [:ticked(2), :make_item_panicked(Origin(1, 1))]

  ticking = of_stage(of_numbers(declared, 0, metronome(_, _, 2)))
  expect play(ticking, [:wait(1)], Limits { outputs: 0 })[1..] == [:ticked(2), :crashed(:flooded)]
}

test "a stage that fills its memory is stopped" {
  sim.allow_panics(1)
  limits = Limits { memory_bytes: 1 << 20 }
  expect play(of_stage(of_numbers(declared, 0, firehose)), [:request(unbounded)], limits)
    == [:started(1), :requested(unbounded), :crashed(:out_of_memory)]
}

test "a stage that floods the timeline is stopped" {
  stage = of_numbers(declared, 0, firehose)
  expect play(of_stage(stage), [:request(2)], Limits { outputs: 2 }).last()
    == :delivered([Origin(1, 1)])
  expect play(of_stage(stage), [:request(3), :cancel], Limits { outputs: 2 }).last_items(2)
    == [:delivered([Origin(1, 1)]), :crashed(:flooded)]
}

test "a stage that never returns is stopped" {
  sim.allow_panics(1)
  events = play(of_stage(of_numbers(declared, 0, spinner)), [:request(unbounded)], Limits {
    cpu_time: 100ms,
  })

  expect events.last_items(2) == [:requested(unbounded), :crashed(:out_of_time)]
}

test "a caller that's canceled doesn't blame the stage" {
  var was_interrupted = false
  _ = tasks.within(1s, () => {
    _ = tasks.sleep(2s)
    _ = play(of_stage(of_numbers(declared, 0, wire)), [], Limits {}) catch _ {
      was_interrupted = true
    }
  })

  expect was_interrupted
}

test "a scenario that's stopped for its caller's sake doesn't blame the stage either" {
  expect crash_for(each(tasks.StopReason.canceled, tasks.StopReason.shutdown)) fails Interrupted {}
}

type Few = Int where 0 <= it <= 3
type Reply = List<Output<Int>> where it.size <= 3
type ShortMove = request(Few) | cancel | send(Few) | end(Ending) | tick | wait(Few)

// Gives the next of its replies at each input. Its items tell which input it was given.
fn parrot(edit replies: List<Reply>, input: Input<Int>) -> List<Output<Int>> {
  if replies.is_empty() { return [] }
  code = match input {
    :start => -1
    :tick => -2
    :cancel => -3
    :complete => -4
    :error => -5
    :request(amount) => -10 - amount
    :item(number) => number
  }

  replies.remove(0).map(output => if output is :item(_) { Output<Int>.item(code) } else { output })
}

// A slow driver, which keeps nothing but the timeline.
data PlainDriver { replies: List<Reply>, max_delay: Few, events: List<Event> = [] }

fn PlainDriver.feed(edit self, input: Input<Int>, event: Event) -> Bool {
  if event is :ticked(_) and @events.last() is some(:ticked(ticks)) {
    _ = @events.pop()
    @events.push(:ticked(ticks + 1))
  } else {
    @events.push(event)
  }

  outputs = parrot(edit @replies, input)
  @events.extend(outputs.map(output => match output {
    :request(amount) => Event.requested_source(1, amount)
    :cancel => Event.canceled_source(1)
    :item(code) => Event.delivered([Origin(1, code)])
    :complete => Event.ended(:complete)
    :error => Event.ended(:error)
  }))

  outputs.any(output => output is :item(_))
}

fn PlainDriver.make(edit self, move: ShortMove) {
  is_source_over = @events.any(event => event is :source_ended(_, _))
  match move {
    :request(amount) => _ = @feed(:request(amount), :requested(amount))
    :cancel => _ = @feed(:cancel, :canceled)
    :tick => _ = @feed(:tick, :ticked(1))
    :end(_) | :send(_) if is_source_over => {}
    :end(:complete) => _ = @feed(:complete, :source_ended(1, :complete))
    :end(:error) => _ = @feed(:error, :source_ended(1, :error))
    :send(count) => for _ in 0..count {
      number = 1 + @events.count(event => event is :received(_))
      allowed =
        @events.sum(event => if event is :requested_source(1, n) { min(n, number) } else { 0 })
      if number <= allowed { _ = @feed(:item(number), :received(Origin(1, number))) }
    }
    :wait(patience) => {
      var ticks = List<Bool>()  // Whether each one delivered.
      while ticks.last_items(@max_delay) != List.filled(@max_delay, false) {
        if ticks.count(did_deliver => did_deliver) == patience { return }
        ticks.push(@feed(:tick, :ticked(1)))
      }

      @events.push(:deadline)
    }
  }
}

table in_full(move: ShortMove) -> Move {
  :request(amount) => :request(amount)
  :cancel          => :cancel
  :send(count)     => :send(count)
  :end(ending)     => :end(ending)
  :tick            => :tick
  :wait(patience)  => :wait(patience)
}

test "the timeline is the one that a plain driver records" (
  replies: List<Reply>,
  moves: List<ShortMove>,
  max_delay: Few,
) {
  var plain = PlainDriver { replies, max_delay }
  _ = plain.feed(:start, :started(1))
  for move in moves { plain.make(move) }

  stage = of_numbers(Contract { buffer_size: 0, max_delay }, replies, parrot)
  expect play(of_stage(stage), moves.map(in_full), Limits {}) == plain.events
}

fn origins_but(code: Int, unlucky: Int) -> List<Int> {
  if code == unlucky { panic("an unlucky item") }
  [code]
}

// The stage's inputs and outputs, with nothing to say which item a delivery was.
fn signals(events: [Event]) -> List<Event> {
  events.filter_map(event => match event {
    :delivered(_) => Event.delivered([])
    :started(_) | :ticked(_) | :requested(_) | :canceled | :received(_) | :source_ended(_, _) =>
      event
    :ended(_) | :requested_source(_, _) | :canceled_source(_) | :deadline | :crashed(_) => event
    else => none
  })
}

test "a panic in origins hides none of the stage's signals, and adds none" (
  replies: List<Reply>,
  moves: List<ShortMove>,
  pick: u8,
) {
  sim.allow_panics(1)
  sound = of_numbers(declared, replies, parrot)
  events = play(of_stage(sound), moves.map(in_full), Limits {})
  codes = events.filter_map(event => if event is :delivered([item]) { item.number } else { none })
  if codes.is_empty() { return }
  stage = Stage { ..sound, origins: origins_but(_, codes[Int(pick) % codes.size]) }
  expect signals(play(of_stage(stage), moves.map(in_full), Limits {})) == signals(events)
}

type Source = Int where 1 <= it <= 3
type JoinReply = List<Ask> where it.size <= 2
data Ask { source: Source, amount: Few }
type JoinMove = send_from(Source, Few) | end_source(Source, Ending)

// Makes the next of its requests at each input, and delivers what it's given. An ending is
// delivered as the number 0 of its source, or -1 for an error.
fn echo(edit replies: List<JoinReply>, input: JoinInput<Origin>) -> List<JoinOutput<Origin>> {
  asks = replies.pop() else []
  heard: List<JoinOutput<Origin>> = match input {
    :item(source, item) => [:item(item), :item(Origin(source, item.number))]
    :complete(source) => [:item(Origin(source, 0))]
    :error(source) => [:item(Origin(source, -1))]
    else => []
  }

  heard + asks.map(ask => JoinOutput<Origin>.request(ask.source, ask.amount))
}

fn asked_in(edit replies: List<JoinReply>) -> List<Event> {
  (replies.pop() else []).map(ask => Event.requested_source(ask.source, ask.amount))
}

test "each source has its own demand, numbers and ending" (
  replies: List<JoinReply>,
  moves: List<JoinMove>,
) {
  var left = copy replies
  var expected = [Event.started(3)] + asked_in(edit left), played = List<Move>()
  for move in moves {
    (:send_from(source, _) | :end_source(source, _)) = move
    is_over = Ending.all.any(ending => expected.has(:source_ended(source, ending)))
    match move {
      :send_from(_, count) => {
        played.push(:send_from(source, count))
        for _ in 0..count {
          sent = expected.count(event => event is :received(item) and item.source == source)
          allowed = expected.sum(
            event => if event is :requested_source(named, amount) and named == source {
              amount
            } else {
              0
            }
          )
          if is_over or sent == allowed { break }
          item = Origin(source, sent + 1)
          expected += [Event.received(item), :delivered([item]), :delivered([item])]
            + asked_in(edit left)
        }
      }
      :end_source(_, ending) => {
        played.push(:end_source(source, ending))
        if is_over { continue }
        sign = Origin(source, if ending == :complete { 0 } else { -1 })
        expected += [Event.source_ended(source, ending), :delivered([sign])] + asked_in(edit left)
      }
    }
  }

  expect play(of_origins(3, declared, replies, echo), played, Limits {}) == expected
}

test "a move for a source that the stage doesn't have does nothing" {
  source = each(Int.min_value(), 0, 3, 5)
  expect play(
    of_origins(2, declared, [], echo),
    [:send_from(source, 1), :end_source(source, :error)],
    Limits {},
  ) == [:started(2)]
}

fn says(
  edit _state: Int,
  _input: JoinInput<Origin>,
  output: JoinOutput<Origin>,
) -> List<JoinOutput<Origin>> {
  [output]
}

test "a request or a cancel for such a source is a crash" {
  source = each(Int.min_value(), 0, 3, 5)
  (output, event) = each(
    (JoinOutput<Origin>.request(source, 0), Event.requested_source(source, 0)),
    (JoinOutput<Origin>.cancel(source), Event.canceled_source(source)),
  )

  expect play(of_origins(2, declared, 0, says(_, _, output)), [:tick], Limits {})
    == [:started(2), event, :crashed(:no_such_source)]
}

// README.md's examples.
import demand { Contract, Input, JoinInput, JoinOutput, Origin, Output, unbounded }

// Passes every signal on, until the stream is over.
data Relay { is_done: Bool = false }

fn Relay.step(edit self, input: Input<Int>) -> List<Output<Int>> {
  if @is_done { return [] }
  @is_done = input is :cancel | :complete | :error
  match input {
    :start | :tick => []
    :request(amount) => [:request(amount)]
    :cancel => [:cancel]
    :item(number) => [:item(number)]
    :complete => [:complete]
    :error => [:error]
  }
}

test "the relay's report has no line for no_starvation" {
  report = demand.check(demand.number_stage(Contract { buffer_size: 0 }, Relay {}, Relay.step))
  expect "{report}" == """
    Outcome: passed

    passed        within_demand        delivers no more than was requested
    passed        no_overflow          counts enormous demand without overflow
    passed        zero_request         treats a request for zero as declared
    passed        single_ending        sends nothing after completion or an error
    passed        stops_on_cancel      stops within its allowance when canceled
    passed        no_stall             never leaves demand waiting for nothing
    passed        no_crash             never panics or runs away
    passed        within_buffer        holds no more than its buffer size
    passed        in_order             delivers items in the source's order
    passed        no_duplicates        delivers each item at most once
    passed        no_loss              delivers every item before it ends
    passed        no_invention         delivers only what the source sent
    passed        forwards_completion  passes on the source's completion
    passed        forwards_errors      passes on the source's error
    passed        releases_source      cancels a source that it no longer needs
    """
}

// Holds at most one item of each source, and delivers the oldest first.
data Merge {
  running: List<Int> = [1, 2],
  held: Deque<Origin> = Deque(),
  wanted: Int = 0,
  is_done: Bool = false,
}

fn Merge.step(edit self, input: JoinInput<Origin>) -> List<JoinOutput<Origin>> {
  if @is_done { return [] }
  if input is :complete(ended) | :error(ended) { @running.retain(source => source != ended) }
  match input {
    :start => return [:request(1, 1), :request(2, 1)]
    :tick | :complete(_) => {}
    :request(amount) => @wanted = @wanted.checked_add(amount) else unbounded
    :item(_, item) => @held.push_back(item)
    :cancel => return @stop()
    :error(_) => return @stop() + [:error]
  }

  var outputs = List<JoinOutput<Origin>>()
  while @wanted > 0 and @held.pop_front() is some(item) {
    @wanted -= 1
    outputs.push(:item(item))
    if @running.has(item.source) { outputs.push(:request(item.source, 1)) }
  }

  if @running.is_empty() and @held.size == 0 { outputs + @stop() + [:complete] } else { outputs }
}

fn Merge.stop(edit self) -> List<JoinOutput<Origin>> {
  @is_done = true
  @running.map(source => JoinOutput<Origin>.cancel(source))
}

test "the merge passes" {
  set_time_limit(120s)
  join = demand.number_join(2, Contract { buffer_size: 2 }, Merge {}, Merge.step)
  expect demand.check_join(join).outcome() == :passed
}

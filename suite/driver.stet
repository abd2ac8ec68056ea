// Plays the sources and the subscriber against a stage, and records what happens.
import tasks
import ./join { Join, JoinInput, JoinOutput }
import ./lookout { Interrupted, Lookout, with_lookout }
import ./terms { arrivals_from, source_ending, source_requests, sums_up }
import ./timeline { Amount, Crash, Ending, Event, Origin, Standing }

// One thing that the suite does to a stage. A source never breaks the protocol, but it may not have
// heard a cancel yet. The subscriber may not have heard an ending.
pub type Move =
  | request(Amount)
  | cancel
  | send_from(Int, Size)  // This source sends this many items, or as many as were requested of it.
  | end_source(Int, Ending)  // This source ends, unless it already has.
  | send(Size)  // These two are the same for source 1, which is all that most stages have.
  | end(Ending)
  | tick
  // Ticks pass until the stage's deadline. A stage that keeps delivering keeps putting that off, so
  // the wait is given up after this many ticks that delivered something.
  | wait(Size)

// What one scenario may use. A stage that loops over an enormous request is stopped by these.
pub data Limits {
  cpu_time: Duration = 10s,
  memory_bytes: Size = 1 << 30,
  // This bounds the timeline, which doesn't count as the stage's memory.
  outputs: Size = 4_000_000,
}

data TooManyOutputs {}
data NoSuchSource {}
data Unmade { item: Origin }

// The events are kept outside the stage's task, so that they outlive its crash.
shared type Recorder {
  events: List<Event> = [],
  last_ticks: Size? = none,
  event_for_panic: Event = :crashed(:panicked),
}

shared port Recording = Recorder { add, set_last_ticks, blame, blamed, finish }

// Held during a call of one of the author's functions other than `step`, so that a panic there
// isn't taken for the stage's. A cleanup is much cheaper than telling the recorder of each call.
unique type HelperCall { event_for_panic: Event } cleanup Recording.blame(event_for_panic)

// Most steps are ticks, so a run of them is only sent to the recorder once it's over. The cleanup
// sends it if the scenario ends first, even in a crash.
unique type UnsentTicks { count: Size } cleanup Recording.set_last_ticks(count)

fn Recorder.add(edit self, take event: Event) {
  claim @events == old @events + [event]

  @events.push(event)
}

fn Recorder.set_last_ticks(edit self, count: Size) {
  claim @last_ticks == count and @events == old @events

  @last_ticks = count
}

fn Recorder.blame(edit self, take event: Event) { @event_for_panic = event }
fn Recorder.blamed(self) -> Event { @event_for_panic }

fn Recorder.finish(edit self) -> List<Event> {
  claim result == old @events + if old @last_ticks is some(count) { [:ticked(count)] } else { [] }

  if @last_ticks is some(count) { @events.push(:ticked(count)) }
  replace(edit @events, [])
}

// Starts a fresh copy of the stage, and makes each move. If the stage panics or goes over a limit,
// that's the last event, and so is a panic in `make_item`. If that's already known to panic on the
// items in `unmade`, the timeline is the same without another panic.
pub fn play<State: Owned + Copy, In: Owned, Out: Owned>(
  stage: Join<State, In, Out>,
  moves: [Move],
  limits: Limits,
  unmade: [Origin] = [],
) -> List<Event> {
  events = play_once(stage, moves, limits, unmade)
  if events.last() != :origins_panicked { return events }

  // The stage did deliver that item, and perhaps more in the same step. It does the same each time,
  // so a second run has the rest, unless a limit happens to stop it sooner.
  whole = play_without_origins(stage, moves, limits, unmade)
  events + [:delivered([])] + whole[min(events.size, whole.size)..]
}

// Every item is recorded with no origins.
pub fn play_without_origins<State: Owned + Copy, In: Owned, Out: Owned>(
  stage: Join<State, In, Out>,
  moves: [Move],
  limits: Limits,
  unmade: [Origin],
) -> List<Event> {
  play_once(Join { ..stage, origins: no_origins }, moves, limits, unmade)
}

fn no_origins<Out: Owned>(_item: Out) -> List<Origin> { [] }

fn play_once<State: Owned + Copy, In: Owned, Out: Owned>(
  stage: Join<State, In, Out>,
  moves: [Move],
  limits: Limits,
  unmade: [Origin],
) -> List<Event> {
  // The timeline has all that the recorder was sent, however the scenario ended.
  claim if succeeds {
    any Recorder.finish returned events { events.is_prefix_of(result) }
  }

  claim if succeeds { Recorder.finish.calls.size == 1 }

  if not tasks.yield_now() { fail Interrupted {} }
  task_limits = tasks.Limits { cpu: :total(limits.cpu_time), memory: limits.memory_bytes }
  with Recording = Recorder {} {
    tasks.isolated(limits: task_limits, () => with_lookout(lookout => {
      run_session(stage, moves, limits, unmade, lookout)
    })) catch stop {
      last: Event = match stop {
        tasks.StopReport(report) => match crash_for(report.reason) {
          :panicked => Recording.blamed()
          crash => :crashed(crash)
        }
        TooManyOutputs(_) => :crashed(:flooded)
        NoSuchSource(_) => :crashed(:no_such_source)
        Unmade(unsent) => :make_item_panicked(unsent.item)
        Interrupted(_) => fail Interrupted {}
      }

      return Recording.finish() + [last]
    }

    Recording.finish()
  }
}

fn run_session<State: Owned + Copy, In: Owned, Out: Owned>(
  stage: Join<State, In, Out>,
  moves: [Move],
  limits: Limits,
  unmade: [Origin],
  take lookout: Lookout,
) {
  // Every tick reaches the recorder, whether the moves run out or the session fails first.
  claim ticks_added() + last_ticks() == ticks_given()

  // If the stage crashes, Stet runs that same cleanup, which then holds all the ticks that are due.
  claim before Session<State, In, Out>.step(session, input) {
    ticks_added() + session.unsent_ticks() == ticks_given() + if input is :tick { 1 } else { 0 }
  }

  // The stage is only given the requests that are among the moves.
  claim before Session<State, In, Out>.step(_, input) {
    if input is :request(amount) { moves.has(:request(amount)) }
  }

  var session = Session { stage, unmade, lookout, outputs_left: limits.outputs }
  _ = session.feed(:start, :started(stage.sources))
  for move in moves {
    invariant keeps_ticks(0, session.unsent_ticks(), ticks_given())

    session.make(move)
  }
}

fn crash_for(reason: tasks.StopReason) -> Crash {
  match reason {
    :panic => :panicked
    :cpu => :out_of_time
    :memory => :out_of_memory
    :canceled | :shutdown => fail Interrupted {}
  }
}

type Session<State: Owned + Copy, In: Owned, Out: Owned> {
  stage: Join<State, In, Out>,
  unmade: List<Origin>,
  lookout: Lookout,
  outputs_left: Size,
  standing: Standing = Standing {},
  unsent: UnsentTicks? = none,
  recorded: ProofOnly<List<Event>> = proof_only([]),
}
  claim sums_up(@standing, @recorded)
  claim every source in @standing.sources { source.demand >= 0 }

fn Session.make(edit self, move: Move) {
  // No event gets round the rules in `record`.
  claim never uses Recording.add except [Session.record]
  claim if succeeds or fails {
    keeps_ticks((old self).unsent_ticks(), @unsent_ticks(), ticks_given())
  }

  match move {
    :request(amount) => _ = @feed(:request(amount), :requested(amount))
    :cancel => _ = @feed(:cancel, :canceled)
    :send_from(source, count) => @send(source, count)
    :end_source(source, ending) => @end(source, ending)
    :send(count) => @send(1, count)
    :end(ending) => @end(1, ending)
    :tick => _ = @feed(:tick, :ticked(1))
    :wait(max_busy_ticks) => @wait(max_busy_ticks)
  }
}

fn Session.send(edit self, source: Int, count: Size) {
  claim if succeeds or fails {
    keeps_ticks((old self).unsent_ticks(), @unsent_ticks(), ticks_given())
  }

  for _ in 0..count {
    invariant keeps_ticks((old self).unsent_ticks(), @unsent_ticks(), ticks_given())

    if not @may_signal(source) or @standing.source(source).demand == 0 { return }
    origin = Origin(source, @standing.source(source).items_sent + 1)
    _ = @feed(:item(source, @make_item(origin)), :received(origin))
  }
}

fn Session.end(edit self, source: Int, ending: Ending) {
  if not @may_signal(source) { return }
  input: JoinInput<In> = if ending == :complete { :complete(source) } else { :error(source) }
  _ = @feed(input, :source_ended(source, ending))
}

fn Session.may_signal(self, source: Int) -> Bool {
  @has_source(source) and @standing.source(source).ending is none
}

fn Session.has_source(self, source: Int) -> Bool { 1 <= source <= @stage.sources }

fn Session.make_item(self, origin: Origin) -> In {
  if @unmade.has(origin) { fail Unmade { item: origin } }
  call = HelperCall { event_for_panic: :make_item_panicked(origin) }
  item = @stage.make_item(origin)
  call.cancel_cleanup()
  item
}

fn Session.origins(self, item: Out) -> List<Origin> {
  call = HelperCall { event_for_panic: :origins_panicked }
  items = @stage.origins(item)
  call.cancel_cleanup()
  items
}

fn Session.wait(edit self, max_busy_ticks: Size) {
  claim if succeeds or fails {
    keeps_ticks((old self).unsent_ticks(), @unsent_ticks(), ticks_given())
  }

  var idle_ticks = 0, busy_ticks = 0
  while idle_ticks < @stage.contract.max_delay {
    // This is what makes the deadline fair.
    invariant quiet_ticks(@recorded) >= idle_ticks
    invariant keeps_ticks((old self).unsent_ticks(), @unsent_ticks(), ticks_given())

    if busy_ticks == max_busy_ticks { return }
    if @feed(:tick, :ticked(1)) {
      busy_ticks += 1
      idle_ticks = 0
    } else {
      idle_ticks += 1
    }
  }

  @record(:deadline)
}

// Runs one step, and returns whether it delivered anything.
fn Session.feed(edit self, input: JoinInput<In>, take event: Event) -> Bool {
  proved require is_record_of_input(event, input)
    and is_fair(@recorded, event, @stage.sources, @stage.contract.max_delay)

  claim @stage.contract == old @stage.contract and @stage.sources == old @stage.sources
  claim (old @recorded + [event]).is_prefix_of(@recorded)
  claim if succeeds or fails {
    keeps_ticks((old self).unsent_ticks(), @unsent_ticks(), ticks_in(event))
  }

  claim if succeeds and not result and event == :ticked(1) {
    quiet_ticks(@recorded) == quiet_ticks(old @recorded) + 1
  }

  @record(event)
  outputs = @step(input)
  @record_outputs(outputs)
  @lookout.stop_if_interrupted()
  outputs.any(output => output is :item(_))
}

// Claims can't name the calls of a stored function, so they name this.
fn Session.step(edit self, input: JoinInput<In>) -> List<JoinOutput<Out>> {
  @stage.step(edit @stage.state, input)
}

fn Session.record_outputs(edit self, outputs: [JoinOutput<Out>]) {
  // Each output is recorded once, in order, as what it is.
  claim if succeeds { adds_outputs(old @recorded, @recorded, outputs) }
  claim fails
    == (outputs.size > old @outputs_left or any output in outputs {
      output is :request(source, _) | :cancel(source) and not 1 <= source <= @stage.sources
    })

  claim @stage.contract == old @stage.contract and @stage.sources == old @stage.sources
  claim if succeeds or fails { keeps_ticks((old self).unsent_ticks(), @unsent_ticks(), 0) }
  claim if not outputs.any(output => output is :item(_)) {
    quiet_ticks(@recorded) == quiet_ticks(old @recorded)
  }

  for output in outputs {
    invariant keeps_ticks((old self).unsent_ticks(), @unsent_ticks(), 0)

    if @outputs_left == 0 { fail TooManyOutputs {} }
    @outputs_left -= 1
    @record(match output {
      :request(source, amount) => :requested_source(source, amount)
      :cancel(source) => :canceled_source(source)
      :item(item) => :delivered(@origins(item))
      :complete => :ended(:complete)
      :error => :ended(:error)
    })

    if output is :request(source, _) | :cancel(source) and not @has_source(source) {
      fail NoSuchSource {}
    }
  }
}

fn Session.record(edit self, take event: Event) {
  proved require is_fair(@recorded, event, @stage.sources, @stage.contract.max_delay)

  claim @recorded == old @recorded + [event]
  claim if succeeds or fails {
    keeps_ticks((old self).unsent_ticks(), @unsent_ticks(), ticks_in(event))
  }

  // Each event reaches the recorder in order, with the ticks in a row added up.
  spec held = old @unsent?.count
  claim if event is :ticked(more) {
    Recording.add never called and @unsent?.count == (held else 0) + more
  } else {
    @unsent is none
      and Recording.add.calls.map(call => call.args.event)
        == if held is some(count) { [:ticked(count), event] } else { [event] }
  }

  @standing.apply(event)
  @recorded = proof_only(@recorded + [event])
  ticks = take_ticks(edit @unsent)
  if event is :ticked(more) {
    @unsent = UnsentTicks { count: (ticks else 0) + more }
    return
  }

  if ticks is some(count) { Recording.add(:ticked(count)) }
  Recording.add(event)
}

fn take_ticks(edit held: UnsentTicks?) -> Size? {
  claim result == old held?.count and held is none

  unsent = try held.take()
  count = unsent.count
  unsent.cancel_cleanup()
  count
}

// Each of these ticks is either with the recorder or still held, and the cleanup hasn't run.
spec fn keeps_ticks(held_before: Int, held: Int, given: Int) -> Bool {
  ticks_added() + held == held_before + given and Recording.set_last_ticks never called
}

spec fn Session.unsent_ticks(self) -> Int { @unsent?.count else 0 }

spec fn ticks_in(event: Event) -> Int {
  if event is :ticked(count) { count } else { 0 }
}

spec fn ticks_given() -> Int { Session.feed(event: :ticked(1)).calls.size }
spec fn ticks_added() -> Int { Recording.add.calls.sum(call => ticks_in(call.args.event)) }
spec fn last_ticks() -> Int { Recording.set_last_ticks.calls.last()?.args.count else 0 }

// The suite keeps its own side of the protocol, so the stage is never blamed for the suite's fault.
spec fn is_fair(before: [Event], event: Event, sources: Int, max_delay: Int) -> Bool {
  match event {
    :started(count) => count == sources
    :received(item) => 1 <= item.source <= sources
      and item.number == arrivals_from(before, item.source) + 1
      and item.number <= source_requests(before, item.source)
      and source_ending(before, item.source) is none
    :source_ended(source, _) => 1 <= source <= sources and source_ending(before, source) is none
    :deadline => quiet_ticks(before) >= max_delay
    else => true
  }
}

// How many ticks have passed since the last delivery, or the last input that wasn't a tick.
spec fn quiet_ticks(events: [Event]) -> Int {
  claim result >= 0

  last = events.last() else return 0
  earlier = quiet_ticks(events[..events.size - 1])
  match last {
    :ticked(ticks) => earlier + ticks
    :ended(_) | :requested_source(_, _) | :canceled_source(_) | :deadline | :crashed(_) => earlier
    :make_item_panicked(_) | :origins_panicked => earlier
    :started(_) | :requested(_) | :canceled | :received(_) | :source_ended(_, _) | :delivered(_) =>
      0
  }
}

spec fn is_record_of_input<Item: Owned>(event: Event, input: JoinInput<Item>) -> Bool {
  match input {
    :start => event is :started(_)
    :tick => event == :ticked(1)
    :request(amount) => event == :requested(amount)
    :cancel => event == :canceled
    :item(source, _) => event is :received(item) and item.source == source
    :complete(source) => event == :source_ended(source, :complete)
    :error(source) => event == :source_ended(source, :error)
  }
}

spec fn adds_outputs<Item: Owned>(
  before: [Event],
  after: [Event],
  outputs: [JoinOutput<Item>],
) -> Bool {
  after.size == before.size + outputs.size
    and before.is_prefix_of(after)
    and every at, output in outputs {
      event = after[before.size + at]
      match output {
        :request(source, amount) => event == :requested_source(source, amount)
        :cancel(source) => event == :canceled_source(source)
        :item(_) => event is :delivered(_)
        :complete => event == :ended(:complete)
        :error => event == :ended(:error)
      }
    }
}

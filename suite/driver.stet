// Plays the source and the subscriber against a stage, and records what happens.
import tasks
import ./stage { Input, Stage }
import ./timeline { Amount, Crash, Ending, Event, Standing }

// One thing that the suite does to a stage. The source never breaks the protocol, but it may not
// have heard a cancel yet. The subscriber may not have heard an ending.
pub type Move =
  | request(Amount)
  | cancel
  | send(Size)   // The source sends this many items, or as many as the stage has requested.
  | end(Ending)  // The source ends, unless it already has.
  | tick
  // Ticks pass until the stage's deadline. A stage that keeps delivering keeps putting that off, so
  // the wait is given up after this many ticks that delivered something.
  | wait(Size)

// What one scenario may use. A stage that loops over an enormous request is stopped by these.
pub data Limits {
  cpu_time: Duration = 10s,
  memory_bytes: Size = 1 << 30,
  // This bounds the timeline, which doesn't count as the stage's memory.
  outputs: Size = 4_000_000,
}

data TooManyOutputs {}

// The caller's task was canceled or passed its deadline, which says nothing about the stage.
pub data Interrupted {}

Interrupted is Shown {
  fn text(self) -> Text { "the conformance suite was interrupted" }
}

// The events are kept outside the stage's task, so that they outlive its crash.
shared type Recorder { events: List<Event> = [] }
shared port Recording = Recorder { add, finish }

fn Recorder.add(edit self, take event: Event) {
  if event is :ticked(more) and @events.last() is some(:ticked(ticks)) {
    @events[@events.size - 1] = :ticked(ticks + more)
  } else {
    @events.push(event)
  }
}

fn Recorder.finish(edit self) -> List<Event> { replace(edit @events, []) }

// Starts a fresh copy of the stage, and makes each move. If the stage panics or goes over a limit,
// that's the last event.
pub fn play<State: Owned + Copy, In: Owned, Out: Owned>(
  stage: Stage<State, In, Out>,
  moves: [Move],
  limits: Limits = Limits {},
) -> List<Event> {
  if not tasks.yield_now() { fail Interrupted {} }
  task_limits = tasks.Limits { cpu: :total(limits.cpu_time), memory: limits.memory_bytes }
  with Recording = Recorder {} {
    tasks.isolated(limits: task_limits, () => {
      var session = Session { stage, outputs_left: limits.outputs }
      _ = session.feed(:start, :started)
      for move in moves { session.make(move) }
    }) catch stop {
      Recording.add(:crashed(match stop {
        tasks.StopReport(report) => crash_for(report.reason)
        TooManyOutputs(_) => :flooded
      }))
    }

    Recording.finish()
  }
}

fn crash_for(reason: tasks.StopReason) -> Crash {
  match reason {
    :panic => :panicked
    :cpu => :out_of_time
    :memory => :out_of_memory
    :canceled | :shutdown => fail Interrupted {}
  }
}

type Session<State: Owned + Copy, In: Owned, Out: Owned> {
  stage: Stage<State, In, Out>,
  outputs_left: Size,
  standing: Standing = Standing {},
  items_sent: Int = 0,
}

fn Session.make(edit self, move: Move) {
  match move {
    :request(amount) => _ = @feed(:request(amount), :requested(amount))
    :cancel => _ = @feed(:cancel, :canceled)
    :send(count) => @send(count)
    :end(ending) => if @standing.source_ending is none {
      _ = @feed(if ending == :complete { :complete } else { :error }, :source_ended(ending))
    }
    :tick => _ = @feed(:tick, :ticked(1))
    :wait(max_busy_ticks) => @wait(max_busy_ticks)
  }
}

fn Session.send(edit self, count: Size) {
  for _ in 0..count {
    if @standing.source_demand == 0 or @standing.source_ending is not none { return }
    @items_sent += 1
    _ = @feed(:item(@stage.make_item(@items_sent)), :received(@items_sent))
  }
}

fn Session.wait(edit self, max_busy_ticks: Size) {
  var idle_ticks = 0, busy_ticks = 0
  while idle_ticks < @stage.contract.max_delay {
    if busy_ticks == max_busy_ticks { return }
    if @feed(:tick, :ticked(1)) {
      busy_ticks += 1
      idle_ticks = 0
    } else {
      idle_ticks += 1
    }
  }

  @record(:deadline)
}

// Runs one step, and returns whether it delivered anything.
fn Session.feed(edit self, input: Input<In>, take event: Event) -> Bool {
  @record(event)
  outputs = @stage.step(edit @stage.state, input)
  for output in outputs {
    if @outputs_left == 0 { fail TooManyOutputs {} }
    @outputs_left -= 1
    @record(match output {
      :request(amount) => :requested_source(amount)
      :cancel => :canceled_source
      :item(item) => :delivered(@stage.origins(item))
      :complete => :ended(:complete)
      :error => :ended(:error)
    })
  }

  outputs.any(output => output is :item(_))
}

fn Session.record(edit self, take event: Event) {
  @standing.apply(event)
  Recording.add(event)
}

// The record of what passed between a stage and its neighbors. Every verdict is drawn from it.
import ./terms { sums_up }

// A number of items that's requested at once.
pub type Amount = Int where it >= 0

pub const unbounded: Amount = Int.max_value()

pub const max_sources = 4
pub type SourceCount = Int where 1 <= it <= max_sources

// One item of one source. Sources are numbered from 1, and so are each one's items.
pub data Origin { source: Int, number: Int }

pub fn Origin.new(source: Int, number: Int) -> Origin { Origin { source, number } }

pub type Ending = complete | error

pub type Crash =
  | panicked
  | out_of_time
  | out_of_memory
  | flooded
  | no_such_source  // The event before is a request or a cancel for a source that it doesn't have.

pub type Event =
  // The stage's inputs. Here and below, an Int is a source's number.
  | started(SourceCount)
  | ticked(Size)  // This many ticks passed. The stage was silent for all but perhaps the last.
  | requested(Amount)
  | canceled
  | received(Origin)
  | source_ended(Int, Ending)
  // The stage's outputs. Each is an answer to the nearest input before it.
  | delivered(List<Origin>)  // One item, made from these items of the sources.
  | ended(Ending)
  | requested_source(Int, Amount)
  | canceled_source(Int)
  // The suite's own remarks.
  | deadline  // The stage has had all the time that it declared, so whatever it owes is overdue.
  | crashed(Crash)
  | make_item_panicked(Origin)  // This item can't be sent, so the timeline ends.
  // It panicked on the next item. That one and all later ones are recorded with no origins, since
  // nobody knows which they were.
  | origins_panicked

// How many items the stage delivered.
pub fn items_in(events: [Event]) -> Size { events.count(event => event is :delivered(_)) }

// Where both sides stand after some events.
pub data Standing {
  // What the subscriber has requested and not yet been sent. No timeline can overflow an i128.
  demand: i128 = 0,
  has_delivered: Bool = false,
  has_zero_request: Bool = false,
  is_canceled: Bool = false,
  ending: Ending? = none,
  source_count: SourceCount = 1,
  sources: [SourceStanding; max_sources] = [SourceStanding {}; max_sources],
}

pub data SourceStanding {
  // What the stage has requested of it and not yet been sent.
  demand: i128 = 0,
  items_sent: Int = 0,
  is_canceled: Bool = false,
  ending: Ending? = none,
  // Its ending, if that came before the stage had canceled it.
  timely_ending: Ending? = none,
}

pub fn Standing.after(events: [Event]) -> Standing {
  claim sums_up(result, events)

  // Neither side's demand can overflow.
  claim never panics

  var standing = Standing {}
  for at, event in events {
    invariant sums_up(standing, events[..at])
    invariant -at <= standing.demand <= at * Int.max_value()
    invariant every source in standing.sources {
      -at <= source.demand <= at * Int.max_value() and 0 <= source.items_sent <= at
    }

    standing.apply(event)
  }

  standing
}

pub fn Standing.apply(edit self, event: Event) {
  match event {
    :started(count) => @source_count = count
    :requested(0) => @has_zero_request = true
    :requested(amount) => @demand += amount
    :canceled => @is_canceled = true
    :delivered(_) => {
      @demand -= 1
      @has_delivered = true
    }
    :ended(ending) => if @ending is none { @ending = ending }
    :received(Origin { source, .. })
        | :source_ended(source, _)
        | :requested_source(source, _)
        | :canceled_source(source) => {
      // A stage may name a source that it doesn't have.
      if 1 <= source <= max_sources { @sources[source - 1].apply(event) }
    }
    :ticked(_) | :deadline | :crashed(_) | :make_item_panicked(_) | :origins_panicked => {}
  }
}

fn SourceStanding.apply(edit self, event: Event) {
  match event {
    :received(_) => {
      @demand -= 1
      @items_sent += 1
    }
    :source_ended(_, ending) => {
      if @is_running() { @timely_ending = ending }
      @ending = ending
    }
    :requested_source(_, amount) => @demand += amount
    :canceled_source(_) => @is_canceled = true
    else => {}
  }
}

// Whether the subscriber is still listening for more.
pub fn Standing.is_open(self) -> Bool { @ending is none and not @is_canceled }

pub fn Standing.source(self, source: Int) -> read SourceStanding { @sources[source - 1] }

// The number of the first source that passes the test.
pub fn Standing.find_source(self, test: fn(SourceStanding) -> Bool) -> Int? {
  1 + try @sources[..@source_count].find_where(test)
}

pub fn Standing.any_source(self, test: fn(SourceStanding) -> Bool) -> Bool {
  @find_source(test) is not none
}

pub fn Standing.awaits_a_source(self) -> Bool { @any_source(SourceStanding.is_awaited) }

pub fn Standing.has_any_ended(self, ending: Ending) -> Bool {
  @any_source(source => source.ending == ending)
}

pub fn SourceStanding.is_running(self) -> Bool { @ending is none and not @is_canceled }
pub fn SourceStanding.is_awaited(self) -> Bool { @is_running() and @demand > 0 }

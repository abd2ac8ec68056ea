// The record of what passed between a stage and its neighbors. Every verdict is drawn from it.
import ./terms { sums_up }

// A number of items that's requested at once.
pub type Amount = Int where it >= 0

pub const unbounded: Amount = Int.max_value()

pub const max_sources = 4
pub type SourceCount = Int where 1 <= it <= max_sources

// One item of one source. Sources are numbered from 1, and so are each one's items.
pub data Origin { source: Int, number: Int }

pub fn Origin.new(source: Int, number: Int) -> Origin { Origin { source, number } }

pub type Ending = complete | error
pub type Crash = panicked | out_of_time | out_of_memory | flooded

pub type Event =
  // The stage's inputs.
  | started(SourceCount)
  | ticked(Size)  // This many ticks passed. The stage was silent for all but perhaps the last.
  | requested(Amount)
  | canceled
  | received(Origin)
  | source_ended(Ending)
  // The stage's outputs. Each is an answer to the nearest input before it.
  | delivered(List<Origin>)  // One item, made from these items of the sources.
  | ended(Ending)
  | requested_source(Amount)
  | canceled_source
  // The suite's own remarks.
  | deadline  // The stage has had all the time that it declared, so whatever it owes is overdue.
  | crashed(Crash)
  | make_item_panicked(Origin)  // This item can't be sent, so the timeline ends.
  // It panicked on the next item. That one and all later ones are recorded with no origins, since
  // nobody knows which they were.
  | origins_panicked

// Where both sides stand after some events.
pub data Standing {
  // What each receiver has requested and not yet been sent. No timeline can overflow an i128.
  demand: i128 = 0,
  source_demand: i128 = 0,
  has_delivered: Bool = false,
  has_zero_request: Bool = false,
  is_canceled: Bool = false,
  is_source_canceled: Bool = false,
  ending: Ending? = none,
  source_ending: Ending? = none,
}

pub fn Standing.after(events: [Event]) -> Standing {
  claim sums_up(result, events)

  // Neither side's demand can overflow.
  claim never panics

  var standing = Standing {}
  for at, event in events {
    invariant sums_up(standing, events[..at])
    invariant -at <= standing.demand <= at * Int.max_value()
    invariant -at <= standing.source_demand <= at * Int.max_value()

    standing.apply(event)
  }

  standing
}

pub fn Standing.apply(edit self, event: Event) {
  match event {
    :requested(0) => @has_zero_request = true
    :requested(amount) => @demand += amount
    :canceled => @is_canceled = true
    :received(_) => @source_demand -= 1
    :source_ended(ending) => @source_ending = ending
    :delivered(_) => {
      @demand -= 1
      @has_delivered = true
    }
    :ended(ending) => if @ending is none { @ending = ending }
    :requested_source(amount) => @source_demand += amount
    :canceled_source => @is_source_canceled = true
    :started(_)
      | :ticked(_)
      | :deadline
      | :crashed(_)
      | :make_item_panicked(_)
      | :origins_panicked => {}
  }
}

// Whether the subscriber is still listening for more.
pub fn Standing.is_open(self) -> Bool { @ending is none and not @is_canceled }

// The words that claims use about a timeline. They share no code with the rules that they describe,
// and their arithmetic has no limit.
import ./contract { ZeroRequest }
import ./timeline { Ending, Event, SourceStanding, Standing, max_sources }

pub spec fn requests(events: [Event]) -> Int {
  events.sum(event => if event is :requested(amount) { amount } else { 0 })
}

pub spec fn source_requests(events: [Event], source: Int) -> Int {
  events.sum(event => {
    if event is :requested_source(named, amount) and named == source { amount } else { 0 }
  })
}

pub spec fn arrivals_from(events: [Event], source: Int) -> Int {
  events.count(event => event is :received(item) and item.source == source)
}

pub spec fn deliveries(events: [Event]) -> Int { events.count(event => event is :delivered(_)) }
pub spec fn arrivals(events: [Event]) -> Int { events.count(event => event is :received(_)) }
pub spec fn endings(events: [Event]) -> Int { events.count(event => event is :ended(_)) }
pub spec fn unmet_demand(events: [Event]) -> Int { requests(events) - deliveries(events) }

// The subscriber is still listening.
pub spec fn is_open(events: [Event]) -> Bool { endings(events) == 0 and not events.has(:canceled) }

// The subscriber is still listening, and the event at `at` doesn't reject a request of its for
// zero.
pub spec fn is_owed(events: [Event], zero_request: ZeroRequest, at: Int) -> Bool {
  0 <= at < events.size
    and is_open(events[..at])
    and not (zero_request == :rejected
      and events[..at].has(:requested(0))
      and events[at] == :ended(:error))
}

// The event at `at` tells a subscriber that's still listening that its stream is complete.
pub spec fn completes_stream(events: [Event], at: Int) -> Bool {
  0 <= at < events.size and events[at] == :ended(:complete) and is_open(events[..at])
}

// The stage's first ending is the one that stands.
pub spec fn stage_ending(events: [Event]) -> Ending? {
  claim (result is none) == (endings(events) == 0)

  last = events.last() else return none
  stage_ending(events[..events.size - 1]) else if last is :ended(ending) { ending } else { none }
}

pub spec fn has_crashed(events: [Event]) -> Bool { events.last() is some(:crashed(_)) }

pub spec fn runs_out(events: [Event]) -> Bool {
  events.last() is some(:crashed(:out_of_time | :out_of_memory))
}

pub spec fn runs_out_of_items(events: [Event]) -> Bool {
  events.last() is some(:make_item_panicked(_))
}

// The run may have hidden a fault, for a reason that the stage can't be blamed for.
pub spec fn is_unfinished(events: [Event]) -> Bool {
  runs_out(events) or runs_out_of_items(events) or events.has(:origins_panicked)
}

pub spec fn source_count(events: [Event]) -> Int {
  claim 1 <= result <= max_sources

  last = events.last() else return 1
  if last is :started(count) { count } else { source_count(events[..events.size - 1]) }
}

pub spec fn source_ending(events: [Event], source: Int) -> Ending? {
  last = events.last() else return none
  if last is :source_ended(named, ending) and named == source { return ending }
  source_ending(events[..events.size - 1], source)
}

pub spec fn is_running(events: [Event], source: Int) -> Bool {
  source_ending(events, source) is none and not events.has(:canceled_source(source))
}

// How the source ended while it was still running.
pub spec fn timely_ending(events: [Event], source: Int) -> Ending? {
  last = events.last() else return none
  before = events[..events.size - 1]
  if last is :source_ended(named, ending) and named == source and is_running(before, source) {
    return ending
  }

  timely_ending(before, source)
}

pub spec fn is_awaited(events: [Event], source: Int) -> Bool {
  is_running(events, source) and source_requests(events, source) > arrivals_from(events, source)
}

pub spec fn is_any_running(events: [Event]) -> Bool {
  any source in 1..=source_count(events) { is_running(events, source) }
}

pub spec fn is_any_awaited(events: [Event]) -> Bool {
  any source in 1..=source_count(events) { is_awaited(events, source) }
}

// At least one source has ended this way, even if the stage had canceled it.
pub spec fn has_any_ended(events: [Event], ending: Ending) -> Bool {
  any source in 1..=source_count(events) { source_ending(events, source) == ending }
}

// The running totals that the code keeps are right for these events.
pub spec fn sums_up(standing: Standing, events: [Event]) -> Bool {
  standing.demand == unmet_demand(events)
    and standing.has_delivered == (deliveries(events) > 0)
    and standing.has_zero_request == events.has(:requested(0))
    and standing.is_canceled == events.has(:canceled)
    and standing.ending == stage_ending(events)
    and standing.source_count == source_count(events)
    and every source in 1..=max_sources {
      sums_up_source(standing.sources[source - 1], events, source)
    }
}

pub spec fn sums_up_source(standing: SourceStanding, events: [Event], source: Int) -> Bool {
  standing.demand == source_requests(events, source) - arrivals_from(events, source)
    and standing.items_sent == arrivals_from(events, source)
    and standing.is_canceled == events.has(:canceled_source(source))
    and standing.ending == source_ending(events, source)
    and standing.timely_ending == timely_ending(events, source)
}

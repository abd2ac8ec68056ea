// The words that claims use about a timeline. They share no code with the rules that they describe,
// and their arithmetic has no limit.
import ./contract { ZeroRequest }
import ./timeline { Ending, Event, Standing }

pub spec fn requests(events: [Event]) -> Int {
  events.sum(event => if event is :requested(amount) { amount } else { 0 })
}

pub spec fn source_requests(events: [Event]) -> Int {
  events.sum(event => if event is :requested_source(amount) { amount } else { 0 })
}

pub spec fn deliveries(events: [Event]) -> Int { events.count(event => event is :delivered(_)) }
pub spec fn arrivals(events: [Event]) -> Int { events.count(event => event is :received(_)) }
pub spec fn endings(events: [Event]) -> Int { events.count(event => event is :ended(_)) }
pub spec fn unmet_demand(events: [Event]) -> Int { requests(events) - deliveries(events) }

// The subscriber is still listening.
pub spec fn is_open(events: [Event]) -> Bool { endings(events) == 0 and not events.has(:canceled) }

// The subscriber is still listening, and the event at `at` doesn't reject a request of its for
// zero.
pub spec fn is_owed(events: [Event], zero_request: ZeroRequest, at: Int) -> Bool {
  0 <= at < events.size
    and is_open(events[..at])
    and not (zero_request == :rejected
      and events[..at].has(:requested(0))
      and events[at] == :ended(:error))
}

// The event at `at` tells a subscriber that's still listening that its stream is complete.
pub spec fn completes_stream(events: [Event], at: Int) -> Bool {
  0 <= at < events.size and events[at] == :ended(:complete) and is_open(events[..at])
}

// The stage's first ending is the one that stands.
pub spec fn stage_ending(events: [Event]) -> Ending? {
  claim (result is none) == (endings(events) == 0)

  last = events.last() else return none
  stage_ending(events[..events.size - 1]) else if last is :ended(ending) { ending } else { none }
}

pub spec fn has_crashed(events: [Event]) -> Bool { events.last() is some(:crashed(_)) }

pub spec fn runs_out(events: [Event]) -> Bool {
  events.last() is some(:crashed(:out_of_time | :out_of_memory))
}

pub spec fn runs_out_of_items(events: [Event]) -> Bool {
  events.last() is some(:make_item_panicked(_))
}

// The run may have hidden a fault, for a reason that the stage can't be blamed for.
pub spec fn is_unfinished(events: [Event]) -> Bool {
  runs_out(events) or runs_out_of_items(events) or events.has(:origins_panicked)
}

pub spec fn source_ending(events: [Event]) -> Ending? {
  last = events.last() else return none
  if last is :source_ended(ending) { ending } else { source_ending(events[..events.size - 1]) }
}

pub spec fn is_source_running(events: [Event]) -> Bool {
  source_ending(events) is none and not events.has(:canceled_source)
}

// The running totals that the code keeps are right for these events.
pub spec fn sums_up(standing: Standing, events: [Event]) -> Bool {
  standing.demand == unmet_demand(events)
    and standing.source_demand == source_requests(events) - arrivals(events)
    and standing.has_delivered == (deliveries(events) > 0)
    and standing.has_zero_request == events.has(:requested(0))
    and standing.is_canceled == events.has(:canceled)
    and standing.is_source_canceled == events.has(:canceled_source)
    and standing.ending == stage_ending(events)
    and standing.source_ending == source_ending(events)
}

// What a stage has to get done. Nothing is overdue until a timeline reaches a deadline.
import ../contract { ZeroRequest, is_stream_owed }
import ../terms {
  arrivals, completes_stream, deliveries, is_open, is_owed, is_source_running, source_ending,
  source_requests, sums_up, unmet_demand,
}
import ../timeline { Ending, Event, Standing }
import ./finding { Finding, kept_if }

// A subscriber with demand is only kept waiting while the stage is itself waiting for its source.
pub fn no_stall(events: [Event]) -> Finding {
  claim result.is_exact(events.size, at => stalls(events, at), waits_after_delivery(events))

  var standing = Standing {}, is_exercised = false
  for at, event in events {
    invariant sums_up(standing, events[..at])

    standing.apply(event)
    if event != :deadline { continue }
    if standing.is_open() and standing.demand > 0 and not awaits_source(standing) {
      return :broken(at, "left demand unmet, with nothing more to come from the source")
    }

    if standing.has_delivered { is_exercised = true }
  }

  kept_if(is_exercised)
}

fn awaits_source(standing: Standing) -> Bool {
  holds_source(standing) and standing.source_demand > 0
}

fn holds_source(standing: Standing) -> Bool {
  standing.source_ending is none and not standing.is_source_canceled
}

// If the source ends an open stream with `ending`, so does the stage. It may wait for demand first,
// since it may have items to deliver.
pub fn forwards(events: [Event], ending: Ending, zero_request: ZeroRequest) -> Finding {
  claim result.is_exact(
    events.size,
    at => withholds_ending(events, ending, zero_request, at),
    passes_ending_on(events, ending, zero_request),
  )

  // A stage gets neither blame nor credit for the ending of a source that it had let go.
  claim if result is not :unexercised { ends_uncanceled(events, ending) }

  // A stream whose source failed is never passed off as complete, whatever was requested.
  claim every at in 0..events.size {
    if ending == :error
        and completes_stream(events, at)
        and source_ending(events[..at]) == :error
        and not events[..at].has(:canceled_source) {
      result is :broken(_, _)
    }
  }

  var standing = Standing {}
  for at, event in events {
    invariant sums_up(standing, events[..at])
    invariant every earlier in 0..at {
      not is_late_ending(events, earlier)
        and not withholds_ending(events, ending, zero_request, earlier)
        and not (events[earlier] is :ended(_)
          and owes_ending(events, ending, zero_request, earlier))
    }

    invariant if standing.source_ending == ending { ends_uncanceled(events, ending) }

    if event is :source_ended(_) and standing.is_source_canceled { return :unexercised }
    if standing.source_ending == ending and is_stream_owed(standing, event, zero_request) {
      if event is :ended(actual) {
        if actual == ending { return :kept }
        return :broken(at, "turned the source's `{ending.name}` into `{actual.name}`")
      }

      if event == :deadline and standing.demand > 0 {
        return :broken(at, "didn't pass on the source's `{ending.name}`")
      }
    }

    standing.apply(event)
  }

  :unexercised
}

// A stage that's canceled, or that ends before its source, cancels its source.
pub fn releases_source(events: [Event]) -> Finding {
  claim result.is_exact(events.size, at => abandons_source(events, at), lets_source_go(events))

  var standing = Standing {}
  for at, event in events {
    invariant sums_up(standing, events[..at])

    standing.apply(event)
    if event == :deadline and not standing.is_open() and holds_source(standing) {
      return :broken(at, "left the source running with nobody to listen")
    }
  }

  kept_if(not standing.is_open() and standing.is_source_canceled)
}

// A request for zero ends an open stream with an error. If the source's ending or a cancel races
// with it, either may win.
pub fn rejects_zero(events: [Event]) -> Finding {
  claim result.is_exact(events.size, at => overlooks_zero(events, at), answers_zero(events))

  var standing = Standing {}
  for at, event in events {
    invariant sums_up(standing, events[..at])

    if standing.has_zero_request and standing.is_open() and standing.source_ending is none {
      if event == :ended(:error) { return :kept }
      if event == :deadline {
        return :broken(at, "didn't answer a request for zero with an error")
      }
    }

    standing.apply(event)
  }

  :unexercised
}

// What breaks each rule.

pub spec fn stalls(events: [Event], at: Int) -> Bool {
  is_deadline(events, at)
    and is_open(events[..at])
    and unmet_demand(events[..at]) > 0
    and not (is_source_running(events[..at])
      and source_requests(events[..at]) > arrivals(events[..at]))
}

pub spec fn withholds_ending(
  events: [Event],
  ending: Ending,
  zero_request: ZeroRequest,
  at: Int,
) -> Bool {
  owes_ending(events, ending, zero_request, at) and match events[at] {
    :ended(actual) => actual != ending
    :deadline => unmet_demand(events[..at]) > 0
    else => false
  }
}

pub spec fn abandons_source(events: [Event], at: Int) -> Bool {
  is_deadline(events, at) and not is_open(events[..at]) and is_source_running(events[..at])
}

pub spec fn overlooks_zero(events: [Event], at: Int) -> Bool {
  is_deadline(events, at) and owes_rejection(events[..at])
}

// What exercises each rule.

pub spec fn waits_after_delivery(events: [Event]) -> Bool {
  any at in 0..events.size { is_deadline(events, at) and deliveries(events[..at]) > 0 }
}

pub spec fn passes_ending_on(events: [Event], ending: Ending, zero_request: ZeroRequest) -> Bool {
  any at in 0..events.size {
    owes_ending(events, ending, zero_request, at) and events[at] == :ended(ending)
  }
}

pub spec fn lets_source_go(events: [Event]) -> Bool {
  not is_open(events) and events.has(:canceled_source)
}

pub spec fn answers_zero(events: [Event]) -> Bool {
  any at in 0..events.size {
    events[at] == :ended(:error) and owes_rejection(events[..at])
  }
}

// The words that those use.

spec fn is_deadline(events: [Event], at: Int) -> Bool {
  0 <= at < events.size and events[at] == :deadline
}

spec fn owes_rejection(events: [Event]) -> Bool {
  events.has(:requested(0)) and is_open(events) and source_ending(events) is none
}

spec fn owes_ending(events: [Event], ending: Ending, zero_request: ZeroRequest, at: Int) -> Bool {
  0 <= at < events.size
    and source_ending(events[..at]) == ending
    and is_owed(events, zero_request, at)
    and every earlier in 0..at { not is_late_ending(events, earlier) }
}

// The source ends here, after the stage has canceled it.
spec fn is_late_ending(events: [Event], at: Int) -> Bool {
  0 <= at < events.size and events[at] is :source_ended(_) and events[..at].has(:canceled_source)
}

// The source ended this way before the stage had canceled it.
spec fn ends_uncanceled(events: [Event], ending: Ending) -> Bool {
  any at in 0..events.size {
    events[at] == :source_ended(ending) and not events[..at].has(:canceled_source)
  }
}

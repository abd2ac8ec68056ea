// What a stage has to get done. Nothing is overdue until a timeline reaches a deadline.
import ../contract { ZeroRequest, is_stream_owed }
import ../timeline { Ending, Event, Standing }
import ./finding { Finding, kept_if }

// A subscriber with demand is only kept waiting while the stage is itself waiting for its source.
pub fn no_stall(events: [Event]) -> Finding {
  var standing = Standing {}, is_exercised = false
  for at, event in events {
    standing.apply(event)
    if event != :deadline { continue }
    if standing.is_open() and standing.demand > 0 and not awaits_source(standing) {
      return :broken(at, "left demand unmet, with nothing more to come from the source")
    }

    if standing.has_delivered { is_exercised = true }
  }

  kept_if(is_exercised)
}

fn awaits_source(standing: Standing) -> Bool {
  holds_source(standing) and standing.source_demand > 0
}

fn holds_source(standing: Standing) -> Bool {
  standing.source_ending is none and not standing.is_source_canceled
}

// If the source ends an open stream with `ending`, so does the stage. It may wait for demand first,
// since it may have items to deliver.
pub fn forwards(events: [Event], ending: Ending, zero_request: ZeroRequest) -> Finding {
  // A stage gets neither blame nor credit for the ending of a source that it had let go.
  claim if result is not :unexercised { ends_uncanceled(events, ending) }

  var standing = Standing {}
  for at, event in events {
    invariant standing.is_source_canceled == events[..at].has(:canceled_source)
    invariant if standing.source_ending == ending { ends_uncanceled(events, ending) }

    if event is :source_ended(_) and standing.is_source_canceled { return :unexercised }
    if standing.source_ending == ending and is_stream_owed(standing, zero_request) {
      if event is :ended(actual) {
        if actual == ending { return :kept }
        return :broken(at, "turned the source's `{ending.name}` into `{actual.name}`")
      }

      if event == :deadline and standing.demand > 0 {
        return :broken(at, "didn't pass on the source's `{ending.name}`")
      }
    }

    standing.apply(event)
  }

  :unexercised
}

// The source ended this way before the stage had canceled it.
spec fn ends_uncanceled(events: [Event], ending: Ending) -> Bool {
  any at in 0..events.size {
    events[at] == :source_ended(ending) and not events[..at].has(:canceled_source)
  }
}

// A stage that's canceled, or that ends before its source, cancels its source.
pub fn releases_source(events: [Event]) -> Finding {
  var standing = Standing {}
  for at, event in events {
    standing.apply(event)
    if event == :deadline and not standing.is_open() and holds_source(standing) {
      return :broken(at, "left the source running with nobody to listen")
    }
  }

  kept_if(not standing.is_open() and standing.is_source_canceled)
}

// A request for zero ends an open stream with an error. If the source's ending or a cancel races
// with it, either may win.
pub fn rejects_zero(events: [Event]) -> Finding {
  var standing = Standing {}
  for at, event in events {
    if standing.has_zero_request and standing.is_open() and standing.source_ending is none {
      if event == :ended(:error) { return :kept }
      if event == :deadline {
        return :broken(at, "didn't answer a request for zero with an error")
      }
    }

    standing.apply(event)
  }

  :unexercised
}

// What a stage has to get done. Nothing is overdue until a timeline reaches a deadline.
import ../contract { CompletesAfter }
import ../terms {
  deliveries, has_any_ended, is_any_awaited, is_any_running, is_awaited, is_open, is_running,
  source_count, sums_up, unmet_demand,
}
import ../timeline { Event, SourceStanding, Standing }
import ../wording { is_join, source_name }
import ./finding { Finding, kept_if }

// A subscriber with demand is only kept waiting while the stage is itself waiting for a source.
pub fn no_stall(events: [Event]) -> Finding {
  claim result.is_exact(events.size, at => stalls(events, at), waits_after_delivery(events))

  var standing = Standing {}, is_exercised = false
  for at, event in events {
    invariant sums_up(standing, events[..at])

    standing.apply(event)
    if event != :deadline { continue }
    if standing.is_open() and standing.demand > 0 and not standing.awaits_a_source() {
      sources = if is_join(events) { "any source" } else { "the source" }
      return :broken(at, "left demand unmet, with nothing more to come from {sources}")
    }

    if standing.has_delivered { is_exercised = true }
  }

  kept_if(is_exercised)
}

// A subscriber with demand isn't kept waiting for some sources while another hasn't been asked.
pub fn no_starvation(events: [Event]) -> Finding {
  claim result.is_exact(events.size, at => starves_source(events, at), waits_on_two_sources(events))

  var standing = Standing {}, is_exercised = false
  for at, event in events {
    invariant sums_up(standing, events[..at])
    invariant every earlier in 0..at { not starves_source(events, earlier) }
    invariant is_exercised == any earlier in 0..at { waits_on_two_sources_at(events, earlier) }

    standing.apply(event)
    if event != :deadline or not standing.is_open() or standing.demand <= 0 { continue }
    if standing.find_source(source => source.is_running() and not source.is_awaited())
        is some(source) {
      return :broken(at, "left demand unmet, without asking {source_name(events, source)} for more")
    }

    if standing.has_delivered and has_two_running(standing) { is_exercised = true }
  }

  kept_if(is_exercised)
}

fn has_two_running(standing: Standing) -> Bool {
  first = standing.find_source(SourceStanding.is_running) else return false
  standing.sources[first..standing.source_count].any(SourceStanding.is_running)
}

// A stage that's canceled, or that ends, cancels each source that's still running.
pub fn releases_source(events: [Event]) -> Finding {
  claim result.is_exact(events.size, at => abandons_source(events, at), lets_a_source_go(events))

  var standing = Standing {}
  for at, event in events {
    invariant sums_up(standing, events[..at])

    standing.apply(event)
    if event == :deadline
        and not standing.is_open()
        and standing.find_source(SourceStanding.is_running) is some(source) {
      return :broken(at, "left {source_name(events, source)} running with nobody to listen")
    }
  }

  kept_if(not standing.is_open() and events.any(event => event is :canceled_source(_)))
}

// A request for zero ends an open stream with an error. If it races with a cancel, or with an
// ending that the sources have brought about, either may win.
pub fn rejects_zero(events: [Event], completes_after: CompletesAfter) -> Finding {
  claim result.is_exact(
    events.size,
    at => overlooks_zero(events, completes_after, at),
    answers_zero(events, completes_after),
  )

  var standing = Standing {}
  for at, event in events {
    invariant sums_up(standing, events[..at])

    if standing.has_zero_request and standing.is_open() and not may_end(standing, completes_after) {
      if event == :ended(:error) { return :kept }
      if event == :deadline {
        return :broken(at, "didn't answer a request for zero with an error")
      }
    }

    standing.apply(event)
  }

  :unexercised
}

fn may_end(standing: Standing, completes_after: CompletesAfter) -> Bool {
  standing.has_any_ended(:error)
    or (standing.has_any_ended(:complete)
      and (completes_after == :any or not standing.any_source(SourceStanding.is_running)))
}

// What breaks each rule.

pub spec fn stalls(events: [Event], at: Int) -> Bool {
  keeps_waiting(events, at) and not is_any_awaited(events[..at])
}

pub spec fn starves_source(events: [Event], at: Int) -> Bool {
  keeps_waiting(events, at) and any source in 1..=source_count(events[..at]) {
    is_running(events[..at], source) and not is_awaited(events[..at], source)
  }
}

pub spec fn abandons_source(events: [Event], at: Int) -> Bool {
  is_deadline(events, at) and not is_open(events[..at]) and is_any_running(events[..at])
}

pub spec fn overlooks_zero(events: [Event], completes_after: CompletesAfter, at: Int) -> Bool {
  is_deadline(events, at) and owes_rejection(events[..at], completes_after)
}

// What exercises each rule.

pub spec fn waits_after_delivery(events: [Event]) -> Bool {
  any at in 0..events.size { is_deadline(events, at) and deliveries(events[..at]) > 0 }
}

pub spec fn waits_on_two_sources(events: [Event]) -> Bool {
  any at in 0..events.size { waits_on_two_sources_at(events, at) }
}

pub spec fn lets_a_source_go(events: [Event]) -> Bool {
  not is_open(events) and any event in events { event is :canceled_source(_) }
}

pub spec fn answers_zero(events: [Event], completes_after: CompletesAfter) -> Bool {
  any at in 0..events.size {
    events[at] == :ended(:error) and owes_rejection(events[..at], completes_after)
  }
}

// The words that those use.

spec fn is_deadline(events: [Event], at: Int) -> Bool {
  0 <= at < events.size and events[at] == :deadline
}

spec fn keeps_waiting(events: [Event], at: Int) -> Bool {
  is_deadline(events, at) and is_open(events[..at]) and unmet_demand(events[..at]) > 0
}

spec fn waits_on_two_sources_at(events: [Event], at: Int) -> Bool {
  keeps_waiting(events, at) and deliveries(events[..at]) > 0 and are_two_running(events[..at])
}

spec fn are_two_running(events: [Event]) -> Bool {
  any source in 1..=source_count(events) {
    is_running(events, source) and any other in 1..source { is_running(events, other) }
  }
}

spec fn owes_rejection(events: [Event], completes_after: CompletesAfter) -> Bool {
  events.has(:requested(0))
    and is_open(events)
    and not has_any_ended(events, :error)
    and if has_any_ended(events, :complete) { completes_after == :all and is_any_running(events) }
}

// The three things that no stage may ever do to its subscriber.
import ../terms { deliveries, endings, is_open, requests, unmet_demand }
import ../timeline { Event, items_in }
import ../wording { is_join }
import ./finding { Finding, kept_if }

// This is what proves that counting demand never overflows.
must only panic explicitly

// The stage never delivers more items than were requested. That's exercised once it has used up its
// demand.
pub fn within_demand(events: [Event]) -> Finding {
  claim result.is_exact(events.size, at => is_excess(events, at), uses_up_demand(events))

  // A stage that delivers nothing earns no credit.
  claim if result is :kept { deliveries(events) > 0 }

  var requested: i128 = 0, delivered = 0, is_exercised = false
  for at, event in events {
    // The two counters are the exact totals so far.
    invariant requested == requests(events[..at]) and delivered == deliveries(events[..at])

    // No list is long enough for this to outgrow an i128.
    invariant 0 <= requested <= at * Int.max_value()

    if event is :requested(amount) { requested += amount }
    if event is :delivered(_) {
      delivered += 1
      if delivered > requested {
        return :broken(at, "delivered {delivered} in all, against requests for {requested}")
      }

      if delivered == requested { is_exercised = true }
    }
  }

  kept_if(is_exercised)
}

// After its completion or error, a stage may only cancel its sources. That's exercised once it has
// been given another input.
pub fn single_ending(events: [Event]) -> Finding {
  claim result.is_exact(
    events.size,
    at => follows_ending(events, at),
    is_prodded_after_ending(events),
  )

  // A subscriber that's told twice that its stream is over has always been wronged.
  claim if endings(events) > 1 { result is :broken(_, _) }
  claim if result is :kept { endings(events) == 1 }

  var has_ended = false, is_exercised = false
  for at, event in events {
    invariant endings(events[..at]) == if has_ended { 1 } else { 0 }

    if not has_ended {
      has_ended = event is :ended(_)
      continue
    }

    match event {
      :delivered(_) => return :broken(at, "delivered an item after the stream had ended")
      :ended(_) => return :broken(at, "ended the stream a second time")
      :requested_source(source, _) => {
        request = if is_join(events) { "a request of source {source}" } else { "a request" }
        return :broken(at, "made {request} after the stream had ended")
      }
      :started(_) | :ticked(_) | :requested(_) | :canceled | :received(_) | :source_ended(_, _) => {
        is_exercised = true
      }
      :canceled_source(_)
        | :deadline
        | :crashed(_)
        | :make_item_panicked(_)
        | :origins_panicked => {}
    }
  }

  kept_if(is_exercised)
}

// After a cancel, a stage delivers at most `allowance` items, all of them requested before it.
// That's exercised when a stage that does deliver is canceled with more demand than its allowance.
pub fn stops_on_cancel(events: [Event], allowance: Size) -> Finding {
  claim result.is_exact(
    events.size,
    at => is_too_late(events, allowance, at),
    is_canceled_with_demand(events, allowance),
  )

  claim if not events.has(:canceled) { result is :unexercised }

  cancel = events.find(:canceled) else return :unexercised
  demand = demand_after(events[..cancel])
  var late = 0
  for at in cancel..events.size {
    invariant late == deliveries(events[..at]) - deliveries(events[..cancel])

    if events[at] is not :delivered(_) { continue }
    late += 1
    if late > allowance {
      return :broken(at, "delivered {late} after the cancel, with an allowance of {allowance}")
    }

    if late > demand {
      return :broken(at, "delivered an item that hadn't been requested before the cancel")
    }
  }

  kept_if(is_canceled_while_open(events) and demand > allowance and items_in(events) > 0)
}

// A cancel is also exercised when the stage keeps back an item that would have been a breach had it
// come. `control` is the timeline of the same moves without the cancel, so it begins the same way.
pub fn keeps_back_item(events: [Event], control: [Event], allowance: Size) -> Bool {
  claim result == keeps_back_late_item(events, control, allowance)

  // There's no credit for a cancel that made no difference, or that came after the ending.
  claim if result { deliveries(control) > deliveries(events) }
  claim if result {
    events.find(:canceled) is some(at) and endings(events[..at]) == 0
  }

  cancel = events.find(:canceled) else return false
  drawn = items_in(control)
  late = drawn - items_in(events[..cancel])
  is_canceled_while_open(events)
    and drawn > items_in(events)
    and (late > allowance or late > demand_after(events[..cancel]))
}

pub fn is_canceled_while_open(events: [Event]) -> Bool {
  events.find(:canceled) is some(cancel) and not events[..cancel].any(event => event is :ended(_))
}

fn demand_after(events: [Event]) -> i128 {
  claim result == requests(events) - deliveries(events)

  var demand: i128 = 0
  for event in events {
    if event is :requested(amount) { demand += amount }
    if event is :delivered(_) { demand -= 1 }
  }

  demand
}

// What breaks each rule.

pub spec fn is_excess(events: [Event], at: Int) -> Bool {
  0 <= at < events.size and deliveries(events[..at + 1]) > requests(events[..at + 1])
}

pub spec fn follows_ending(events: [Event], at: Int) -> Bool {
  0 <= at < events.size
    and endings(events[..at]) > 0
    and events[at] is :delivered(_) | :ended(_) | :requested_source(_, _)
}

pub spec fn is_too_late(events: [Event], allowance: Int, at: Int) -> Bool {
  cancel = events.find(:canceled) else return false
  cancel < at < events.size
    and events[at] is :delivered(_)
    and deliveries(events[..at + 1])
      > min(deliveries(events[..cancel]) + allowance, requests(events[..cancel]))
}

// What exercises each rule.

pub spec fn uses_up_demand(events: [Event]) -> Bool {
  any at in 0..events.size {
    events[at] is :delivered(_) and unmet_demand(events[..at + 1]) == 0
  }
}

pub spec fn is_prodded_after_ending(events: [Event]) -> Bool {
  any at in 0..events.size {
    endings(events[..at]) > 0
      and events[at] is :started(_)
        | :ticked(_)
        | :requested(_)
        | :canceled
        | :received(_)
        | :source_ended(_, _)
  }
}

pub spec fn is_canceled_with_demand(events: [Event], allowance: Int) -> Bool {
  cancel = events.find(:canceled) else return false
  is_open(events[..cancel])
    and unmet_demand(events[..cancel]) > allowance
    and deliveries(events) > 0
}

// The cancel found the stream open, and the control has more items than it could have let through.
pub spec fn keeps_back_late_item(events: [Event], control: [Event], allowance: Int) -> Bool {
  cancel = events.find(:canceled) else return false
  is_open(events[..cancel])
    and deliveries(control) > deliveries(events)
    and deliveries(control)
      > min(deliveries(events[..cancel]) + allowance, requests(events[..cancel]))
}

// Had the stage gone on to deliver as many items as its control, the last would have been a breach.
pub proof fn kept_back_item_is_too_late(
  events: [Event],
  control: [Event],
  allowance: Size,
  sequel: [Event],
) {
  require keeps_back_item(events, control, allowance)
  require deliveries(events + sequel) == deliveries(control)
    and sequel.last() is some(:delivered(_))

  claim is_too_late(events + sequel, allowance, events.size + sequel.size - 1)
}

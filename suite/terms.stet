// The words that claims use about a timeline. They share no code with the rules that they describe,
// and their arithmetic has no limit.
import ./timeline { Event }

pub spec fn requests(events: [Event]) -> Int {
  events.sum(event => if event is :requested(amount) { amount } else { 0 })
}

pub spec fn deliveries(events: [Event]) -> Int { events.count(event => event is :delivered(_)) }
pub spec fn endings(events: [Event]) -> Int { events.count(event => event is :ended(_)) }
pub spec fn unmet_demand(events: [Event]) -> Int { requests(events) - deliveries(events) }

// The subscriber is still listening.
pub spec fn is_open(events: [Event]) -> Bool { endings(events) == 0 and not events.has(:canceled) }

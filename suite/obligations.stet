// What a stage is held to, and which rule judges each obligation.
import ./contract { Contract }
import ./rules/crashes
import ./rules/endings
import ./rules/finding { Finding }
import ./rules/items
import ./rules/liveness
import ./rules/safety
import ./terms { has_crashed }
import ./timeline { Event }

pub table Obligation  | description: Str {
  within_demand       | "delivers no more than was requested"
  no_overflow         | "counts enormous demand without overflow"
  zero_request        | "treats a request for zero as declared"
  single_ending       | "sends nothing after completion or an error"
  stops_on_cancel     | "stops within its allowance when canceled"
  no_stall            | "never leaves demand waiting for nothing"
  no_crash            | "never panics or runs away"
  within_buffer       | "holds no more than its buffer size"
  in_order            | "delivers items in the source's order"
  no_duplicates       | "delivers each item at most once"
  no_loss             | "delivers every item before it ends"
  no_invention        | "delivers only what the source sent"
  forwards_completion | "passes on the source's completion"
  forwards_errors     | "passes on the source's error"
  releases_source     | "cancels a source that it no longer needs"
  no_starvation       | "asks every running source while demand is unmet"
}

pub fn Obligation.applies(self, contract: Contract, sources: Int = 1) -> Bool {
  // No contract gets a stage out of these.
  claim if self is :within_demand | :no_overflow | :single_ending | :stops_on_cancel { result }

  match self {
    :within_demand | :no_overflow | :zero_request | :single_ending | :stops_on_cancel => true
    :no_stall | :no_crash => true
    :within_buffer => contract.buffer_size is not none
    :in_order => contract.promises.in_order
    :no_duplicates => contract.promises.no_duplicates
    :no_loss => contract.promises.no_loss
    :no_invention => contract.promises.no_invention
    :forwards_completion => contract.promises.forwards_completion
    :forwards_errors => contract.promises.forwards_errors
    :releases_source => contract.promises.releases_source
    :no_starvation => contract.promises.no_starvation and sources > 1
  }
}

// A stage with several sources only passes these if they were exercised for each.
pub fn Obligation.is_for_each_source(self) -> Bool { self is :forwards_errors | :releases_source }

// Whether a timeline that exercises such an obligation does so for this source.
internal fn Obligation.concerns(self, source: Int, events: [Event]) -> Bool {
  if self == :releases_source { return events.has(:canceled_source(source)) }
  not events.any(event => event is :source_ended(other, :error) and other != source)
}

// Says what one timeline shows. Overflow and an ignored zero only show when two are compared.
internal fn Obligation.judge(self, contract: Contract, events: [Event]) -> Finding {
  claim result.is_exact(
    events.size,
    at => @is_broken_at(contract, events, at),
    @is_exercised_by(contract, events),
  )

  // The author's other functions are no part of the stage.
  claim if result is :broken(at, _) { events[at] is not :make_item_panicked(_) | :origins_panicked }

  match self {
    :within_demand => safety.within_demand(events)
    :zero_request if contract.zero_request == :rejected =>
      liveness.rejects_zero(events, contract.completes_after)
    :zero_request | :no_overflow => :unexercised
    :single_ending => safety.single_ending(events)
    :stops_on_cancel => safety.stops_on_cancel(events, contract.cancel_allowance)
    :no_stall => liveness.no_stall(events)
    :no_crash => crashes.no_crash(events)
    :within_buffer => items.within_buffer(events, contract.buffer_size else return :unexercised)
    :in_order => items.in_order(events)
    :no_duplicates => items.no_duplicates(events)
    :no_loss => items.no_loss(events, contract)
    :no_invention => items.no_invention(events)
    :forwards_completion => endings.forwards(events, :complete, contract)
    :forwards_errors => endings.forwards(events, :error, contract)
    :releases_source => liveness.releases_source(events)
    :no_starvation => liveness.no_starvation(events)
  }
}

// The event at `at` breaks the obligation, with no need for a second timeline to show it.
pub spec fn Obligation.is_broken_at(self, contract: Contract, events: [Event], at: Int) -> Bool {
  opaque
  zero = contract.zero_request
  0 <= at < events.size and match self {
    :within_demand => safety.is_excess(events, at)
    :no_overflow => false
    :zero_request =>
      zero == :rejected and liveness.overlooks_zero(events, contract.completes_after, at)
    :single_ending => safety.follows_ending(events, at)
    :stops_on_cancel => safety.is_too_late(events, contract.cancel_allowance, at)
    :no_stall => liveness.stalls(events, at)
    :no_crash => at == events.size - 1 and has_crashed(events)
    :within_buffer => contract.buffer_size is some(size) and items.overfills(events, size, at)
    :in_order => items.is_out_of_order(events, at)
    :no_duplicates => items.is_duplicate(events, at)
    :no_loss => items.ends_short(events, contract, at)
    :no_invention => items.is_invented(events, at)
    :forwards_completion => endings.withholds_ending(events, :complete, contract, at)
    :forwards_errors => endings.withholds_ending(events, :error, contract, at)
    :releases_source => liveness.abandons_source(events, at)
    :no_starvation => liveness.starves_source(events, at)
  }
}

pub spec fn Obligation.is_broken_by(self, contract: Contract, events: [Event]) -> Bool {
  any at in 0..events.size { @is_broken_at(contract, events, at) }
}

// The timeline puts the obligation to the test, with no need for a second one to show it.
pub spec fn Obligation.is_exercised_by(self, contract: Contract, events: [Event]) -> Bool {
  opaque
  zero = contract.zero_request
  match self {
    :within_demand => safety.uses_up_demand(events)
    :no_overflow => false
    :zero_request => zero == :rejected and liveness.answers_zero(events, contract.completes_after)
    :single_ending => safety.is_prodded_after_ending(events)
    :stops_on_cancel => safety.is_canceled_with_demand(events, contract.cancel_allowance)
    :no_stall => liveness.waits_after_delivery(events)
    :no_crash => events.size > 0
    :within_buffer => contract.buffer_size is some(size) and items.presses_buffer(events, size)
    :in_order => items.delivers_two_of_a_source(events)
    :no_duplicates => items.delivers_an_origin(events)
    :no_loss => items.ends_after_items(events, zero)
    :no_invention => items.delivers_known_item(events)
    :forwards_completion => endings.passes_ending_on(events, :complete, contract)
    :forwards_errors => endings.passes_ending_on(events, :error, contract)
    :releases_source => liveness.lets_a_source_go(events)
    :no_starvation => liveness.waits_on_two_sources(events)
  }
}

// The stage lets this source go, or passes on an error that can only be this source's.
pub spec fn Obligation.is_exercised_for(
  self,
  source: Int,
  contract: Contract,
  events: [Event],
) -> Bool {
  @is_exercised_by(contract, events) and match self {
    :releases_source => events.has(:canceled_source(source))
    :forwards_errors => every event in events {
      if event is :source_ended(failed, :error) { failed == source }
    }
    else => false
  }
}

// The rules that follow the sources' items through a stage, by their origins.
import ../contract { Contract, ZeroRequest, is_stream_owed }
import ../terms {
  arrivals, completes_stream, deliveries, has_any_ended, is_owed, source_count, source_ending,
  sums_up,
}
import ../timeline { Event, Origin, Standing }
import ../wording { is_join, item_name, source_name }
import ./finding { Finding, kept_if }

// Each source's items keep their order, but the sources may interleave in any way.
pub fn in_order(events: [Event]) -> Finding {
  claim result.is_exact(
    events.size,
    at => is_out_of_order(events, at),
    delivers_two_of_a_source(events),
  )

  var latest = Map<Int, Int>(), is_exercised = false  // The latest number of each source.
  for at, event in events {
    invariant every earlier in 0..at {
      every item in origins(events[earlier]) {
        latest.get(item.source) is some(top)
          and item.number <= top
          and (is_exercised or item.number == top)
      }
    }

    :delivered(items) = event else continue
    for index, item in items {
      invariant every i in 0..index {
        every j in 0..i { not follows(items[j], items[i]) }
      }

      invariant every i in 0..index {
        every earlier in 0..at {
          every other in origins(events[earlier]) { not follows(other, items[i]) }
        }
      }

      invariant every source, top in latest {
        is_delivered(events[..at], Origin(source, top)) or items[..index].has(Origin(source, top))
      }

      prove is_delivered(events, item)
      if latest.put(item.source, item.number) is some(previous) {
        if item.number < previous {
          return :broken(at, "delivered item {item_name(events, item)} after item {previous}")
        }

        if item.number > previous { is_exercised = true }
      }
    }
  }

  kept_if(is_exercised)
}

pub fn no_duplicates(events: [Event]) -> Finding {
  claim result.is_exact(events.size, at => is_duplicate(events, at), delivers_an_origin(events))

  var seen = Set<Origin>()
  for at, event in events {
    invariant (seen.size > 0) == delivers_an_origin(events[..at])

    :delivered(items) = event else continue
    for index, item in items {
      invariant every i in 0..index {
        not is_delivered(events[..at], items[i]) and not items[..i].has(items[i])
      }

      invariant every other: Origin {
        seen.has(other) == (is_delivered(events[..at], other) or items[..index].has(other))
      }

      invariant (seen.size > 0) == (delivers_an_origin(events[..at]) or index > 0)

      if seen.has(item) {
        return :broken(at, "delivered item {item_name(events, item)} again")
      }

      seen.add(item)
    }
  }

  kept_if(seen.size > 0)
}

pub fn no_invention(events: [Event]) -> Finding {
  claim result.is_exact(events.size, at => is_invented(events, at), delivers_known_item(events))

  var received = Set<Origin>(), is_exercised = false
  for at, event in events {
    invariant every item: Origin { received.has(item) == events[..at].has(:received(item)) }

    if event is :origins_panicked { break }
    if event is :received(item) { received.add(item) }
    if event is :delivered(items) {
      if items.is_empty() { return :broken(at, unsent_reason(events, none)) }
      if items.first_where(item => not received.has(item)) is some(item) {
        return :broken(at, unsent_reason(events, item.source))
      }

      is_exercised = true
    }
  }

  kept_if(is_exercised)
}

fn unsent_reason(events: [Event], source: Int?) -> Text {
  if source is none and is_join(events) { return "delivered an item that no source had sent" }
  "delivered an item that {source_name(events, source else 1)} hadn't sent"
}

// Unless a source fails, the subscriber gives up or the stage rejects a zero, the stream ends only
// once all its sources, or any one, have completed and their items have been delivered.
pub fn no_loss(events: [Event], contract: Contract) -> Finding {
  claim result.is_exact(
    events.size,
    at => ends_short(events, contract, at),
    ends_after_items(events, contract.zero_request),
  )

  // A subscriber that's told `complete` has had the whole stream, whatever it requested. Hiding a
  // source's error is for `forwards` to judge, and an item that isn't known could be any of them.
  claim every at in 0..events.size {
    before = events[..at]
    if result is not :broken(_, _)
        and completes_stream(events, at)
        and not has_any_ended(before, :error) {
      match contract.completes_after {
        :all => every source in 1..=source_count(before) { may_be_whole(before, source) }
        :any => any source in 1..=source_count(before) { may_be_whole(before, source) }
      }
    }
  }

  end = events.find_where(event => event is :ended(_)) else return :unexercised
  before = events[..end]
  standing = Standing.after(before)
  if not is_stream_owed(standing, events[end], contract.zero_request)
      or standing.has_any_ended(:error) {
    return :unexercised
  }

  if standing.find_source(source => source.ending is none) is some(source) {
    if contract.completes_after == :all or standing.source_count == 1 {
      return :broken(end, "ended before {source_name(events, source)} had")
    }

    if not standing.has_any_ended(:complete) { return :broken(end, "ended before any source had") }
  }

  if before.has(:origins_panicked) { return :unexercised }
  loss = match contract.completes_after {
    :all => first_loss(before)
    :any => loss_under_any(before, standing)
  }

  if loss is some(item) {
    return :broken(end, "ended without delivering item {item_name(events, item)}")
  }

  kept_if(standing.has_delivered)
}

fn first_loss(events: [Event]) -> Origin? {
  claim (result is not none) == loses_an_item(events)

  delivered = last_deliveries(events)
  for event in events {
    if event is :received(item) and not delivered.has(item) { return item }
  }

  none
}

// One source that has completed loses nothing, and the others only lose their tails.
fn loss_under_any(events: [Event], standing: Standing) -> Origin? {
  proved require sums_up(standing, events) and has_any_ended(events, :complete)

  claim (result is not none) == loses_more_than_tails(events)

  delivered = last_deliveries(events)
  var has_whole_source = false, loss: Origin? = none
  for source in 1..standing.source_count + 1 {
    invariant has_whole_source == any earlier in 1..source { is_whole(events, earlier) }
    invariant every earlier in 1..source { not skips_an_item(events, earlier) }
    invariant (loss is not none or has_whole_source)
      == any earlier in 1..source { source_ending(events, earlier) == :complete }

    var first_lost: Origin? = none
    for at, event in events {
      invariant (first_lost is not none)
        == any earlier in 0..at { is_lost(events, source, earlier) }
      invariant every earlier in 0..at { not follows_loss(events, source, earlier) }

      :received(item) = event else continue
      if item.source != source { continue }
      if delivered.has(item) and first_lost is not none { return first_lost }
      if not delivered.has(item) and first_lost is none { first_lost = item }
    }

    if standing.source(source).ending != :complete { continue }
    if first_lost is none { has_whole_source = true } else { loss = first_lost }
  }

  if has_whole_source { none } else { loss }
}

// Between two steps, the stage holds at most `size` items. From outside, an item that's held looks
// like one that was dropped, so an item only counts as held if it's delivered later.
pub fn within_buffer(events: [Event], size: Size) -> Finding {
  claim result.is_exact(
    events.size,
    at => overfills(events, size, at),
    presses_buffer(events, size),
  )

  leaves_at = last_deliveries(events)
  var held = Set<Origin>(), received = 0, latest_arrival: Size = 0, was_full = false
  for at, event in events {
    invariant every item: Origin { held.has(item) == is_held(events, at, item) }
    invariant received == arrivals(events[..at])
    invariant if received > 0 {
      latest_arrival < at
        and events[latest_arrival] is :received(_)
        and every later in latest_arrival + 1..at { events[later] is not :received(_) }
    }

    invariant every pause in 0..at {
      if is_between_steps(events, pause) { held_count(events, pause) <= size }
    }

    invariant was_full == any pause in 0..at {
      size > 0 and is_between_steps(events, pause) and held_count(events, pause) == size
    }

    proof counts_held(held, events, at)
    if held.size > size and not is_output(event) {
      return :broken(latest_arrival, "held {held.size} for later, with a buffer of {size}")
    }

    if size > 0 and held.size == size and not is_output(event) { was_full = true }

    if event is :received(item) {
      received += 1
      latest_arrival = at
      if leaves_at.get(item) is some(leaving) and leaving > at { held.add(item) }
    }

    if event is :delivered(items) {
      for index, item in items {
        invariant every other: Origin {
          held.has(other)
            == (is_held(events, at, other)
              and not (items[..index].has(other) and leaves_at.get(other) == at))
        }

        if leaves_at.get(item) == at { _ = held.swap_remove(item) }
      }
    }
  }

  kept_if(was_full or (received > size and leaves_at.size > 0))
}

fn is_output(event: Event) -> Bool {
  event is :delivered(_) | :ended(_) | :requested_source(_, _) | :canceled_source(_)
}

// Maps each item that reached the subscriber to the position where it last did.
fn last_deliveries(events: [Event]) -> Map<Origin, Size> {
  claim every item: Origin { result.has(item) == is_delivered(events, item) }
  claim every item, at in result { at < events.size and origins(events[at]).has(item) }
  claim every at in 0..events.size {
    every item in origins(events[at]) { result.get(item) is some(last) and last >= at }
  }

  var found = Map<Origin, Size>()
  for at, event in events {
    :delivered(items) = event else continue
    for index, item in items {
      invariant every other, last in found { last <= at and origins(events[last]).has(other) }
      invariant every earlier in 0..at {
        every other in origins(events[earlier]) {
          found.get(other) is some(last) and last >= earlier
        }
      }

      invariant every other in items[..index] { found.get(other) == at }

      found[item] = at
    }
  }

  found
}

// What breaks each rule.

pub spec fn is_out_of_order(events: [Event], at: Int) -> Bool {
  0 <= at < events.size and any index, item in origins(events[at]) {
    (any other in origins(events[at])[..index] { follows(other, item) }) or any earlier in 0..at {
      any other in origins(events[earlier]) { follows(other, item) }
    }
  }
}

pub spec fn is_duplicate(events: [Event], at: Int) -> Bool {
  0 <= at < events.size and any index, item in origins(events[at]) {
    is_delivered(events[..at], item) or origins(events[at])[..index].has(item)
  }
}

pub spec fn is_invented(events: [Event], at: Int) -> Bool {
  0 <= at < events.size
    and are_items_known(events[..at])
    and events[at] is :delivered(items)
    and (items.size == 0 or any item in items { not events[..at].has(:received(item)) })
}

pub spec fn ends_short(events: [Event], contract: Contract, at: Int) -> Bool {
  if not ends_unexcused(events, contract.zero_request, at) { return false }
  before = events[..at]
  match contract.completes_after {
    :all => (any source in 1..=source_count(before) { source_ending(before, source) is none })
      or (are_items_known(before) and loses_an_item(before))
    :any => not has_any_ended(before, :complete)
      or (are_items_known(before) and loses_more_than_tails(before))
  }
}

// The item that arrives at `at` is the last before a moment when the stage holds too many.
pub spec fn overfills(events: [Event], size: Int, at: Int) -> Bool {
  0 <= at < events.size and events[at] is :received(_) and any pause in at + 1..events.size {
    is_between_steps(events, pause)
      and held_count(events, pause) > size
      and every later in at + 1..pause { events[later] is not :received(_) }
  }
}

// What exercises each rule.

pub spec fn delivers_two_of_a_source(events: [Event]) -> Bool {
  any one: Origin {
    any other: Origin {
      follows(other, one) and is_delivered(events, one) and is_delivered(events, other)
    }
  }
}

pub spec fn delivers_an_origin(events: [Event]) -> Bool {
  any event in events { origins(event).size > 0 }
}

pub spec fn delivers_known_item(events: [Event]) -> Bool {
  any at in 0..events.size {
    events[at] is :delivered(_) and are_items_known(events[..at])
  }
}

pub spec fn ends_after_items(events: [Event], zero_request: ZeroRequest) -> Bool {
  any at in 0..events.size {
    ends_unexcused(events, zero_request, at)
      and deliveries(events[..at]) > 0
      and are_items_known(events[..at])
  }
}

pub spec fn presses_buffer(events: [Event], size: Int) -> Bool {
  (arrivals(events) > size and delivers_an_origin(events)) or any pause in 0..events.size {
    size > 0 and is_between_steps(events, pause) and held_count(events, pause) == size
  }
}

// The words that those use.

spec fn origins(event: Event) -> [Origin] {
  if event is :delivered(items) { items } else { [] }
}

// It comes later in the same source.
spec fn follows(item: Origin, other: Origin) -> Bool {
  item.source == other.source and item.number > other.number
}

spec fn are_items_known(events: [Event]) -> Bool { not events.has(:origins_panicked) }

spec fn is_delivered(events: [Event], item: Origin) -> Bool {
  any at in 0..events.size { origins(events[at]).has(item) }
}

spec fn ends_unexcused(events: [Event], zero_request: ZeroRequest, at: Int) -> Bool {
  0 <= at < events.size
    and events[at] is :ended(_)
    and is_owed(events, zero_request, at)
    and not has_any_ended(events[..at], :error)
}

spec fn loses_an_item(events: [Event]) -> Bool {
  any event in events { event is :received(item) and not is_delivered(events, item) }
}

spec fn loses_more_than_tails(events: [Event]) -> Bool {
  (every source in 1..=source_count(events) { not is_whole(events, source) })
    or any source in 1..=source_count(events) { skips_an_item(events, source) }
}

// An item of this source arrives at `at`, and is never delivered.
spec fn is_lost(events: [Event], source: Int, at: Int) -> Bool {
  0 <= at < events.size
    and events[at] is :received(item)
    and item.source == source
    and not is_delivered(events, item)
}

spec fn is_whole(events: [Event], source: Int) -> Bool {
  source_ending(events, source) == :complete
    and every at in 0..events.size { not is_lost(events, source, at) }
}

spec fn may_be_whole(events: [Event], source: Int) -> Bool {
  source_ending(events, source) == :complete and every event in events {
    if event is :received(item) and item.source == source and are_items_known(events) {
      is_delivered(events, item)
    }
  }
}

// One of the source's items is lost, and a later one is delivered.
spec fn skips_an_item(events: [Event], source: Int) -> Bool {
  any at in 0..events.size { follows_loss(events, source, at) }
}

spec fn follows_loss(events: [Event], source: Int, at: Int) -> Bool {
  0 <= at < events.size
    and events[at] is :received(item)
    and item.source == source
    and is_delivered(events, item)
    and any earlier in 0..at { is_lost(events, source, earlier) }
}

// The stage's last step is over, just before the event at `at`.
spec fn is_between_steps(events: [Event], at: Int) -> Bool {
  0 <= at < events.size
    and events[at] is not :delivered(_) | :ended(_) | :requested_source(_, _) | :canceled_source(_)
}

// The item has arrived before `at`, and is still to be delivered.
spec fn is_held(events: [Event], at: Int, item: Origin) -> Bool {
  0 <= at <= events.size
    and events[..at].has(:received(item))
    and any later in at..events.size { origins(events[later]).has(item) }
}

spec fn held_count(events: [Event], at: Int) -> Int { held_among(events, at, at).size }

// The items that are held at `at`, of those that arrived among the first `count` events.
spec fn held_among(events: [Event], at: Int, count: Int) -> [Origin] {
  claim result.all_distinct(item => item)
  claim every item in result { is_held(events, at, item) }
  claim every earlier in 0..min(count, events.size) {
    if events[earlier] is :received(item) and is_held(events, at, item) { result.has(item) }
  }

  if count <= 0 { return [] }
  before = held_among(events, at, count - 1)
  some(:received(item)) = events.get(count - 1) else return before
  if is_held(events, at, item) and not before.has(item) { before + [item] } else { before }
}

proof fn counts_held(held: Set<Origin>, events: [Event], at: Int) {
  require every item: Origin { held.has(item) == is_held(events, at, item) }

  claim held.size == held_count(events, at)

  pigeonhole(held.keys(), item => item, held_among(events, at, at))
  pigeonhole(held_among(events, at, at), item => item, held.keys())
}

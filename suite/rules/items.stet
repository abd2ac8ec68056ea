// The rules that follow the source's items through a stage, by their numbers.
import ../contract { ZeroRequest, is_stream_owed }
import ../terms { arrivals, completes_stream, deliveries, endings, is_owed, source_ending }
import ../timeline { Event, Standing }
import ./finding { Finding, kept_if }

pub fn in_order(events: [Event]) -> Finding {
  claim result.is_exact(
    events.size,
    at => is_out_of_order(events, at),
    delivers_two_numbers(events),
  )

  var latest: Int? = none, is_exercised = false
  for at, event in events {
    invariant every earlier in 0..at {
      every number in origins(events[earlier]) {
        latest is some(top) and number <= top and (is_exercised or number == top)
      }
    }

    :delivered(numbers) = event else continue
    for index, number in numbers {
      invariant every i in 0..index {
        every j in 0..i { numbers[j] <= numbers[i] }
      }

      invariant every i in 0..index {
        every earlier in 0..at {
          every other in origins(events[earlier]) { other <= numbers[i] }
        }
      }

      invariant if latest is some(top) {
        is_delivered(events[..at], top) or numbers[..index].has(top)
      }

      prove is_delivered(events, number)
      if latest is some(previous) {
        if number < previous {
          return :broken(at, "delivered item {number} after item {previous}")
        }

        if number > previous { is_exercised = true }
      }

      latest = number
    }
  }

  kept_if(is_exercised)
}

pub fn no_duplicates(events: [Event]) -> Finding {
  claim result.is_exact(events.size, at => is_duplicate(events, at), delivers_a_number(events))

  var seen = Set<Int>()
  for at, event in events {
    invariant (seen.size > 0) == delivers_a_number(events[..at])

    :delivered(numbers) = event else continue
    for index, number in numbers {
      invariant every i in 0..index {
        not is_delivered(events[..at], numbers[i]) and not numbers[..i].has(numbers[i])
      }

      invariant every other: Int {
        seen.has(other) == (is_delivered(events[..at], other) or numbers[..index].has(other))
      }

      invariant (seen.size > 0) == (delivers_a_number(events[..at]) or index > 0)

      if seen.has(number) { return :broken(at, "delivered item {number} again") }
      seen.add(number)
    }
  }

  kept_if(seen.size > 0)
}

pub fn no_invention(events: [Event]) -> Finding {
  claim result.is_exact(events.size, at => is_invented(events, at), delivers_known_item(events))

  var received = Set<Int>(), is_exercised = false
  for at, event in events {
    invariant every number: Int { received.has(number) == events[..at].has(:received(number)) }

    if event is :origins_panicked { break }
    if event is :received(number) { received.add(number) }
    if event is :delivered(numbers) {
      if numbers.is_empty() or not numbers.all(number => received.has(number)) {
        return :broken(at, "delivered an item that the source hadn't sent")
      }

      is_exercised = true
    }
  }

  kept_if(is_exercised)
}

// Unless the source fails, the subscriber gives up or the stage rejects a zero, the stream ends
// only once the source has completed and all of its items have been delivered.
pub fn no_loss(events: [Event], zero_request: ZeroRequest) -> Finding {
  claim result.is_exact(
    events.size,
    at => ends_short(events, zero_request, at),
    ends_after_items(events, zero_request),
  )

  // A subscriber that's told `complete` has had the whole stream, whatever it requested. Hiding the
  // source's error is for `forwards` to judge, and an item that isn't known could be any of them.
  claim every at in 0..events.size {
    before = events[..at]
    if result is not :broken(_, _) and completes_stream(events, at) {
      source_ending(before) == :error
        or (source_ending(before) == :complete and every event in before {
          if event is :received(number) and are_items_known(before) { is_delivered(before, number) }
        })
    }
  }

  end = events.find_where(event => event is :ended(_)) else return :unexercised
  standing = Standing.after(events[..end])
  if not is_stream_owed(standing, events[end], zero_request) or standing.source_ending == :error {
    return :unexercised
  }

  if standing.source_ending is none { return :broken(end, "ended before the source had") }
  if events[..end].has(:origins_panicked) { return :unexercised }
  delivered = last_deliveries(events[..end])
  for event in events[..end] {
    if event is :received(number) and not delivered.has(number) {
      return :broken(end, "ended without delivering item {number}")
    }
  }

  kept_if(standing.has_delivered)
}

// Between two steps, the stage holds at most `size` items. From outside, an item that's held looks
// like one that was dropped, so an item only counts as held if it's delivered later.
pub fn within_buffer(events: [Event], size: Size) -> Finding {
  claim result.is_exact(
    events.size,
    at => overfills(events, size, at),
    presses_buffer(events, size),
  )

  leaves_at = last_deliveries(events)
  var held = Set<Int>(), received = 0, latest_arrival: Size = 0, was_full = false
  for at, event in events {
    invariant every number: Int { held.has(number) == is_held(events, at, number) }
    invariant received == arrivals(events[..at])
    invariant if received > 0 {
      latest_arrival < at
        and events[latest_arrival] is :received(_)
        and every later in latest_arrival + 1..at { events[later] is not :received(_) }
    }

    invariant every pause in 0..at {
      if is_between_steps(events, pause) { held_count(events, pause) <= size }
    }

    invariant was_full == any pause in 0..at {
      size > 0 and is_between_steps(events, pause) and held_count(events, pause) == size
    }

    proof counts_held(held, events, at)
    if held.size > size and not is_output(event) {
      return :broken(latest_arrival, "held {held.size} for later, with a buffer of {size}")
    }

    if size > 0 and held.size == size and not is_output(event) { was_full = true }

    if event is :received(number) {
      received += 1
      latest_arrival = at
      if leaves_at.get(number) is some(leaving) and leaving > at { held.add(number) }
    }

    if event is :delivered(numbers) {
      for index, number in numbers {
        invariant every other: Int {
          held.has(other)
            == (is_held(events, at, other)
              and not (numbers[..index].has(other) and leaves_at.get(other) == at))
        }

        if leaves_at.get(number) == at { _ = held.swap_remove(number) }
      }
    }
  }

  kept_if(was_full or (received > size and leaves_at.size > 0))
}

fn is_output(event: Event) -> Bool {
  event is :delivered(_) | :ended(_) | :requested_source(_) | :canceled_source
}

// Maps each number that reached the subscriber to the position where it last did.
fn last_deliveries(events: [Event]) -> Map<Int, Size> {
  claim every number: Int { result.has(number) == is_delivered(events, number) }
  claim every number, at in result { at < events.size and origins(events[at]).has(number) }
  claim every at in 0..events.size {
    every number in origins(events[at]) { result.get(number) is some(last) and last >= at }
  }

  var found = Map<Int, Size>()
  for at, event in events {
    :delivered(numbers) = event else continue
    for index, number in numbers {
      invariant every other, last in found { last <= at and origins(events[last]).has(other) }
      invariant every earlier in 0..at {
        every other in origins(events[earlier]) {
          found.get(other) is some(last) and last >= earlier
        }
      }

      invariant every other in numbers[..index] { found.get(other) == at }

      found[number] = at
    }
  }

  found
}

// What breaks each rule.

pub spec fn is_out_of_order(events: [Event], at: Int) -> Bool {
  0 <= at < events.size and any index, number in origins(events[at]) {
    (any other in origins(events[at])[..index] { other > number }) or any earlier in 0..at {
      any other in origins(events[earlier]) { other > number }
    }
  }
}

pub spec fn is_duplicate(events: [Event], at: Int) -> Bool {
  0 <= at < events.size and any index, number in origins(events[at]) {
    is_delivered(events[..at], number) or origins(events[at])[..index].has(number)
  }
}

pub spec fn is_invented(events: [Event], at: Int) -> Bool {
  0 <= at < events.size
    and are_items_known(events[..at])
    and events[at] is :delivered(numbers)
    and (numbers.size == 0 or any number in numbers { not events[..at].has(:received(number)) })
}

pub spec fn ends_short(events: [Event], zero_request: ZeroRequest, at: Int) -> Bool {
  ends_unexcused(events, zero_request, at)
    and (source_ending(events[..at]) is none or any event in events[..at] {
      event is :received(number)
        and are_items_known(events[..at])
        and not is_delivered(events[..at], number)
    })
}

// The item that arrives at `at` is the last before a moment when the stage holds too many.
pub spec fn overfills(events: [Event], size: Int, at: Int) -> Bool {
  0 <= at < events.size and events[at] is :received(_) and any pause in at + 1..events.size {
    is_between_steps(events, pause)
      and held_count(events, pause) > size
      and every later in at + 1..pause { events[later] is not :received(_) }
  }
}

// What exercises each rule.

pub spec fn delivers_two_numbers(events: [Event]) -> Bool {
  any one: Int {
    any other: Int {
      one < other and is_delivered(events, one) and is_delivered(events, other)
    }
  }
}

pub spec fn delivers_a_number(events: [Event]) -> Bool {
  any event in events { origins(event).size > 0 }
}

pub spec fn delivers_known_item(events: [Event]) -> Bool {
  any at in 0..events.size {
    events[at] is :delivered(_) and are_items_known(events[..at])
  }
}

pub spec fn ends_after_items(events: [Event], zero_request: ZeroRequest) -> Bool {
  any at in 0..events.size {
    ends_unexcused(events, zero_request, at)
      and deliveries(events[..at]) > 0
      and are_items_known(events[..at])
  }
}

pub spec fn presses_buffer(events: [Event], size: Int) -> Bool {
  (arrivals(events) > size and delivers_a_number(events)) or any pause in 0..events.size {
    size > 0 and is_between_steps(events, pause) and held_count(events, pause) == size
  }
}

// The words that those use.

spec fn origins(event: Event) -> [Int] {
  if event is :delivered(numbers) { numbers } else { [] }
}

spec fn are_items_known(events: [Event]) -> Bool { not events.has(:origins_panicked) }

spec fn is_delivered(events: [Event], number: Int) -> Bool {
  any at in 0..events.size { origins(events[at]).has(number) }
}

spec fn ends_unexcused(events: [Event], zero_request: ZeroRequest, at: Int) -> Bool {
  0 <= at < events.size
    and events[at] is :ended(_)
    and is_owed(events, zero_request, at)
    and source_ending(events[..at]) != :error
}

// The stage's last step is over, just before the event at `at`.
spec fn is_between_steps(events: [Event], at: Int) -> Bool {
  0 <= at < events.size
    and events[at] is not :delivered(_) | :ended(_) | :requested_source(_) | :canceled_source
}

// The item has arrived before `at`, and is still to be delivered.
spec fn is_held(events: [Event], at: Int, number: Int) -> Bool {
  0 <= at <= events.size
    and events[..at].has(:received(number))
    and any later in at..events.size { origins(events[later]).has(number) }
}

spec fn held_count(events: [Event], at: Int) -> Int { held_among(events, at, at).size }

// The numbers that are held at `at`, of those that arrived among the first `count` events.
spec fn held_among(events: [Event], at: Int, count: Int) -> [Int] {
  claim result.all_distinct(number => number)
  claim every number in result { is_held(events, at, number) }
  claim every earlier in 0..min(count, events.size) {
    if events[earlier] is :received(number) and is_held(events, at, number) { result.has(number) }
  }

  if count <= 0 { return [] }
  before = held_among(events, at, count - 1)
  some(:received(number)) = events.get(count - 1) else return before
  if is_held(events, at, number) and not before.has(number) { before + [number] } else { before }
}

proof fn counts_held(held: Set<Int>, events: [Event], at: Int) {
  require every number: Int { held.has(number) == is_held(events, at, number) }

  claim held.size == held_count(events, at)

  pigeonhole(held.keys(), number => number, held_among(events, at, at))
  pigeonhole(held_among(events, at, at), number => number, held.keys())
}

// The rules that follow the source's items through a stage, by their numbers.
import ../contract { ZeroRequest, is_stream_owed }
import ../timeline { Event, Standing }
import ./finding { Finding, kept_if }

pub fn in_order(events: [Event]) -> Finding {
  var latest: Int? = none, is_exercised = false
  for (at, number) in delivered_numbers(events) {
    if latest is some(previous) {
      if number < previous {
        return :broken(at, "delivered item {number} after item {previous}")
      }

      if number > previous { is_exercised = true }
    }

    latest = number
  }

  kept_if(is_exercised)
}

pub fn no_duplicates(events: [Event]) -> Finding {
  var seen = Set<Int>()
  for (at, number) in delivered_numbers(events) {
    if seen.has(number) { return :broken(at, "delivered item {number} again") }
    seen.add(number)
  }

  kept_if(seen.size > 0)
}

pub fn no_invention(events: [Event]) -> Finding {
  var received = Set<Int>(), is_exercised = false
  for at, event in events {
    if event is :received(number) { received.add(number) }
    if event is :delivered(numbers) {
      if numbers.is_empty() or not numbers.all(number => received.has(number)) {
        return :broken(at, "delivered an item that the source hadn't sent")
      }

      is_exercised = true
    }
  }

  kept_if(is_exercised)
}

// Unless the source fails or the subscriber gives up, the stream ends only once the source has
// completed and all of its items have been delivered.
pub fn no_loss(events: [Event], zero_request: ZeroRequest) -> Finding {
  end = events.find_where(event => event is :ended(_)) else return :unexercised
  standing = Standing.after(events[..end])
  if not is_stream_owed(standing, zero_request) or standing.source_ending == :error {
    return :unexercised
  }

  if standing.source_ending is none { return :broken(end, "ended before the source had") }
  delivered = last_deliveries(events[..end])
  for event in events[..end] {
    if event is :received(number) and not delivered.has(number) {
      return :broken(end, "ended without delivering item {number}")
    }
  }

  kept_if(standing.has_delivered)
}

// Between two steps, the stage holds at most `size` items. From outside, an item that's held looks
// like one that was dropped, so an item only counts as held if it's delivered later.
pub fn within_buffer(events: [Event], size: Size) -> Finding {
  leaves_at = last_deliveries(events)
  var held = Set<Int>(), received = 0, latest_arrival: Size = 0, was_full = false
  for at, event in events {
    if held.size > size and not is_output(event) {
      return :broken(latest_arrival, "held {held.size} for later, with a buffer of {size}")
    }

    if size > 0 and held.size == size and not is_output(event) { was_full = true }

    if event is :received(number) {
      received += 1
      latest_arrival = at
      if leaves_at.get(number) is some(leaving) and leaving > at { held.add(number) }
    }

    if event is :delivered(numbers) {
      for number in numbers {
        if leaves_at.get(number) == at { _ = held.swap_remove(number) }
      }
    }
  }

  kept_if(was_full or (received > size and leaves_at.size > 0))
}

fn is_output(event: Event) -> Bool {
  event is :delivered(_) | :ended(_) | :requested_source(_) | :canceled_source
}

// Each number that reached the subscriber, after the position of the event that carried it.
fn delivered_numbers(events: [Event]) -> List<(Size, Int)> {
  var found = List<(Size, Int)>()
  for at, event in events {
    :delivered(numbers) = event else continue
    for number in numbers { found.push((at, number)) }
  }

  found
}

// Maps each number that reached the subscriber to the position where it last did.
fn last_deliveries(events: [Event]) -> Map<Int, Size> {
  Map.of(delivered_numbers(events), ((at, number)) => (number, at))
}

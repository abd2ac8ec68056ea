const usual = Contract { buffer_size: none }
const strict = Contract { ..usual, zero_request: :rejected }
const zipping = Contract { ..usual, completes_after: :any }

fn sent(count: Int) -> List<Event> {
  List.filled_by(count, at => Event.received(Origin(1, at + 1)))
}

fn items(numbers: [Int]) -> List<Event> {
  numbers.map(number => Event.delivered([Origin(1, number)]))
}

const completion: List<Event> = [:source_ended(1, :complete), :ended(:complete)]

test "order is checked between items and inside a batch, and takes two items to exercise" {
  expect in_order(items([1, 1, 3])) == :kept
  expect in_order(items([1, 3, 2])) is :broken(2, _)
  expect in_order([:delivered([Origin(1, 2), Origin(1, 1)])]) is :broken(0, _)
  expect in_order(items([1, 1])) == :unexercised
}

test "a duplicate is found however far apart its copies are" {
  expect no_duplicates(items([2, 1, 3])) == :kept
  expect no_duplicates(items([1, 2, 1])) is :broken(2, _)
  expect no_duplicates([:delivered([Origin(1, 1), Origin(1, 1)])]) is :broken(0, _)
  expect no_duplicates(sent(2)) == :unexercised
}

test "an item has to come from ones that the source has already sent" {
  expect no_invention(sent(2) + items([2])) == :kept
  expect no_invention(items([1]) + sent(1)) is :broken(0, _)
  expect no_invention([:received(Origin(1, 1)), :delivered([Origin(1, 1), Origin(1, 2)])])
    is :broken(1, _)
  expect no_invention([:received(Origin(1, 1)), :delivered([])]) is :broken(1, _)
  expect no_invention(sent(2)) == :unexercised
}

test "a lossless stream ends after its source, with every item delivered" {
  expect no_loss(sent(2) + items([1, 2]) + completion, usual) == :kept
  expect no_loss(sent(2) + items([1, 1]) + completion, usual) is :broken(5, _)
  expect no_loss(sent(1) + completion + items([1]), usual) is :broken(2, _)
  expect no_loss([:ended(each(:complete, :error))], usual) is :broken(0, _)
  expect no_loss(completion, usual) == :unexercised
}

test "a cancel, the source's error and a rejected zero each excuse a loss" {
  expect no_loss(sent(1) + [:canceled] + completion, usual) == :unexercised
  expect no_loss([:received(Origin(1, 1)), :source_ended(1, :error), :ended(:error)], usual)
    == :unexercised
  expect no_loss([:received(Origin(1, 1)), :requested(0), :ended(:error)], strict) == :unexercised
  expect no_loss([:received(Origin(1, 1)), :requested(0), :ended(:error)], usual) is :broken(2, _)
}

test "nothing is concluded about which item it was that origins panicked on" {
  events = sent(2) + [:origins_panicked, :delivered([])]
  expect no_invention(events) == :unexercised
  expect no_loss(events + completion, usual) == :unexercised

  // Whichever it was, this stream is cut short.
  expect no_loss(events + [:ended(:complete)], usual) is :broken(4, _)
}

test "a buffer may be full, but no more" {
  events = sent(3) + [:requested(9)] + items([1]) + [:received(Origin(1, 4))] + items([2, 3, 4])
  expect within_buffer(events, 3) == :kept
  expect within_buffer(events, 2) is :broken(2, _)
  expect within_buffer(events, 4) == :unexercised
}

test "an item takes no room if it's dropped, or passed on in the same step" {
  expect within_buffer(sent(5) + items([5]) + [:ticked(1)], 0) == :kept
}

test "a buffer is only full if it has room for something, and fills it between two steps" {
  expect within_buffer(sent(2) + [:requested(2)] + items([1, 2]), 2) == :kept
  expect within_buffer(sent(2) + [:canceled_source(1)] + items([1, 2]), 2) == :unexercised
  expect within_buffer([:started(1), :ticked(1)], 0) == :unexercised
}

test "an item that's repeated is held until its last delivery" {
  expect within_buffer(sent(1) + items([1]) + [:ticked(1)] + items([1]), 0) is :broken(0, _)
}

type Action = arrive | deliver(u8) | tick

fn timeline_of(actions: [Action]) -> List<Event> {
  var events = List<Event>(), arrived = 0
  for action in actions {
    if action == :arrive { arrived += 1 }
    events.push(match action {
      :arrive => :received(Origin(1, arrived))
      :deliver(pick) => :delivered([Origin(1, 1 + Int(pick) % (arrived + 1))])
      :tick => :ticked(1)
    })
  }

  events
}

test "the buffer rule agrees with a count made after each step" (actions: List<Action>) {
  size = each(0..3)
  events = timeline_of(actions)
  arrived = actions.count(action => action == :arrive)
  var most_held = 0
  for at, event in events {
    if event is :delivered(_) { continue }
    held = events[..at].count(past => past is :received(n) and events[at..].has(:delivered([n])))
    most_held = max(most_held, held)
  }

  finding = within_buffer(events, size)
  expect (finding is :broken(_, _)) == (most_held > size)

  was_filled = size >= 1 and most_held == size
  was_outnumbered = arrived > size and actions.any(action => action is :deliver(_))
  expect (finding == :kept) == (most_held <= size and (was_filled or was_outnumbered))
}

const two_sent: List<Event> = [:started(2), :received(Origin(1, 1)), :received(Origin(2, 1))]

fn deliveries_of(origins: [Origin]) -> List<Event> { origins.map(item => Event.delivered([item])) }

test "order is judged within each source, and takes two items of one to exercise" {
  expect in_order(deliveries_of([Origin(1, 2), Origin(2, 1), Origin(1, 3)])) == :kept
  expect in_order(deliveries_of([Origin(1, 1), Origin(2, 2)])) == :unexercised
  expect in_order(two_sent + deliveries_of([Origin(2, 2), Origin(1, 3), Origin(2, 1)]))
    == :broken(5, "delivered item 1 of source 2 after item 2")
}

test "items of two sources aren't the same for having the same number" {
  both = two_sent + deliveries_of([Origin(1, 1), Origin(2, 1)])
  expect no_duplicates(both) == :kept and no_invention(both) == :kept
  expect no_duplicates(both + deliveries_of([Origin(2, 1)]))
    == :broken(5, "delivered item 1 of source 2 again")
  expect no_invention(two_sent[..2] + deliveries_of([Origin(2, 1)]))
    == :broken(2, "delivered an item that source 2 hadn't sent")
  expect no_invention(two_sent + [:delivered([])])
    == :broken(3, "delivered an item that no source had sent")
}

test "the buffer holds all the sources' items together" {
  events = two_sent + [:requested(1), :delivered([Origin(1, 1), Origin(2, 1)])]
  expect within_buffer(events, 2) == :kept
  expect within_buffer(events, 1) is :broken(2, _)
}

test "a join of all its sources ends once each has completed, with every item delivered" {
  both = two_sent + deliveries_of([Origin(1, 1), Origin(2, 1)])
  expect no_loss(both + [:source_ended(2, :complete)] + completion, usual) == :kept
  expect no_loss(both + completion, usual) == :broken(6, "ended before source 2 had")
  expect no_loss(both + [:canceled_source(2)] + completion, usual) is :broken(7, _)
  expect no_loss(both[..4] + [:source_ended(2, :complete)] + completion, usual)
    == :broken(6, "ended without delivering item 1 of source 2")
}

test "a join of any source ends once one has completed with all its items delivered" {
  first = two_sent + deliveries_of([Origin(1, 1)])
  expect no_loss(first + completion, zipping) == :kept
  expect no_loss(first + [:source_ended(2, :complete)] + completion, zipping) == :kept
  expect no_loss(first + [:ended(:complete)], zipping) == :broken(4, "ended before any source had")
  expect no_loss(first + [:source_ended(2, :complete), :ended(:complete)], zipping)
    == :broken(5, "ended without delivering item 1 of source 2")
}

test "its other sources may only lose what comes after their last delivered item" {
  begun = two_sent + [:received(Origin(2, 2))] + deliveries_of([Origin(1, 1)])
  expect no_loss(begun + deliveries_of([Origin(2, 1)]) + completion, zipping) == :kept
  expect no_loss(begun + deliveries_of([Origin(2, 2)]) + completion, zipping)
    == :broken(7, "ended without delivering item 1 of source 2")
}

test "any source's error excuses a join's loss" {
  events = two_sent + [:source_ended(each(1, 2), :error), :ended(:error)]
  expect no_loss(events, each(usual, zipping)) == :unexercised
}

test "with one source, all and any are the same" (actions: List<Action>, is_complete: Bool) {
  events = timeline_of(actions) + if is_complete { completion } else { completion[1..] }
  expect no_loss(events, zipping) == no_loss(events, usual)
}

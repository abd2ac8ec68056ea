const usual = Contract { buffer_size: none }
const strict = Contract { ..usual, zero_request: :rejected }
const zipping = Contract { ..usual, completes_after: :any }

// One item has gone through, and the subscriber wants another.
const wanting: List<Event> = [
  :requested(2),
  :requested_source(1, 1),
  :received(Origin(1, 1)),
  :delivered([Origin(1, 1)]),
]

test "the source's ending is passed on as it is" {
  ending = each(Ending.all)
  other: Ending = if ending == :error { :complete } else { :error }
  events = wanting + [:source_ended(1, ending)]
  expect forwards(events + [:ended(ending)], ending, usual) == :kept
  expect forwards(events + [:ended(other)], ending, usual) is :broken(5, _)
  expect forwards(events + [:deadline], ending, usual) is :broken(5, _)
  expect forwards(events + [:canceled, :deadline], ending, usual) == :unexercised
  expect forwards(events + [:ended(ending)], other, usual) == :unexercised
}

test "a request for zero excuses an error in place of the source's ending, and nothing else" {
  failed: List<Event> = [:source_ended(1, :error), :requested(0)]
  expect forwards(failed + [:ended(:complete)], :error, strict) is :broken(2, _)
  expect forwards(failed + [:ended(:error)], :error, strict) == :unexercised

  completed: List<Event> = [:source_ended(1, :complete), :requested(0)]
  expect forwards(completed + [:ended(:error)], :complete, strict) == :unexercised
  expect forwards(completed + [:ended(:complete)], :complete, strict) == :kept
  expect forwards(completed + [:requested(1), :deadline], :complete, strict) is :broken(3, _)
}

test "an ending may wait for demand" {
  events: List<Event> = [:source_ended(1, :error), :deadline, :requested(1), :ended(:error)]
  expect forwards(events, :error, usual) == :kept
}

test "an ending is owed exactly if it arrived before the stage canceled its source" {
  ending = each(Ending.all)
  answer = each(Event.ended(:complete), Event.ended(:error), Event.deadline)
  var events = wanting + [:source_ended(1, ending), :ticked(1), answer]
  cancel = each(0..=events.size)
  events.insert(cancel, :canceled_source(1))

  finding = forwards(events, ending, usual)
  if cancel <= wanting.size {
    expect finding == :unexercised
  } else if answer == :ended(ending) {
    expect finding == :kept
  } else {
    expect finding is :broken(at, _) and events[at] == answer
  }
}

// Source 1 has completed, with its item still to be delivered, and source 2 is awaited.
const half_done: List<Event> = [
  :started(2),
  :requested(2),
  :requested_source(1, 1),
  :requested_source(2, 1),
  :received(Origin(1, 1)),
  :source_ended(1, :complete),
]

const delivery: Event = :delivered([Origin(1, 1)])

test "under all, completion is owed once a source has completed and none is running" {
  expect forwards(half_done + [delivery, :deadline], :complete, usual) == :unexercised

  events = half_done + [each(Event.canceled_source(2), Event.source_ended(2, :complete))]
  expect forwards(events + [:ended(:complete)], :complete, usual) == :kept
  expect forwards(events + [:deadline], :complete, usual)
    == :broken(7, "didn't pass on source 1's `complete`")
}

test "under any, it's owed once that source's items are delivered, or no source is awaited" {
  expect forwards(half_done + [:deadline], :complete, zipping) == :unexercised

  events = half_done + [each(delivery, Event.received(Origin(2, 1)))]
  expect forwards(events + [:ended(:complete)], :complete, zipping) == :kept
  expect forwards(events + [:deadline], :complete, zipping) is :broken(7, _)
}

test "a zip that asks again in time owes nothing for the moment when it awaited no source" {
  events = half_done + [:received(Origin(2, 1)), :requested_source(2, 1), :deadline]
  expect forwards(events, :complete, zipping) == :unexercised
}

test "an error from a running source is owed in place of completion" {
  contract = each(usual, zipping)
  events = half_done + [:source_ended(2, :error), delivery]
  expect forwards(events + [:ended(:error)], :error, contract) == :kept
  expect forwards(events + [:ended(:error)], :complete, contract) == :unexercised
  expect forwards(events + [:ended(:complete)], :error, contract)
    == :broken(8, "turned source 2's `error` into `complete`")
}

test "an error may be held back while another source is awaited" {
  events = half_done[..5] + [:source_ended(1, :error), :deadline]
  expect forwards(events, :error, usual) == :unexercised
  expect forwards(events + [:received(Origin(2, 1)), :deadline], :error, usual)
    == :broken(8, "didn't pass on source 1's `error`")
}

test "if completion was already owed either ending will do, but one has to come" {
  events = half_done + [delivery, :source_ended(2, :error)]
  expect forwards(events + [:ended(each(Ending.all))], each(Ending.all), zipping) == :unexercised
  expect forwards(events + [:deadline], :error, zipping) is :broken(8, _)
}

test "an error from a source that was canceled changes nothing" {
  events = half_done + [delivery, :canceled_source(2), :source_ended(2, :error)]
  expect forwards(events + [:ended(:complete)], :error, each(usual, zipping)) == :unexercised
  expect forwards(events + [:ended(:error)], :complete, each(usual, zipping)) is :broken(9, _)
}

test "after a panic in origins, a completed source's items may or may not have been delivered" {
  events = half_done + [:origins_panicked, :delivered([])]
  expect forwards(events + [:deadline], :complete, zipping) == :unexercised
  expect forwards(events + [:source_ended(2, :error), :ended(:complete)], :error, zipping)
    == :unexercised
}

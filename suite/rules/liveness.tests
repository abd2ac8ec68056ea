import ../timeline { Ending, Origin }

// One item has gone through, and the subscriber wants another.
const wanting: List<Event> = [
  :requested(2),
  :requested_source(1, 1),
  :received(Origin(1, 1)),
  :delivered([Origin(1, 1)]),
]

test "a stage may wait for its source, but not for nothing" {
  expect no_stall(wanting + [:requested_source(1, 1), :deadline]) == :kept
  expect no_stall(wanting + [:deadline]) is :broken(4, _)

  gone = each(Event.canceled_source(1), Event.source_ended(1, :complete))
  expect no_stall(wanting + [:requested_source(1, 1), gone, :deadline]) is :broken(6, _)
}

test "nothing is owed before the deadline, or once the stream is over" {
  expect no_stall(wanting + [:ticked(99)]) == :unexercised
  expect no_stall(wanting + [each(Event.canceled, Event.ended(:error)), :deadline]) == :kept
}

test "a source isn't left running after a cancel or an early ending" {
  over = each(Event.canceled, Event.ended(:complete))
  expect releases_source([over, :ticked(2), :canceled_source(1), :deadline]) == :kept
  expect releases_source([over, :deadline, :canceled_source(1)]) is :broken(1, _)
  expect releases_source([over, :source_ended(1, :error), :deadline]) == :unexercised
}

test "a rejected zero is answered with an error" {
  expect rejects_zero([:requested(0), :ticked(1), :ended(:error)], :all) == :kept
  expect rejects_zero([:requested(0), :deadline], :all) is :broken(1, _)
  expect rejects_zero([:canceled, :requested(0), :deadline], :all) == :unexercised
  expect rejects_zero([:requested(0), :source_ended(1, :error), :ended(:error)], :all)
    == :unexercised
}

// Source 2 has been asked for nothing.
const joined: List<Event> = [Event.started(2)] + wanting

test "a join may wait for any one of its sources" {
  asked = each(1, 2)
  events = joined + [:requested_source(asked, 1)]
  expect no_stall(events + [:source_ended(3 - asked, :complete), :deadline]) == :kept
  expect no_stall(events + [:canceled_source(asked), :deadline])
    == :broken(7, "left demand unmet, with nothing more to come from any source")
}

test "while demand is unmet, every running source is awaited" {
  first = joined + [:requested_source(1, 1)]
  expect no_starvation(first + [:requested_source(2, 1), :deadline]) == :kept
  expect no_starvation(first + [:deadline])
    == :broken(6, "left demand unmet, without asking source 2 for more")
}

test "starvation takes unmet demand on an open stream, and two sources and a delivery to exercise" {
  first = joined + [:requested_source(1, 1)]
  excuse = each(
    Event.canceled,
    Event.ended(:error),
    Event.delivered([]),
    Event.canceled_source(2),
    Event.source_ended(2, :complete),
  )

  expect no_starvation(first + [excuse, :deadline]) == :unexercised

  asked: List<Event> = [:requested_source(1, 1), :requested_source(2, 1)]
  expect no_starvation([Event.started(2), :requested(1)] + asked + [:deadline]) == :unexercised
}

test "a join releases each of its sources" {
  left = each(1..=4)
  var events: List<Event> = [:started(4), each(Event.canceled, Event.ended(:error))]
  for source in 1..=4 {
    if source != left { events.push(:canceled_source(source)) }
  }

  expect releases_source(events + [:deadline])
    == :broken(5, "left source {left} running with nobody to listen")
  expect releases_source(events + [:source_ended(left, :complete), :deadline]) == :kept
}

test "one source's completion only excuses a join from rejecting a zero if it may end the stream" {
  events: List<Event> = [:started(2), :source_ended(1, :complete), :requested(0)]
  expect rejects_zero(events + [:deadline], :all) is :broken(3, _)
  expect rejects_zero(events + [:deadline], :any) == :unexercised

  gone = each(Event.canceled_source(2), Event.source_ended(2, each(Ending.all)))
  expect rejects_zero(events + [gone, :deadline], :all) == :unexercised
}

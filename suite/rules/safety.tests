import ../timeline { Ending, Origin, unbounded }

const item: Event = :delivered([Origin(1, 1)])

test "an item needs a request that came before it" {
  expect within_demand([:requested(1), item]) == :kept
  expect within_demand([:requested(1), :requested(1), item, item]) == :kept
  expect within_demand([:requested(1), item, item]) is :broken(2, _)
  expect within_demand([:requested(0), item]) is :broken(1, _)
  expect within_demand([item, :requested(5)]) is :broken(0, _)
}

test "neither a cancel nor an ending excuses an excess item" {
  expect within_demand([each(Event.canceled, Event.ended(:error)), item]) is :broken(1, _)
}

test "demand that was never used up shows nothing" {
  expect within_demand([]) == :unexercised
  expect within_demand([:requested(2), item]) == :unexercised
}

test "requests that add up to 2^64 aren't mistaken for none" {
  events: List<Event> = [:requested(unbounded), :requested(unbounded), :requested(2), item]
  expect within_demand(events) == :unexercised
  expect stops_on_cancel(events + [:canceled, item], 1) == :kept
}

test "nothing but a cancel follows either ending" {
  ending = Event.ended(each(Ending.all))
  sequel = each(item, Event.ended(:complete), Event.ended(:error), Event.requested_source(1, 1))
  expect single_ending([ending, sequel]) is :broken(1, _)
  expect single_ending([ending, :canceled_source(1), :requested(1)]) == :kept
}

test "an ending is only exercised by an input after it" {
  expect single_ending([:requested(1), item, :source_ended(1, :complete), :ticked(1)])
    == :unexercised
  expect single_ending([:ended(:complete), :deadline]) == :unexercised
}

test "items in flight are tolerated up to the allowance" {
  allowance = each(0..4)
  opening: List<Event> = [:requested(9), item, :canceled]
  events = opening + List.filled(allowance, item)
  expect stops_on_cancel(events, allowance) == :kept
  expect stops_on_cancel(events + [item], allowance) is :broken(at, _) and at == events.size
}

test "a second cancel doesn't renew the allowance" {
  expect stops_on_cancel([:requested(9), :canceled, item, :canceled, item], 1) is :broken(4, _)
}

test "an item that was requested after the cancel wasn't in flight" {
  expect stops_on_cancel([:canceled, :requested(1), item], 5) is :broken(2, _)
}

test "an item that's kept back only counts if it would have been a breach" {
  opening: List<Event> = [:requested(3), item]
  events = opening + [:canceled, :requested(9)]
  control = opening + [:requested(9), item, item]
  expect keeps_back_item(events, control, 1)
  expect keeps_back_item(events + [item], control, 1)
  expect not keeps_back_item(events, control, 2)

  // The allowance has room for a third, but it wasn't requested before the cancel.
  expect keeps_back_item(events, control + [item], 5)
}

test "a cancel that had nothing to stop shows nothing" {
  expect stops_on_cancel([:requested(9), item], 0) == :unexercised
  expect stops_on_cancel([:requested(9), :canceled], 0) == :unexercised
  expect stops_on_cancel([:requested(3), item, :canceled], 2) == :unexercised
  expect stops_on_cancel([:requested(9), item, :ended(:error), :canceled], 0) == :unexercised
}

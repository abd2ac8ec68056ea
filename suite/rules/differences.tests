import ../timeline { Origin }

const item: Event = :delivered([Origin(1, 1)])
const begun: List<Event> = [:requested(9), :requested_source(1, 9), item]
const completion: List<Event> = [:ended(:complete), :deadline]
const control = begun + [item] + completion

fn compared(events: [Event], other: [Event]) -> Finding { compare(events, other, :all) }

test "timing may differ from the control's, but the items and the ending may not" {
  expect compared(begun + [:ticked(3), item] + completion, control) == :kept
  expect compared(begun + completion, control) is :broken(4, _)
  expect compared(begun + [item, :ended(:error), :deadline], control) is :broken(5, _)
  expect compared(begun + [item, :deadline], control) is :broken(4, _)
  expect compared(begun + [:crashed(:panicked)], control) is :broken(3, _)
  expect compared([item] + begun + completion, control) is :broken(5, _)
}

test "an endless stream only has to keep flowing" {
  expect compared(begun + [item], begun) == :kept
  expect compared([:requested(2), item, :deadline], begun) is :broken(2, _)
}

test "a stream may not end behind one that's still flowing, but it may be ahead" {
  longer = begun + [item, item]
  expect compared(control, longer) is :broken(5, _)
  expect compared(longer, control) is :broken(4, _)
  expect compared(control, begun) == :kept and compared(begun, control) == :kept
}

test "a run that took less input is only blamed if it ended before its source" {
  fuller = begun + [:received(Origin(1, 1)), item, :source_ended(1, :complete)] + completion
  expect compared(begun + completion, fuller) is :broken(4, _)
  expect compared(begun + [:source_ended(1, :complete)] + completion, fuller) == :unexercised
}

test "runs that took different input can't be compared by their counts" {
  expect compared(begun + [:received(Origin(1, 1))] + completion, control) == :unexercised
}

const joined: List<Event> = [Event.started(2)] + begun
const both_end: List<Event> = [:source_ended(1, :complete), :source_ended(2, :complete)]

test "a join's input is only the same if its sources took the same turns" {
  turns = each([1, 2], [2, 1], [1, 1])
  fuller = joined + [:received(Origin(1, 1)), :received(Origin(2, 1)), item] + both_end + completion
  events = joined + turns.map(source => Event.received(Origin(source, 1))) + both_end + completion
  finding = compared(events, fuller)
  expect if turns == [1, 2] { finding is :broken(_, _) } else { finding == :unexercised }
}

test "a join that took less input has only quit if its sources hadn't let it end" {
  fuller = joined + [:received(Origin(1, 1)), item] + both_end + completion
  early = joined + [:source_ended(2, :complete)] + completion
  expect compare(early, fuller, :all) is :broken(_, _)
  expect compare(early, fuller, :any) == :unexercised
}

test "a control that's faulty itself shows nothing" {
  expect compared(control, [item, item] + completion) == :unexercised
  expect compared(control, begun + [:crashed(:panicked)]) == :unexercised
}

test "a run that make_item cut short shows nothing" {
  cut_short = begun + [:make_item_panicked(Origin(1, 2))]
  expect compared(cut_short, control) == :unexercised
  expect compared([:requested(2), item, :deadline], cut_short) == :unexercised
}

test "two runs that deliver nothing show nothing" {
  expect compared([:deadline], [:deadline]) == :unexercised
}

import ./timeline { Origin }

const item: Event = :delivered([Origin(1, 1)])
const begun: List<Event> = [:requested(9), :requested_source(1, 9), item]
const completion: List<Event> = [:ended(:complete), :deadline]
const control = begun + [item] + completion

test "timing may differ from the control's, but the items and the ending may not" {
  expect compare(begun + [:ticked(3), item] + completion, control) == :kept
  expect compare(begun + completion, control) is :broken(4, _)
  expect compare(begun + [item, :ended(:error), :deadline], control) is :broken(5, _)
  expect compare(begun + [item, :deadline], control) is :broken(4, _)
  expect compare(begun + [:crashed(:panicked)], control) is :broken(3, _)
  expect compare([item] + begun + completion, control) is :broken(5, _)
}

test "an endless stream only has to keep flowing" {
  expect compare(begun + [item], begun) == :kept
  expect compare([:requested(2), item, :deadline], begun) is :broken(2, _)
}

test "a stream may not end behind one that's still flowing, but it may be ahead" {
  longer = begun + [item, item]
  expect compare(control, longer) is :broken(5, _)
  expect compare(longer, control) is :broken(4, _)
  expect compare(control, begun) == :kept and compare(begun, control) == :kept
}

test "a run that took less input is only blamed if it ended before its source" {
  fuller = begun + [:received(Origin(1, 1)), item, :source_ended(1, :complete)] + completion
  expect compare(begun + completion, fuller) is :broken(4, _)
  expect compare(begun + [:source_ended(1, :complete)] + completion, fuller) == :unexercised
}

test "runs that took different input can't be compared by their counts" {
  expect compare(begun + [:received(Origin(1, 1))] + completion, control) == :unexercised
}

const joined: List<Event> = [Event.started(2)] + begun
const both_end: List<Event> = [:source_ended(1, :complete), :source_ended(2, :complete)]

test "a join's input is only the same if its sources took the same turns" {
  turns = each([1, 2], [2, 1], [1, 1])
  fuller = joined + [:received(Origin(1, 1)), :received(Origin(2, 1)), item] + both_end + completion
  events = joined + turns.map(source => Event.received(Origin(source, 1))) + both_end + completion
  finding = compare(events, fuller)
  expect if turns == [1, 2] { finding is :broken(_, _) } else { finding == :unexercised }
}

test "a join that took less input has only quit if its sources hadn't let it end" {
  fuller = joined + [:received(Origin(1, 1)), item] + both_end + completion
  early = joined + [:source_ended(2, :complete)] + completion
  expect compare(early, fuller, :all) is :broken(_, _)
  expect compare(early, fuller, :any) == :unexercised
}

test "a control that's faulty itself shows nothing" {
  expect compare(control, [item, item] + completion) == :unexercised
  expect compare(control, begun + [:crashed(:panicked)]) == :unexercised
}

test "a run that make_item cut short shows nothing" {
  cut_short = begun + [:make_item_panicked(Origin(1, 2))]
  expect compare(cut_short, control) == :unexercised
  expect compare([:requested(2), item, :deadline], cut_short) == :unexercised
}

test "two runs that deliver nothing show nothing" {
  expect compare([:deadline], [:deadline]) == :unexercised
}

test "the enormous requests land on each total that wraps, and their controls fit in 31 bits" {
  pairs = all(5, :rejected, each(Traffic.all(1) + Traffic.all(4)))
  for bits in [31, 32, 63, 64] {
    expect pairs.any(pair => total_requested(pair.scenario.moves) == i128(1) << bits)
  }

  for pair in pairs {
    expect total_requested(pair.control.moves) < 1 << 31 <= total_requested(pair.scenario.moves)
  }
}

fn summed_totals(largest: LargestRequest, reach: Size) -> List<i128> {
  var totals =
    sums(5, reach, Traffic.together(1), largest).map(pair => total_requested(pair.scenario.moves))
  totals.dedup()
  totals
}

test "the sums land on each total that wraps, as far as the reach lets them" {
  expect summed_totals(3, 0) == [1 << 7, 1 << 8, 1 << 15, 1 << 16]
  expect summed_totals(32_767, 0) == [1 << 15, 1 << 16, 1 << 31]
  expect summed_totals(32_767, 140_000) == [1 << 15, 1 << 16, 1 << 31, 1 << 32]
  expect summed_totals(unbounded, 140_000) == []
}

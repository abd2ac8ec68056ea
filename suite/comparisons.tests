const item: Event = :delivered([1])
const begun: List<Event> = [:requested(9), :requested_source(9), item]
const completion: List<Event> = [:ended(:complete), :deadline]
const control = begun + [item] + completion

test "timing may differ from the control's, but the items and the ending may not" {
  expect compare(begun + [:ticked(3), item] + completion, control) == :kept
  expect compare(begun + completion, control) is :broken(4, _)
  expect compare(begun + [item, :ended(:error), :deadline], control) is :broken(5, _)
  expect compare(begun + [item, :deadline], control) is :broken(4, _)
  expect compare(begun + [:crashed(:panicked)], control) is :broken(3, _)
  expect compare([item] + begun + completion, control) is :broken(5, _)
}

test "an endless stream only has to keep flowing" {
  expect compare(begun + [item], begun) == :kept
  expect compare([:requested(2), item, :deadline], begun) is :broken(2, _)
}

test "runs that took different input can't be compared by their counts" {
  expect compare(begun + [:received(1)] + completion, control) == :unexercised
}

test "a control that's faulty itself shows nothing" {
  expect compare(control, [item, item] + completion) == :unexercised
}

test "two runs that deliver nothing show nothing" {
  expect compare([:deadline], [:deadline]) == :unexercised
}

const item: Event = :delivered([1])
const control: List<Event> = [item, item, :ended(:complete), :deadline]

test "timing may differ from the control's, but the items and the ending may not" {
  expect compare([item, :ticked(3), item, :ended(:complete), :deadline], control) == :kept
  expect compare([item, :ended(:complete), :deadline], control) is :broken(2, _)
  expect compare([item, item, :ended(:error), :deadline], control) is :broken(3, _)
  expect compare([item, item, :deadline], control) is :broken(2, _)
  expect compare([item, :crashed(:panicked)], control) is :broken(1, _)
}

test "an endless stream only has to keep flowing" {
  expect compare([item, item], [item]) == :kept
  expect compare([item, :deadline], [item]) is :broken(1, _)
}

test "two runs that deliver nothing show nothing" {
  expect compare([:deadline], [:deadline]) == :unexercised
}

test "demand adds up past 64 bits, on both sides" {
  standing = Standing.after([
    :requested(unbounded),
    :requested(unbounded),
    :requested(3),
    :delivered([Origin(1, 1)]),
    :requested_source(1, unbounded),
    :requested_source(1, 2),
    :received(Origin(1, 1)),
  ])

  expect standing.demand == i128(1) << 64
  expect standing.source(1).demand == i128(1) << 63
}

test "the first ending is the one that stands" {
  expect Standing.after([:ended(:error), :ended(:complete)]).ending == :error
}

expect Standing.after([:started(1), :source_ended(1, :complete)]).is_open()
expect not Standing.after([:started(1), :canceled]).is_open()
expect not Standing.after([:started(1), :ended(:complete)]).is_open()

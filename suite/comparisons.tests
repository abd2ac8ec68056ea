test "the enormous requests land on each total that wraps, and their controls fit in 31 bits" {
  pairs = all(5, :rejected, each(Traffic.all(1) + Traffic.all(4)))
  for bits in [31, 32, 63, 64] {
    expect pairs.any(pair => total_requested(pair.scenario.moves) == i128(1) << bits)
  }

  for pair in pairs {
    expect total_requested(pair.control.moves) < 1 << 31 <= total_requested(pair.scenario.moves)
  }
}

fn summed_totals(largest: LargestRequest, reach: Size) -> List<i128> {
  var totals =
    sums(5, reach, Traffic.together(1), largest).map(pair => total_requested(pair.scenario.moves))
  totals.dedup()
  totals
}

test "the sums land on each total that wraps, as far as the reach lets them" {
  expect summed_totals(3, 0) == [1 << 7, 1 << 8, 1 << 15, 1 << 16]
  expect summed_totals(32_767, 0) == [1 << 15, 1 << 16, 1 << 31]
  expect summed_totals(32_767, 140_000) == [1 << 15, 1 << 16, 1 << 31, 1 << 32]
  expect summed_totals(unbounded, 140_000) == []
}

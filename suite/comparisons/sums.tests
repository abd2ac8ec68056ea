import ../scenarios/plan { small_plan }
import ../scenarios/requests { total_requested }

fn summed_totals(largest: LargestRequest, reach: Size) -> List<i128> {
  var totals = all(small_plan(1, largest, reach)).map(pair => total_requested(pair.scenario.moves))
  totals.dedup()
  totals
}

test "the sums land on each total that wraps, as far as the reach lets them" {
  expect summed_totals(3, 0) == [1 << 7, 1 << 8, 1 << 15, 1 << 16]
  expect summed_totals(32_767, 0) == [1 << 15, 1 << 16, 1 << 31]
  expect summed_totals(32_767, 140_000) == [1 << 15, 1 << 16, 1 << 31, 1 << 32]
  expect summed_totals(unbounded, 140_000) == []
}

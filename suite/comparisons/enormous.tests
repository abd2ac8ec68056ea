import ../scenarios/plan { small_plan }
import ../scenarios/traffic { Traffic }
import ./supplies

test "the enormous requests land on each total that wraps, and their controls fit in 31 bits" {
  plan = small_plan(4).under(each(Traffic.all(1) + Traffic.all(4)))
  pairs = supplies.all(plan).flat_map(supply => all(plan, supply))
  for bits in [31, 32, 63, 64] {
    expect pairs.any(pair => total_requested(pair.scenario.moves) == i128(1) << bits)
  }

  for pair in pairs {
    expect total_requested(pair.control.moves) < 1 << 31 <= total_requested(pair.scenario.moves)
  }
}

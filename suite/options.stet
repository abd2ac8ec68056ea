// What a caller can choose about a check.
import ./contract { Contract }
import ./driver { Limits }
import ./report { Scenario }
import ./scenarios/races { RaceDepth }

// With none, the long scenarios could stop just short of a limit.
pub type ExtraItems = Size where it >= 1

pub data Options {
  // The long scenarios send at least twice the buffer size, plus the allowance, plus this many.
  extra_items: ExtraItems = 32,
  // Every order of up to this many moves is played. Each one more takes 11 times as long, or up to
  // 19 for a join.
  race_depth: RaceDepth = 4,
  random_races: Size = 500,
  seed: Int = 0,
  // Scenarios of your own, which are judged like the others.
  scenarios: List<Scenario> = [],
  limits: Limits = Limits {},
  // A contract is refused if a long scenario would take more steps, and so is a larger reach.
  // Shortening the scenario instead could pass a stage whose limits were never reached.
  max_steps: Size = 2_000_000,
  // The longest runs carry this many items. A cap on demand that's higher isn't noticed, and nor is
  // a buffer or an allowance that a filter takes more items to overstep.
  demand_reach: Size = 5_000,
}

pub data TooLarge { steps: i128, max_steps: Size }

TooLarge is Shown {
  fn text(self) -> Text {
    "this contract or its demand_reach takes {@steps} steps, but Options.max_steps is {@max_steps}"
  }
}

// Each size that the suite builds moves for is refused if it's too large.
pub spec fn is_within_max_steps(contract: Contract, options: Options) -> Bool {
  every size in [
    contract.buffer_size else 0,
    contract.cancel_allowance,
    options.extra_items,
    options.demand_reach,
  ] {
    size <= options.max_steps
  }
}

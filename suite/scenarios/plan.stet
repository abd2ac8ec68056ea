// What the scenarios are sized for, and the one way that a script becomes a scenario.
import ../contract { Contract, LargestRequest }
import ../driver { Move }
import ../options { ExtraItems, Options, TooLarge, is_within_max_steps }
import ../report { Scenario }
import ../timeline { Amount, SourceCount }
import ./moves { ample }
import ./requests { are_within, keeps_requests, split }
import ./traffic { Traffic }

// About how many inputs a long scenario gives the stage between two waits.
const signals_per_round = 4

// A scenario as it's written. Its `:send` and `:end` stand for all the sources, and its requests
// can be of any size.
pub data Script { name: Text, moves: List<Move> }

pub type Plan {
  pub readonly contract: Contract,
  pub readonly traffic: Traffic,
  // More items than the stage's buffer and allowance can absorb.
  pub readonly length: Size,
  pub readonly extra_items: ExtraItems,
  pub readonly reach: Size,
}

// All the sources are busy in this plan.
pub fn Plan.new(contract: Contract, sources: SourceCount, options: Options) -> Plan fails TooLarge {
  claim if succeeds {
    result.contract == contract and is_within_max_steps(contract, options)
  }

  Options { extra_items, demand_reach, max_steps, .. } = options
  buffer_size = contract.buffer_size else 0  // With no limit, there's none to reach.
  length = 2 * buffer_size + contract.cancel_allowance + extra_items
  steps = i128(length) * (contract.max_delay + signals_per_round) * sources
  if steps > max_steps { fail TooLarge { steps, max_steps } }
  if demand_reach > max_steps { fail TooLarge { steps: demand_reach, max_steps } }
  Plan { contract, traffic: Traffic.together(sources), length, extra_items, reach: demand_reach }
}

pub fn Plan.under(self, traffic: Traffic) -> Plan { Plan { ..self, traffic } }

pub fn Plan.sources(self) -> Size { @traffic.sources() }
pub fn Plan.largest(self) -> LargestRequest { @contract.largest_request }

// Spreads the script's moves over the sources, and splits each request that's too large.
pub fn Plan.scenario(self, take script: Script) -> Scenario {
  claim are_within(result.moves, @largest())
  claim keeps_requests((old script).moves, result.moves, @largest())

  Script { name, moves } = take script
  Scenario { name: @traffic.name(name), moves: split(@traffic.spread(moves), @largest()) }
}

// Demand that a script of this many items can't use up. The busiest one offers them three times
// from each source, and the fourth is to spare.
pub fn Plan.enough_for(self, items: Size) -> Size { 4 * items * @sources() }

pub fn Plan.plenty(self) -> Size { @enough_for(@length) }

// `ample` could take millions of small requests, so those only add up to what a script needs.
pub fn Plan.ample_for(self, items: Size) -> Amount {
  min(ample, max(@largest(), @enough_for(items)))
}

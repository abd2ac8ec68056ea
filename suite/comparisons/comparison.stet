// A stage that miscounts may just drop items, as an honest filter does. To tell them apart, a
// scenario with odd requests is compared with a control, whose ordinary requests mean the same.
import ../contract { CompletesAfter, LargestRequest }
import ../driver { Move }
import ../obligations { Obligation }
import ../report { Scenario }
import ../rules/differences { departs, keeps_pace }
import ../rules/finding { Finding }
import ../scenarios/moves { ample }
import ../scenarios/requests { are_within, total_of }
import ../timeline { Amount, Event, items_in, unbounded }
import ./enormous { differs_only_in_ordinary_requests, has_enormous_request, ordinary_request }
import ./pacing { Pace, has_fixed_ticks }
import ./sums { Sum, request_count, without_requests }
import ./zeros

// What's odd about a scenario's requests. Each kind has a module, which builds its scenarios and
// their controls.
pub type Oddity =
  | zeros
  | enormous(i128)  // The unmet demand that they should come to.
  | sum(Sum)

pub type Comparison {
  oddity: Oddity,
  pub readonly obligation: Obligation,
  pub readonly scenario: Scenario,
  pub readonly control: Scenario,
  // The two only mean the same for this many items. With none, their demand is equal throughout.
  shared_demand: Amount?,
  pub readonly largest: LargestRequest,
}
  claim has_oddity(@scenario.moves, @oddity, @largest)
  claim is_control_for(@obligation, @scenario.moves, @control.moves, @largest)
  claim are_within(@scenario.moves, @largest) and are_within(@control.moves, @largest)

pub fn Comparison.new(
  oddity: Oddity,
  take scenario: Scenario,
  largest: LargestRequest,
) -> Comparison {
  proved require has_oddity(scenario.moves, oddity, largest) and are_within(scenario.moves, largest)

  claim result.largest == largest and result.scenario == old scenario

  (moves, shared_demand): (List<Move>, Amount?) = match oddity {
    :zeros => (zeros.control_for(scenario.moves), none)
    :enormous(_) => {
      ordinary = ordinary_request(largest)
      (enormous.control_for(scenario.moves, ordinary), ordinary)
    }
    :sum(sum) => (sums.control_for(scenario.moves, sum.control_total, largest), sum.control_total)
  }

  obligation: Obligation = if oddity == :zeros { :zero_request } else { :no_overflow }
  control = Scenario { name: "the control for {scenario.name}", moves }
  Comparison { oddity, obligation, scenario, control, shared_demand, largest }
}

// A run that used up its demand may fairly differ from one that had more. That doesn't excuse a
// stall that comes sooner, and nothing excuses a crash.
pub fn Comparison.judge(
  self,
  events: [Event],
  control: [Event],
  completes_after: CompletesAfter,
) -> Finding {
  claim if result is :kept { keeps_pace(events, control) }
  claim if result is :broken(at, _) {
    at < events.size and departs(events, control, completes_after)
  }

  if @shared_demand is some(demand)
      and (items_in(events) >= demand
        or (items_in(control) >= demand and differences.runs_steadily(events)))
      and events.last() is not some(:crashed(_)) {
    return :unexercised
  }

  differences.compare(events, control, completes_after)
}

pub fn Comparison.is_sum(self) -> Bool { @oddity is :sum(_) }

// The same comparison, with the same ticks before each item and ending in both runs.
pub fn Comparison.paced(self, pace: Pace, max_delay: Size) -> Comparison {
  claim result.largest == @largest
  claim has_fixed_ticks(result.scenario.moves)

  moves = pacing.paced(@scenario.moves, pace, max_delay)
  Comparison(@oddity, Scenario { name: @scenario.name, moves }, @largest)
}

// The comparison to play next, if what the stage delivered in `events` kept its unmet demand from
// the total.
pub fn Comparison.topped_up(self, events: [Event], reach: Size) -> Comparison? {
  claim if result is some(next) { next.largest == @largest }

  (oddity, moves): (Oddity, List<Move>) = match @oddity {
    :zeros => return none
    :enormous(total) => (@oddity, try enormous.topped_up(total, @scenario.moves, events, @largest))
    :sum(sum) => {
      (next_sum, next_moves) = try sums.topped_up(sum, @scenario.moves, events, @largest, reach)
      (:sum(next_sum), next_moves)
    }
  }

  Comparison(oddity, Scenario { name: @scenario.name, moves }, @largest)
}

pub spec fn has_oddity(moves: [Move], oddity: Oddity, largest: LargestRequest) -> Bool {
  match oddity {
    :zeros => moves.has(:request(0))
    :enormous(_) => has_enormous_request(moves, ordinary_request(largest))
    :sum(sum) => largest < unbounded and sum.total > largest and total_of(moves) > largest
  }
}

// The scenario has the odd requests that the obligation is about, and the control only differs
// there. A sum's control makes as many requests, unless even requests for 1 would be too much.
pub spec fn is_control_for(
  obligation: Obligation,
  moves: [Move],
  control: [Move],
  largest: LargestRequest,
) -> Bool {
  ordinary = if largest == unbounded { ample } else { ordinary_request(largest) }
  match obligation {
    :zero_request => moves.has(:request(0)) and control == moves.filter(move => move != :request(0))
    :no_overflow => (has_enormous_request(moves, ordinary)
        and differs_only_in_ordinary_requests(moves, control, ordinary))
      or (largest < unbounded
        and total_of(moves) > largest
        and without_requests(moves) == without_requests(control)
        and request_count(control) == min(request_count(moves), total_of(control)))
    else => false
  }
}

// Laws that join the rules to the report. This file is only here for its proofs.
import ./suite/contract { Contract }
import ./suite/obligations { Obligation }
import ./suite/report { Report, Scenario }
import ./suite/rules/safety { follows_ending, is_excess, is_too_late }
import ./suite/scorecard { Scorecard }
import ./suite/terms { deliveries }
import ./suite/timeline { Event }

// One bad timeline fails the stage, whatever its contract and whatever else is played.
pub fn judge_among_others(
  edit card: Scorecard,
  scenario: Scenario,
  events: [Event],
  later: [List<Event>],
) -> Report {
  claim every at in 0..events.size {
    if is_excess(events, at) { result.verdict(:within_demand) is :failed(_) }
  }

  claim every at in 0..events.size {
    if follows_ending(events, at) { result.verdict(:single_ending) is :failed(_) }
  }

  claim every at in 0..events.size {
    if is_too_late(events, card.contract.cancel_allowance, at) {
      result.verdict(:stops_on_cancel) is :failed(_)
    }
  }

  card.judge(scenario, events)
  spec judged = card
  for other in later {
    invariant every obligation: Obligation {
      if judged.was_broken(obligation) { card.was_broken(obligation) }
    }

    card.judge(scenario, other)
  }

  card.report()
}

// A stage can't pass by never delivering anything.
pub fn judge_all(contract: Contract, scenario: Scenario, timelines: [List<Event>]) -> Report {
  claim if result.outcome() == :passed {
    any events in timelines { deliveries(events) > 0 }
  }

  var card = Scorecard.new(contract)
  for at, events in timelines {
    invariant if card.was_kept(:within_demand) {
      any earlier in timelines[..at] { deliveries(earlier) > 0 }
    }

    card.judge(scenario, events)
  }

  card.report()
}

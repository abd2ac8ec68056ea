// What ties a verdict to the timelines that the driver really returned. Only claims use these, and
// each is about the scenarios that were played during the function that it's claimed of.
import ./caps { falls_short }
import ./comparisons/comparison { Comparison, is_control_for }
import ./comparisons/pacing { differ_in_timing, has_fixed_ticks }
import ./contract { Contract }
import ./driver { Move }
import ./obligations { Obligation }
import ./report { Breach, Report }
import ./rules/differences { departs, is_steady, keeps_pace }
import ./rules/finding { Finding }
import ./rules/safety { follows_ending, is_excess, is_too_late, keeps_back_late_item }
import ./scorecard { Scorecard, always_counts, new_breach }
import ./terms { deliveries, is_unfinished }
import ./timeline { Event, max_sources }

pub spec fn was_played(moves: [Move], timeline: [Event]) -> Bool {
  any driver.play(moves: played) returned events { played == moves and events == timeline }
}

pub spec fn was_pair_played(pair: Comparison, events: [Event], control: [Event]) -> Bool {
  was_played(pair.scenario.moves, events) and was_played(pair.control.moves, control)
}

// The breach's moves gave its timeline, which shows the obligation being broken where it says.
pub spec fn was_seen(obligation: Obligation, contract: Contract, breach: Breach) -> Bool {
  was_played(breach.scenario.moves, breach.timeline)
    and breach.at < breach.timeline.size
    and (obligation.is_broken_at(contract, breach.timeline, breach.at)
      or (obligation == :no_overflow and falls_short(breach.timeline, contract, breach.at))
      or any driver.play(moves: control_moves) returned control {
        is_control_for(obligation, breach.scenario.moves, control_moves, contract.largest_request)
          and departs(breach.timeline, control, contract.completes_after)
          and owes_nothing_to_waits(breach.scenario.moves, breach.timeline, control)
      })
}

// A stage that only differs from its control, and chose when to deliver, had the same ticks in
// both.
pub spec fn owes_nothing_to_waits(moves: [Move], events: [Event], control: [Event]) -> Bool {
  opaque
  not is_steady(events) or has_fixed_ticks(moves) or not differ_in_timing(events, control)
}

// Some timeline put the obligation to the test, by itself or beside its control.
pub spec fn was_exercised(obligation: Obligation, contract: Contract) -> Bool {
  any driver.play(moves: moves) returned events {
    obligation.is_exercised_by(contract, events)
      or any driver.play(moves: control_moves) returned control {
        (is_control_for(obligation, moves, control_moves, contract.largest_request)
            and keeps_pace(events, control))
          or (obligation == :stops_on_cancel
            and control_moves == moves.filter(move => move != :cancel)
            and keeps_back_late_item(events, control, contract.cancel_allowance))
      }
  }
}

pub spec fn was_exercised_for(obligation: Obligation, contract: Contract, source: Int) -> Bool {
  any driver.play returned events { obligation.is_exercised_for(source, contract, events) }
}

// The runs that were played bear out what a comparison found.
pub spec fn is_backed(
  finding: Finding,
  pair: Comparison,
  events: [Event],
  contract: Contract,
) -> Bool {
  match finding {
    :unexercised => true
    :kept => was_exercised(pair.obligation, contract)
    :broken(at, reason) => was_seen(pair.obligation, contract, Breach {
      scenario: pair.scenario,
      timeline: events,
      at,
      reason,
    })
  }
}

// No breach or unfinished run was forgotten or overlooked, and no blame or credit was given without
// evidence.
pub spec fn follows_evidence(before: Scorecard, after: Scorecard) -> Bool {
  after.contract == before.contract
    and after.sources == before.sources
    and (if before.is_cut_short() { after.is_cut_short() })
    and (every driver.play returned events {
      if is_unfinished(events) { after.is_cut_short() }
    })
    and every obligation: Obligation {
      (if before.was_broken(obligation) { after.was_broken(obligation) })
        and (every driver.play returned events {
          if always_counts(obligation, before.contract, events) { after.was_broken(obligation) }
        })
        and (if new_breach(before, after, obligation) is some(breach) {
          was_seen(obligation, before.contract, breach)
        })
        and (every source in 1..=max_sources {
          if after.was_kept_for(obligation, source) {
            before.was_kept_for(obligation, source)
              or was_exercised_for(obligation, before.contract, source)
          }
        })
        and if after.was_kept(obligation) {
          before.was_kept(obligation) or was_exercised(obligation, before.contract)
        }
    }
}

// What's claimed of a whole report.

// One bad event in any timeline fails the stage, whatever it declares and whatever else is played.
pub spec fn fails_each_bad_event(report: Report, contract: Contract) -> Bool {
  every driver.play returned events {
    every at in 0..events.size {
      (if is_excess(events, at) { report.verdict(:within_demand) is :failed(_) })
        and (if follows_ending(events, at) { report.verdict(:single_ending) is :failed(_) })
        and if is_too_late(events, contract.cancel_allowance, at) {
          report.verdict(:stops_on_cancel) is :failed(_)
        }
    }
  }
}

// The same goes for each other obligation that applies.
pub spec fn fails_each_breach(report: Report, contract: Contract, sources: Int) -> Bool {
  every driver.play returned events {
    every obligation: Obligation {
      if obligation.applies(contract, sources) and always_counts(obligation, contract, events) {
        report.verdict(obligation) is :failed(_)
      }
    }
  }
}

// Nothing passes if a run couldn't be finished, whatever the scenario was played for.
pub spec fn passes_nothing_unfinished(report: Report) -> Bool {
  every driver.play returned events {
    if is_unfinished(events) {
      every obligation: Obligation { report.verdict(obligation) is not :passed(_) }
    }
  }
}

// There's no blame and no credit without evidence.
pub spec fn has_evidence(report: Report, contract: Contract, sources: Int) -> Bool {
  every obligation: Obligation {
    match report.verdict(obligation) {
      :failed(breach) => was_seen(obligation, contract, breach)
      :passed(_) => was_exercised(obligation, contract)
      :not_promised => not obligation.applies(contract, sources)
      :unexercised | :unfinished => true
    }
  }
}

// A join's errors and releases only pass if they were exercised for each of its sources.
pub spec fn has_evidence_for_each_source(report: Report, contract: Contract, sources: Int) -> Bool {
  every obligation: Obligation {
    if obligation is :forwards_errors | :releases_source
        and report.verdict(obligation) is :passed(_) {
      every source in 1..=sources { was_exercised_for(obligation, contract, source) }
    }
  }
}

// A stage can't pass unless all that applies was exercised, or by never delivering anything.
pub spec fn was_put_to_the_test(contract: Contract, sources: Int) -> Bool {
  (any driver.play returned events { deliveries(events) > 0 }) and every obligation: Obligation {
    if obligation.applies(contract, sources) { was_exercised(obligation, contract) }
  }
}

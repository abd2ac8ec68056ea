// What ties a verdict to the timelines that the driver really returned. Only claims use these, and
// each is about the scenarios that were played during the function that it's claimed of.
import ./comparisons { departs, falls_short, is_control_for, keeps_pace }
import ./contract { Contract }
import ./driver { Move }
import ./obligations { Obligation }
import ./report { Breach }
import ./rules/safety { keeps_back_late_item }
import ./scorecard { Scorecard, always_counts, new_breach }
import ./terms { is_unfinished }
import ./timeline { Event, max_sources }

pub spec fn was_played(moves: [Move], timeline: [Event]) -> Bool {
  any driver.play(moves: played) returned events { played == moves and events == timeline }
}

// The breach's moves gave its timeline, which shows the obligation being broken where it says.
pub spec fn was_seen(obligation: Obligation, contract: Contract, breach: Breach) -> Bool {
  was_played(breach.scenario.moves, breach.timeline)
    and breach.at < breach.timeline.size
    and (obligation.is_broken_at(contract, breach.timeline, breach.at)
      or (obligation == :no_overflow and falls_short(breach.timeline, contract, breach.at))
      or any driver.play(moves: control_moves) returned control {
        is_control_for(obligation, breach.scenario.moves, control_moves)
          and departs(breach.timeline, control, contract.completes_after)
      })
}

// Some timeline put the obligation to the test, by itself or beside its control.
pub spec fn was_exercised(obligation: Obligation, contract: Contract) -> Bool {
  any driver.play(moves: moves) returned events {
    obligation.is_exercised_by(contract, events)
      or any driver.play(moves: control_moves) returned control {
        (is_control_for(obligation, moves, control_moves) and keeps_pace(events, control))
          or (obligation == :stops_on_cancel
            and control_moves == moves.filter(move => move != :cancel)
            and keeps_back_late_item(events, control, contract.cancel_allowance))
      }
  }
}

pub spec fn was_exercised_for(obligation: Obligation, contract: Contract, source: Int) -> Bool {
  any driver.play returned events { obligation.is_exercised_for(source, contract, events) }
}

// No breach or unfinished run was forgotten or overlooked, and no blame or credit was given without
// evidence.
pub spec fn follows_evidence(before: Scorecard, after: Scorecard) -> Bool {
  after.contract == before.contract
    and after.sources == before.sources
    and (if before.is_cut_short() { after.is_cut_short() })
    and (every driver.play returned events {
      if is_unfinished(events) { after.is_cut_short() }
    })
    and every obligation: Obligation {
      (if before.was_broken(obligation) { after.was_broken(obligation) })
        and (every driver.play returned events {
          if always_counts(obligation, before.contract, events) { after.was_broken(obligation) }
        })
        and (if new_breach(before, after, obligation) is some(breach) {
          was_seen(obligation, before.contract, breach)
        })
        and (every source in 1..=max_sources {
          if after.was_kept_for(obligation, source) {
            before.was_kept_for(obligation, source)
              or was_exercised_for(obligation, before.contract, source)
          }
        })
        and if after.was_kept(obligation) {
          before.was_kept(obligation) or was_exercised(obligation, before.contract)
        }
    }
}

// A conformance suite for the stages of a push stream with backpressure.
//
// Describe a stage by its step function and its contract, and pass it to `check`. The suite plays
// the stage's source and its subscriber, and reports a verdict for each obligation. A stage with
// several sources is a `Join`, and goes to `check_join`.

pub module

import ./suite/contract as contracts
import ./suite/drawing
import ./suite/driver
import ./suite/evidence { was_exercised, was_seen }
import ./suite/join as joins
import ./suite/lookout
import ./suite/obligations
import ./suite/races
import ./suite/report as reports
import ./suite/rules/safety { follows_ending, is_excess, is_too_late }
import ./suite/runner
import ./suite/scorecard { always_counts }
import ./suite/stage as stages
import ./suite/terms { deliveries, is_unfinished }
import ./suite/timeline as timelines

pub type SourceCount = timelines.SourceCount

// What an author supplies.
pub type Stage<State: Owned + Copy, In: Owned, Out: Owned> = stages.Stage<State, In, Out>
pub type Input<Item: Owned> = stages.Input<Item>
pub type Output<Item: Owned> = stages.Output<Item>
pub type Join<State: Owned + Copy, In: Owned, Out: Owned> = joins.Join<State, In, Out>
pub type JoinInput<Item: Owned> = joins.JoinInput<Item>
pub type JoinOutput<Item: Owned> = joins.JoinOutput<Item>
pub type Amount = timelines.Amount
pub type Contract = contracts.Contract
pub type CompletesAfter = contracts.CompletesAfter
pub type Promises = contracts.Promises
pub type ZeroRequest = contracts.ZeroRequest

// How the suite is run.
pub type Options = runner.Options
pub type ExtraItems = runner.ExtraItems
pub type RaceDepth = races.RaceDepth
pub type Limits = driver.Limits
pub type Scenario = reports.Scenario
pub type Move = driver.Move
pub type TooLarge = runner.TooLarge
pub type BadSourceCount = joins.BadSourceCount
pub type Interrupted = lookout.Interrupted

// What comes back.
pub type Report = reports.Report
pub type Outcome = reports.Outcome
pub type Obligation = obligations.Obligation
pub type Verdict = reports.Verdict
pub type Breach = reports.Breach
pub type Event = timelines.Event
pub type Origin = timelines.Origin
pub type Ending = timelines.Ending
pub type Crash = timelines.Crash

// The largest request. A stage may treat a total that reaches it as having no limit.
pub const unbounded: Amount = timelines.unbounded

// Describes a stage that's sent the numbers 1, 2, 3 and so on, and delivers them unchanged. For
// other items, build a `Stage` with its `make_item` and `origins`.
pub fn number_stage<State: Owned + Copy>(
  contract: Contract,
  take state: State,
  take step: fn(edit State, Input<Int>) -> List<Output<Int>>,
) -> Stage<State, Int, Int> {
  stages.of_numbers(contract, state, step)
}

// Describes a stage with several sources, whose items are each sent as an `Origin` and delivered
// unchanged. For other items, such as pairs, build a `Join` with its `make_item` and `origins`.
pub fn number_join<State: Owned + Copy>(
  sources: Int,
  contract: Contract,
  take state: State,
  take step: fn(edit State, JoinInput<Origin>) -> List<JoinOutput<Origin>>,
) -> Join<State, Origin, Origin> {
  joins.of_origins(sources, contract, state, step)
}

// Plays the whole suite against a stage. The same stage and options give the same report.
pub fn check<State: Owned + Copy, In: Owned, Out: Owned>(
  stage: Stage<State, In, Out>,
  options: Options = Options {},
) -> Report fails TooLarge | Interrupted uses tasks {
  // Each timeline that the claims below speak of comes from this stage, under the caller's limits.
  claim before driver.play<State, Input<In>, Out>(played, _, limits, _) {
    identical(played, joins.of_stage(stage)) and limits == options.limits
  }

  // Each size that the suite builds moves for is refused if it's too large, before anything is
  // played.
  claim before driver.play<State, Input<In>, Out>(_, _, _, _) {
    every size in [
      stage.contract.buffer_size else 0,
      stage.contract.cancel_allowance,
      options.extra_items,
      options.demand_reach,
    ] {
      size <= options.max_steps
    }
  }

  // One bad event in any timeline fails the stage, whatever it declares and whatever else is
  // played.
  claim if succeeds {
    every driver.play returned events {
      every at in 0..events.size {
        (if is_excess(events, at) { result.verdict(:within_demand) is :failed(_) })
          and (if follows_ending(events, at) { result.verdict(:single_ending) is :failed(_) })
          and if is_too_late(events, stage.contract.cancel_allowance, at) {
            result.verdict(:stops_on_cancel) is :failed(_)
          }
      }
    }
  }

  // The same goes for each other obligation that applies.
  claim if succeeds {
    every driver.play returned events {
      every obligation: Obligation {
        if obligation.applies(stage.contract)
            and always_counts(obligation, stage.contract, events) {
          result.verdict(obligation) is :failed(_)
        }
      }
    }
  }

  // Nothing passes if a run couldn't be finished, whatever the scenario was played for.
  claim if succeeds {
    every driver.play returned events {
      if is_unfinished(events) {
        every obligation: Obligation { result.verdict(obligation) is not :passed(_) }
      }
    }
  }

  // There's no blame and no credit without evidence.
  claim if succeeds {
    every obligation: Obligation {
      match result.verdict(obligation) {
        :failed(breach) => was_seen(obligation, stage.contract, breach)
        :passed(_) => was_exercised(obligation, stage.contract)
        :not_promised => not obligation.applies(stage.contract)
        :unexercised | :unfinished => true
      }
    }
  }

  claim if succeeds and result.outcome() == :passed {
    every obligation: Obligation {
      if obligation.applies(stage.contract) { was_exercised(obligation, stage.contract) }
    }
  }

  // A stage can't pass by never delivering anything.
  claim if succeeds and result.outcome() == :passed {
    any driver.play returned events { deliveries(events) > 0 }
  }

  runner.run(joins.of_stage(stage), options)
}

// The same for a stage with several sources.
pub fn check_join<State: Owned + Copy, In: Owned, Out: Owned>(
  join: Join<State, In, Out>,
  options: Options = Options {},
) -> Report fails BadSourceCount | TooLarge | Interrupted uses tasks {
  join.check_source_count()
  runner.run(join, options)
}

// Plays one list of moves, such as a breach's, and returns its timeline.
pub fn play<State: Owned + Copy, In: Owned, Out: Owned>(
  stage: Stage<State, In, Out>,
  moves: [Move],
  limits: Limits = Limits {},
) -> List<Event> fails Interrupted uses tasks {
  driver.play(joins.of_stage(stage), moves, limits)
}

// The same for a stage with several sources.
pub fn play_join<State: Owned + Copy, In: Owned, Out: Owned>(
  join: Join<State, In, Out>,
  moves: [Move],
  limits: Limits = Limits {},
) -> List<Event> fails BadSourceCount | Interrupted uses tasks {
  join.check_source_count()
  driver.play(join, moves, limits)
}

// Draws a whole timeline, with the sources on the left and the subscriber on the right.
pub fn draw(timeline: [Event]) -> Text { drawing.draw(timeline) }

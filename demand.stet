// A conformance suite for the stages of a push stream with backpressure.
//
// Describe a stage by its step function and its contract, and pass it to `check`. The suite plays
// the stage's source and its subscriber, and reports a verdict for each obligation. A stage with
// several sources is a `Join`, and goes to `check_join`.

pub module

import ./suite/contract as contracts
import ./suite/drawing
import ./suite/driver
import ./suite/evidence {
  fails_each_bad_event, fails_each_breach, has_evidence, has_evidence_for_each_source,
  passes_nothing_unfinished, was_put_to_the_test,
}
import ./suite/join as joins
import ./suite/lookout
import ./suite/obligations
import ./suite/options as choices { is_within_max_steps }
import ./suite/report as reports
import ./suite/scenarios/races
import ./suite/scenarios/requests { are_within }
import ./suite/search
import ./suite/stage as stages
import ./suite/terms { is_any_running, is_open }
import ./suite/timeline as timelines

pub type SourceCount = timelines.SourceCount

// What an author supplies.
pub type Stage<State: Owned + Copy, In: Owned, Out: Owned> = stages.Stage<State, In, Out>
pub type Input<Item: Owned> = stages.Input<Item>
pub type Output<Item: Owned> = stages.Output<Item>
pub type Join<State: Owned + Copy, In: Owned, Out: Owned> = joins.Join<State, In, Out>
pub type JoinInput<Item: Owned> = joins.JoinInput<Item>
pub type JoinOutput<Item: Owned> = joins.JoinOutput<Item>
pub type Amount = timelines.Amount
pub type Contract = contracts.Contract
pub type CompletesAfter = contracts.CompletesAfter
pub type LargestRequest = contracts.LargestRequest
pub type Promises = contracts.Promises
pub type ZeroRequest = contracts.ZeroRequest

// How the suite is run.
pub type Options = choices.Options
pub type ExtraItems = choices.ExtraItems
pub type RaceDepth = races.RaceDepth
pub type Limits = driver.Limits
pub type Scenario = reports.Scenario
pub type Move = driver.Move
pub type TooLarge = choices.TooLarge
pub type RequestTooLarge = requests.RequestTooLarge
pub type BadSourceCount = joins.BadSourceCount
pub type Interrupted = lookout.Interrupted

// What comes back.
pub type Report = reports.Report
pub type Outcome = reports.Outcome
pub type Obligation = obligations.Obligation
pub type Verdict = reports.Verdict
pub type Breach = reports.Breach
pub type Event = timelines.Event
pub type Origin = timelines.Origin
pub type Ending = timelines.Ending
pub type Crash = timelines.Crash

// The largest request. A stage may treat a total that reaches it as having no limit.
pub const unbounded: Amount = timelines.unbounded

// Describes a stage that's sent the numbers 1, 2, 3 and so on, and delivers them unchanged. For
// other items, build a `Stage` with its `make_item` and `origins`.
pub fn number_stage<State: Owned + Copy>(
  contract: Contract,
  take state: State,
  take step: fn(edit State, Input<Int>) -> List<Output<Int>>,
) -> Stage<State, Int, Int> {
  stages.of_numbers(contract, state, step)
}

// Describes a stage with several sources, whose items are each sent as an `Origin` and delivered
// unchanged. For other items, such as pairs, build a `Join` with its `make_item` and `origins`.
pub fn number_join<State: Owned + Copy>(
  sources: Int,
  contract: Contract,
  take state: State,
  take step: fn(edit State, JoinInput<Origin>) -> List<JoinOutput<Origin>>,
) -> Join<State, Origin, Origin> {
  joins.of_origins(sources, contract, state, step)
}

// Plays the whole suite against a stage. The same stage and options give the same report.
pub fn check<State: Owned + Copy, In: Owned, Out: Owned>(
  stage: Stage<State, In, Out>,
  options: Options = Options {},
) -> Report fails TooLarge | RequestTooLarge | Interrupted uses tasks {
  // Each timeline that the claims below speak of comes from this stage, under the caller's limits.
  claim before driver.play<State, Input<In>, Out>(played, _, limits, _) {
    identical(played, joins.of_stage(stage)) and limits == options.limits
  }

  claim before driver.play<State, Input<In>, Out>(_, _, _, _) {
    is_within_max_steps(stage.contract, options)
  }

  // No request is larger than the contract declares, in any scenario, control, replay or trial.
  claim before driver.play<State, Input<In>, Out>(_, moves, _, _) {
    are_within(moves, stage.contract.largest_request)
  }

  claim before driver.play_without_origins<State, Input<In>, Out>(_, moves, _, _) {
    are_within(moves, stage.contract.largest_request)
  }

  claim if succeeds { fails_each_bad_event(result, stage.contract) }
  claim if succeeds { fails_each_breach(result, stage.contract, 1) }
  claim if succeeds { passes_nothing_unfinished(result) }
  claim if succeeds { has_evidence(result, stage.contract, 1) }
  claim if succeeds and result.outcome() == :passed { was_put_to_the_test(stage.contract, 1) }

  search.run(joins.of_stage(stage), options)
}

// The same for a stage with several sources.
pub fn check_join<State: Owned + Copy, In: Owned, Out: Owned>(
  join: Join<State, In, Out>,
  options: Options = Options {},
) -> Report fails BadSourceCount | TooLarge | RequestTooLarge | Interrupted uses tasks {
  claim before driver.play<State, In, Out>(played, _, limits, _) {
    identical(played, join) and limits == options.limits and 2 <= join.sources <= 4
  }

  claim before driver.play<State, In, Out>(_, _, _, _) {
    is_within_max_steps(join.contract, options)
  }

  // No request is larger than the contract declares, in any scenario, control, replay or trial.
  claim before driver.play<State, In, Out>(_, moves, _, _) {
    are_within(moves, join.contract.largest_request)
  }

  claim before driver.play_without_origins<State, In, Out>(_, moves, _, _) {
    are_within(moves, join.contract.largest_request)
  }

  claim if succeeds { fails_each_bad_event(result, join.contract) }
  claim if succeeds { fails_each_breach(result, join.contract, join.sources) }
  claim if succeeds { passes_nothing_unfinished(result) }
  claim if succeeds { has_evidence(result, join.contract, join.sources) }
  claim if succeeds {
    has_evidence_for_each_source(result, join.contract, join.sources)
  }

  claim if succeeds and result.outcome() == :passed {
    was_put_to_the_test(join.contract, join.sources)
  }

  // A join that promises to release its sources fails if it leaves any one of them running.
  claim if succeeds and join.contract.promises.releases_source {
    every driver.play returned events {
      every at in 0..events.size {
        if events[at] == :deadline and not is_open(events[..at]) and is_any_running(events[..at]) {
          result.verdict(:releases_source) is :failed(_)
        }
      }
    }
  }

  join.check_source_count()
  search.run(join, options)
}

// Plays one list of moves, such as a breach's, and returns its timeline.
pub fn play<State: Owned + Copy, In: Owned, Out: Owned>(
  stage: Stage<State, In, Out>,
  moves: [Move],
  limits: Limits = Limits {},
) -> List<Event> fails Interrupted uses tasks {
  driver.play(joins.of_stage(stage), moves, limits)
}

// The same for a stage with several sources.
pub fn play_join<State: Owned + Copy, In: Owned, Out: Owned>(
  join: Join<State, In, Out>,
  moves: [Move],
  limits: Limits = Limits {},
) -> List<Event> fails BadSourceCount | Interrupted uses tasks {
  join.check_source_count()
  driver.play(join, moves, limits)
}

// Draws a whole timeline, with the sources on the left and the subscriber on the right.
pub fn draw(timeline: [Event]) -> Text { drawing.draw(timeline) }

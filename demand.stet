// A conformance suite for the stages of a push stream with backpressure.
//
// Describe a stage by its step function and its contract, and pass it to `check`. The suite plays
// the stage's source and its subscriber, and reports a verdict for each obligation.

pub module

import ./suite/contract as contracts
import ./suite/drawing
import ./suite/driver
import ./suite/obligations
import ./suite/races
import ./suite/report as reports
import ./suite/runner
import ./suite/stage as stages
import ./suite/timeline as timelines

// What an author supplies.
pub type Stage<State: Owned + Copy, In: Owned, Out: Owned> = stages.Stage<State, In, Out>
pub type Input<Item: Owned> = stages.Input<Item>
pub type Output<Item: Owned> = stages.Output<Item>
pub type Amount = timelines.Amount
pub type Contract = contracts.Contract
pub type Promises = contracts.Promises
pub type ZeroRequest = contracts.ZeroRequest

// How the suite is run.
pub type Options = runner.Options
pub type ExtraItems = runner.ExtraItems
pub type RaceDepth = races.RaceDepth
pub type Limits = driver.Limits
pub type Scenario = reports.Scenario
pub type Move = driver.Move
pub type TooLarge = runner.TooLarge
pub type Interrupted = driver.Interrupted

// What comes back.
pub type Report = reports.Report
pub type Outcome = reports.Outcome
pub type Obligation = obligations.Obligation
pub type Verdict = reports.Verdict
pub type Breach = reports.Breach
pub type Event = timelines.Event
pub type Ending = timelines.Ending
pub type Crash = timelines.Crash

// The largest request. A stage may treat a total that reaches it as having no limit.
pub const unbounded: Amount = timelines.unbounded

// Describes a stage that's sent the numbers 1, 2, 3 and so on, and delivers them unchanged. For
// other items, build a `Stage` with its `make_item` and `origins`.
pub fn number_stage<State: Owned + Copy>(
  contract: Contract,
  take state: State,
  take step: fn(edit State, Input<Int>) -> List<Output<Int>>,
) -> Stage<State, Int, Int> {
  stages.of_numbers(contract, state, step)
}

// Plays the whole suite against a stage. The same stage and options give the same report.
pub fn check<State: Owned + Copy, In: Owned, Out: Owned>(
  stage: Stage<State, In, Out>,
  options: Options = Options {},
) -> Report fails TooLarge | Interrupted uses tasks {
  runner.run(stage, options)
}

// Plays one list of moves, such as a breach's, and returns its timeline.
pub fn play<State: Owned + Copy, In: Owned, Out: Owned>(
  stage: Stage<State, In, Out>,
  moves: [Move],
  limits: Limits = Limits {},
) -> List<Event> fails Interrupted uses tasks {
  driver.play(stage, moves, limits)
}

// Draws a whole timeline, with the source on the left and the subscriber on the right.
pub fn draw(timeline: [Event]) -> Text { drawing.draw(timeline) }

// Plays scenarios against a stage, and scores the timelines.
import ./comparisons/comparison { Comparison }
import ./comparisons/pacing { Pace, differ_in_timing, has_fixed_ticks }
import ./comparisons/replays { Replay, judge_replays }
import ./driver { Limits, Move }
import ./evidence {
  follows_evidence, is_backed, owes_nothing_to_waits, was_pair_played, was_played,
}
import ./join { Join }
import ./obligations { Obligation }
import ./report { Scenario }
import ./rules/crashes { is_over_a_limit }
import ./rules/differences { runs_steadily }
import ./rules/safety
import ./scenarios/plan { Plan, Script }
import ./scenarios/requests { are_within }
import ./scorecard { Scorecard }
import ./timeline { Event }

part runner/comparing, runner/shortening

// What a scenario is played for. Where a run isn't held to the limits, going over one isn't a
// breach, though any other breach is as real as usual.
pub table Role | earns_credit: Bool | is_held_to_limits: Bool {
  ordinary     | true               | true
  // With small requests, only this may have the demand to take a stage to its ending.
  sum_control  | true               | false
  // The report says so if one of these ends at the limit on outputs, short of the reach.
  long_run     | false              | false
  // A sum, a replay or an attempt to shorten a breach.
  probe        | false              | false
}

pub type Runner<State: Owned + Copy, In: Owned, Out: Owned> {
  stage: Join<State, In, Out>,
  limits: Limits,
  pub card: Scorecard,
}

pub fn Runner.new(stage: Join<State, In, Out>, limits: Limits) -> Runner<State, In, Out> {
  Runner { stage, limits, card: Scorecard.new(stage.contract, stage.sources) }
}

// The first crash ends the search, since each further one could take the whole time limit.
pub fn Runner.is_over(self) -> Bool {
  @card.was_broken(:no_crash) or (@card.has_setback(:origins_panic) and @card.has_failed())
}

// Once `origins` has panicked, it could again in thousands of scenarios. But it mustn't hide a
// breach, so each one is then tried without it, and only played if that shows something new.
fn Runner.is_worth_playing(self, moves: [Move]) -> Bool {
  if @is_over() { return false }
  if not @card.has_setback(:origins_panic) { return true }
  trial =
    [Event.origins_panicked] + driver.play_without_origins(@stage, moves, @limits, @card.unmade)
  (trial.last() is some(:make_item_panicked(item)) and not @card.unmade.has(item))
    or Obligation.all.any(obligation => {
      @card.applies(obligation) and obligation.judge(@card.contract, trial) is :broken(_, _)
    })
}

pub fn Runner.play_all(edit self, plan: Plan, take scripts: List<Script>, role: Role) {
  proved require plan.contract == @card.contract

  claim if succeeds { follows_evidence(old @card, @card) }

  for script in take scripts {
    invariant follows_evidence(old @card, @card)

    _ = @play(plan.scenario(script), role)
  }
}

// Plays and scores a scenario, or returns none if it isn't worth playing.
pub fn Runner.play(edit self, scenario: Scenario, role: Role) -> List<Event>? {
  proved require are_within(scenario.moves, @card.contract.largest_request)

  claim if succeeds { follows_evidence(old @card, @card) }
  claim if succeeds and result is some(events) { was_played(scenario.moves, events) }

  events = try @play_once(scenario, role)
  if role == :ordinary
      and @replay_without_cancel(scenario, events) is some(control)
      and safety.keeps_back_item(events, control, @card.contract.cancel_allowance) {
    @card.note(:stops_on_cancel, :kept, scenario, events)
  }

  events
}

fn Runner.play_once(edit self, scenario: Scenario, role: Role) -> List<Event>? {
  proved require are_within(scenario.moves, @card.contract.largest_request)

  claim if succeeds { follows_evidence(old @card, @card) }
  claim if succeeds and result is some(events) { was_played(scenario.moves, events) }

  // Once the stage has run out of time or memory it can't pass, and another such run could be slow.
  if not role.is_held_to_limits and @card.has_setback(:overrun) { return none }
  if not @is_worth_playing(scenario.moves) { return none }
  events = driver.play(@stage, scenario.moves, @limits, @card.unmade)
  is_excused = not role.is_held_to_limits and is_over_a_limit(events)
  if role.earns_credit and not is_excused {
    @card.judge(scenario, events)
  } else {
    @card.judge_breaches(scenario, events)
  }

  if role == :long_run { @card.note_long_run(events) }
  events
}

// A timeline doesn't show what a cancel kept back. So where it leaves the cancel unexercised, this
// plays the same moves without one, as a control. That isn't needed once there's a verdict.
fn Runner.replay_without_cancel(edit self, scenario: Scenario, events: [Event]) -> List<Event>? {
  proved require are_within(scenario.moves, @card.contract.largest_request)

  claim if succeeds { follows_evidence(old @card, @card) }
  claim if succeeds and result is some(control) {
    was_played(scenario.moves.filter(move => move != :cancel), control)
  }

  if @card.was_kept(:stops_on_cancel) or @card.was_broken(:stops_on_cancel) { return none }
  if not safety.is_canceled_while_open(events) { return none }
  if safety.stops_on_cancel(events, @card.contract.cancel_allowance) != :unexercised { return none }
  @play_once(Scenario { ..scenario, moves: scenario.moves.filter(move => move != :cancel) }, :probe)
}

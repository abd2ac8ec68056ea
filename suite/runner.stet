// Plays every scenario against a stage, and scores the timelines.
import ./caps { LongDraw }
import ./comparisons/comparison { Comparison }
import ./comparisons/enormous
import ./comparisons/pacing { Pace, differ_in_timing, has_fixed_ticks }
import ./comparisons/replays as paced_replays { Replay, judge_replays }
import ./comparisons/sums
import ./comparisons/supplies
import ./comparisons/zeros
import ./driver { Limits, Move }
import ./evidence {
  fails_each_breach, follows_evidence, has_evidence, has_evidence_for_each_source,
  passes_nothing_unfinished, was_exercised, was_exercised_for, was_pair_played, was_played,
  was_seen,
}
import ./join { Join }
import ./obligations { Obligation }
import ./options { Options }
import ./report { Report, Scenario }
import ./rules/crashes { is_over_a_limit }
import ./rules/differences { runs_steadily }
import ./rules/finding { Finding }
import ./rules/safety
import ./scenarios/late
import ./scenarios/long_runs
import ./scenarios/orders
import ./scenarios/plan { Plan, Script }
import ./scenarios/races { Races }
import ./scenarios/requests { are_within }
import ./scenarios/subscribers
import ./scenarios/traffic { Traffic }
import ./scorecard { Scorecard }
import ./timeline { Event, max_sources }

// Shortening replays a scenario for each of its moves, so longer ones only lose their tails.
const max_moves_to_shorten = 300

pub fn run<State: Owned + Copy, In: Owned, Out: Owned>(
  stage: Join<State, In, Out>,
  options: Options,
) -> Report {
  claim if succeeds { has_evidence(result, stage.contract, stage.sources) }
  claim if succeeds and stage.sources > 1 {
    has_evidence_for_each_source(result, stage.contract, stage.sources)
  }

  claim if succeeds { fails_each_breach(result, stage.contract, stage.sources) }
  claim if succeeds { passes_nothing_unfinished(result) }

  plan = Plan(stage.contract, stage.sources, options)
  requests.refuse_larger(options.scenarios, plan.largest())
  var runner = Runner {
    stage,
    limits: options.limits,
    card: Scorecard.new(stage.contract, stage.sources),
  }

  spec blank = runner.card
  for scenario in options.scenarios {
    invariant follows_evidence(blank, runner.card)

    _ = runner.play(scenario, :ordinary)
  }

  // These come before the races, so that a crash on an enormous request is blamed on overflow.
  for traffic in Traffic.all(stage.sources) {
    invariant follows_evidence(blank, runner.card)

    if runner.is_over() { break }
    runner.play_at_length(plan.under(traffic))
  }

  for traffic in Traffic.with_one_silent(stage.sources) {
    invariant follows_evidence(blank, runner.card)

    if runner.is_over() { break }
    runner.press_buffer(plan.under(traffic))
  }

  runner.play_all(plan, orders.all(stage.sources), :ordinary)
  races = Races(stage.sources, plan.largest())
  for depth in 0..options.race_depth + 1 {
    invariant follows_evidence(blank, runner.card)

    if runner.is_over() { break }
    for index in 0..races.count(depth) {
      invariant follows_evidence(blank, runner.card)

      if runner.is_over() { break }
      _ = runner.play(plan.scenario(races.race(depth, index)), :ordinary)
    }
  }

  for index in 0..options.random_races {
    invariant follows_evidence(blank, runner.card)

    if runner.is_over() { break }
    _ = runner.play(plan.scenario(races.random_race(options.seed, index)), :ordinary)
  }

  runner.shorten_breaches()

  // The card began blank, so all that's on it has evidence.
  prove every obligation: Obligation {
    if runner.card.breach(obligation) is some(breach) {
      was_seen(obligation, stage.contract, breach)
    }
  }

  // The same goes for its credit.
  prove every obligation: Obligation {
    if runner.card.was_kept(obligation) { was_exercised(obligation, stage.contract) }
  }

  // And for each source's.
  prove every obligation: Obligation {
    every source in 1..=max_sources {
      if runner.card.was_kept_for(obligation, source) {
        was_exercised_for(obligation, stage.contract, source)
      }
    }
  }

  report = runner.card.report()
  prove every obligation: Obligation {
    if report.verdict(obligation) is :passed(_) { runner.card.covers_sources(obligation) }
  }

  prove runner.card.sources == stage.sources
  prove every source in 1..=stage.sources {
    if stage.sources > 1 and report.verdict(:forwards_errors) is :passed(_) {
      was_exercised_for(:forwards_errors, stage.contract, source)
    }
  } by {
    prove if stage.sources > 1 and report.verdict(:forwards_errors) is :passed(_) {
      runner.card.was_kept_for(:forwards_errors, source)
    }

    cases runner.card.was_kept_for(:forwards_errors, source)
  }

  prove every source in 1..=stage.sources {
    if stage.sources > 1 and report.verdict(:releases_source) is :passed(_) {
      was_exercised_for(:releases_source, stage.contract, source)
    }
  }

  report
}

// What a scenario is played for. Where a run isn't held to the limits, going over one isn't a
// breach, though any other breach is as real as usual.
pub table Role | earns_credit: Bool | is_held_to_limits: Bool {
  ordinary     | true               | true
  // With small requests, only this may have the demand to take a stage to its ending.
  sum_control  | true               | false
  // The report says so if one of these ends at the limit on outputs, short of the reach.
  long_run     | false              | false
  // A sum, a replay or an attempt to shorten a breach.
  probe        | false              | false
}

type Runner<State: Owned + Copy, In: Owned, Out: Owned> {
  stage: Join<State, In, Out>,
  limits: Limits,
  card: Scorecard,
}

// The first crash ends the search, since each further one could take the whole time limit.
fn Runner.is_over(self) -> Bool {
  @card.was_broken(:no_crash) or (@card.has_setback(:origins_panic) and @card.has_failed())
}

// Once `origins` has panicked, it could again in thousands of scenarios. But it mustn't hide a
// breach, so each one is then tried without it, and only played if that shows something new.
fn Runner.is_worth_playing(self, moves: [Move]) -> Bool {
  if @is_over() { return false }
  if not @card.has_setback(:origins_panic) { return true }
  trial =
    [Event.origins_panicked] + driver.play_without_origins(@stage, moves, @limits, @card.unmade)
  (trial.last() is some(:make_item_panicked(item)) and not @card.unmade.has(item))
    or Obligation.all.any(obligation => {
      @card.applies(obligation) and obligation.judge(@card.contract, trial) is :broken(_, _)
    })
}

// Plays the long scenarios and the comparisons, with one kind of traffic.
fn Runner.play_at_length(edit self, plan: Plan) {
  proved require plan.contract == @card.contract

  claim if succeeds { follows_evidence(old @card, @card) }

  @play_all(plan, subscribers.all(plan), :ordinary)
  for supply in supplies.all(plan) {
    for pair in zeros.at_the_start(plan, supply) + enormous.all(plan, supply) {
      @compare(pair, plan.reach)
    }
  }

  @play_all(plan, late.errors_and_rejected_zeros(plan), :ordinary)
  for pair in zeros.in_mid_stream(plan) + sums.all(plan) { @compare(pair, plan.reach) }
  for pair in caps.long_draws(plan) { @check_cap(plan, pair) }
  @play_all(plan, long_runs.pressing_limits(plan) + long_runs.single_requests(plan), :long_run)
}

// Plays just the scenarios that fill a buffer.
fn Runner.press_buffer(edit self, plan: Plan) {
  proved require plan.contract == @card.contract

  claim if succeeds { follows_evidence(old @card, @card) }

  @play_all(plan, subscribers.all(plan) + subscribers.with_a_delayed_source(plan), :ordinary)
  @play_all(plan, long_runs.pressing_limits(plan), :long_run)
}

fn Runner.play_all(edit self, plan: Plan, take scripts: List<Script>, role: Role) {
  proved require plan.contract == @card.contract

  claim if succeeds { follows_evidence(old @card, @card) }

  for script in take scripts {
    invariant follows_evidence(old @card, @card)

    _ = @play(plan.scenario(script), role)
  }
}

// Plays and scores a scenario, or returns none if it isn't worth playing.
fn Runner.play(edit self, scenario: Scenario, role: Role) -> List<Event>? {
  proved require are_within(scenario.moves, @card.contract.largest_request)

  claim if succeeds { follows_evidence(old @card, @card) }
  claim if succeeds and result is some(events) { was_played(scenario.moves, events) }

  events = try @play_once(scenario, role)
  if role == :ordinary
      and @replay_without_cancel(scenario, events) is some(control)
      and safety.keeps_back_item(events, control, @card.contract.cancel_allowance) {
    @card.note(:stops_on_cancel, :kept, scenario, events)
  }

  events
}

fn Runner.play_once(edit self, scenario: Scenario, role: Role) -> List<Event>? {
  proved require are_within(scenario.moves, @card.contract.largest_request)

  claim if succeeds { follows_evidence(old @card, @card) }
  claim if succeeds and result is some(events) { was_played(scenario.moves, events) }

  // Once the stage has run out of time or memory it can't pass, and another such run could be slow.
  if not role.is_held_to_limits and @card.has_setback(:overrun) { return none }
  if not @is_worth_playing(scenario.moves) { return none }
  events = driver.play(@stage, scenario.moves, @limits, @card.unmade)
  is_excused = not role.is_held_to_limits and is_over_a_limit(events)
  if role.earns_credit and not is_excused {
    @card.judge(scenario, events)
  } else {
    @card.judge_breaches(scenario, events)
  }

  if role == :long_run { @card.note_long_run(events) }
  events
}

// A timeline doesn't show what a cancel kept back. So where it leaves the cancel unexercised, this
// plays the same moves without one, as a control. That isn't needed once there's a verdict.
fn Runner.replay_without_cancel(edit self, scenario: Scenario, events: [Event]) -> List<Event>? {
  proved require are_within(scenario.moves, @card.contract.largest_request)

  claim if succeeds { follows_evidence(old @card, @card) }
  claim if succeeds and result is some(control) {
    was_played(scenario.moves.filter(move => move != :cancel), control)
  }

  if @card.was_kept(:stops_on_cancel) or @card.was_broken(:stops_on_cancel) { return none }
  if not safety.is_canceled_while_open(events) { return none }
  if safety.stops_on_cancel(events, @card.contract.cancel_allowance) != :unexercised { return none }
  @play_once(Scenario { ..scenario, moves: scenario.moves.filter(move => move != :cancel) }, :probe)
}

// Overflow is blamed if the stage falls short on one large request, and keeps up with small ones.
fn Runner.check_cap(edit self, plan: Plan, pair: LongDraw) {
  proved require plan.contract == @card.contract

  claim if succeeds { follows_evidence(old @card, @card) }

  scenario = plan.scenario(pair.script)
  events = @play(scenario, :long_run) else return
  :broken(at, reason) = caps.shortfall(events, @card.contract) else return
  control = @play(plan.scenario(pair.control), :long_run) else return
  if control.any(event => event is :crashed(_) | :make_item_panicked(_) | :origins_panicked) {
    return
  }

  if caps.shortfall(control, @card.contract) is :broken(_, _) { return }
  finding = Finding.broken(at, caps.cap_reason(reason, events[..at]))
  @card.note(:no_overflow, finding, scenario, events)
}

// Plays a comparison, and tops it up until the stage's unmet demand gets to its total.
fn Runner.compare(edit self, take first: Comparison, reach: Size) {
  proved require first.largest == @card.contract.largest_request

  claim if succeeds { follows_evidence(old @card, @card) }

  var pair = first
  loop {
    invariant pair.largest == @card.contract.largest_request
    invariant follows_evidence(old @card, @card)

    events = @compare_once(pair) else return
    pair = pair.topped_up(events, reach) else return
  }
}

// Returns the scenario's timeline, if both runs were played.
fn Runner.compare_once(edit self, pair: Comparison) -> List<Event>? {
  proved require pair.largest == @card.contract.largest_request

  claim if succeeds { follows_evidence(old @card, @card) }

  // A sum may take more requests than the limits were set for.
  (events, control) = try if pair.is_sum() {
    @play_pair_within_limits(pair)
  } else {
    @play_ordinary_pair(pair)
  }

  finding = pair.judge(events, control, @card.contract.completes_after)

  // A stage may choose when to deliver, and the suite's waits and races can turn that into a
  // different count. So once it's been seen to, it's only judged with fixed ticks.
  if finding is :broken(_, _) and runs_steadily(events) {
    replays = @replay_with_fixed_ticks(pair)
    if differ_in_timing(events, control) or replays.any(Replay.differs_in_timing) {
      [brisk, slow] = replays else return events
      (pace, paced_finding) = judge_replays(brisk, slow, @card.contract)
      shown = if pace == :brisk { brisk } else { slow }
      @card.note(shown.pair.obligation, paced_finding, shown.pair.scenario, shown.events)
      return events
    }
  }

  @card.note(pair.obligation, finding, pair.scenario, events)
  events
}

// Returns a brisk replay and then a slow one, or as many as could be played. None is needed once
// the obligation has failed.
fn Runner.replay_with_fixed_ticks(edit self, original: Comparison) -> List<Replay> {
  proved require original.largest == @card.contract.largest_request

  claim if succeeds { follows_evidence(old @card, @card) }
  claim if succeeds {
    every replay in result {
      replay.pair.largest == original.largest
        and has_fixed_ticks(replay.pair.scenario.moves)
        and was_pair_played(replay.pair, replay.events, replay.control)
    }
  }

  var replays = List<Replay>()
  if @card.was_broken(original.obligation) { return replays }
  for pace in Pace.all {
    invariant follows_evidence(old @card, @card)

    pair = original.paced(pace, @card.contract.max_delay)
    (events, control) = @play_pair_within_limits(pair) else break
    replays.push(Replay { pair, events, control })
  }

  replays
}

// Returns the scenario's timeline and then its control's.
fn Runner.play_ordinary_pair(edit self, pair: Comparison) -> (List<Event>, List<Event>)? {
  proved require pair.largest == @card.contract.largest_request

  claim if succeeds { follows_evidence(old @card, @card) }
  claim if succeeds and result is some((events, control)) { was_pair_played(pair, events, control) }

  control = @play(pair.control, :ordinary)
  events = @play(pair.scenario, :ordinary)
  (try events, try control)
}

// The same, but going over a limit isn't a breach. It's none if the scenario does, or a sum's
// control.
fn Runner.play_pair_within_limits(edit self, pair: Comparison) -> (List<Event>, List<Event>)? {
  proved require pair.largest == @card.contract.largest_request

  claim if succeeds { follows_evidence(old @card, @card) }
  claim if succeeds and result is some((events, control)) { was_pair_played(pair, events, control) }

  control = try @play(pair.control, if pair.is_sum() { :sum_control } else { :probe })
  if pair.is_sum() and is_over_a_limit(control) { return none }
  events = try @play(pair.scenario, :probe)
  if is_over_a_limit(events) { none } else { (events, control) }
}

// An attempt at one breach may turn up another, so this goes round until none gets shorter.
fn Runner.shorten_breaches(edit self) {
  claim if succeeds { follows_evidence(old @card, @card) }

  loop {
    invariant follows_evidence(old @card, @card)

    lengths = @card.breach_lengths()
    for obligation in Obligation.all {
      @halve_breach(obligation)
      @shorten_breach(obligation)
    }

    if @card.breach_lengths() == lengths { return }
  }
}

// Tries a long breach without its second half, since it may have come early in its run.
fn Runner.halve_breach(edit self, obligation: Obligation) {
  claim if succeeds { follows_evidence(old @card, @card) }

  :failed(breach) = @card.verdict(obligation) else return
  moves = breach.scenario.moves
  if moves.size <= max_moves_to_shorten { return }
  _ = @play(Scenario { name: breach.scenario.name, moves: moves[..moves.size / 2] }, :probe)
}

// Tries a breach without each of its moves in turn. It's the scorecard that keeps the shortest one.
fn Runner.shorten_breach(edit self, obligation: Obligation) {
  claim if succeeds { follows_evidence(old @card, @card) }

  var at = 0
  while @card.verdict(obligation) is :failed(breach)
      and at < breach.scenario.moves.size <= max_moves_to_shorten {
    var attempt = copy breach.scenario
    _ = attempt.moves.remove(at)
    _ = @play(attempt, :probe)
    if @card.verdict(obligation) == :failed(breach) { at += 1 }
  }
}

// Plays every scenario against a stage, and scores the timelines.
import ./caps { LongDraw }
import ./comparisons/comparison { Comparison }
import ./comparisons/enormous
import ./comparisons/pacing { differ_in_timing, was_rushed }
import ./comparisons/sums
import ./comparisons/supplies
import ./comparisons/zeros
import ./driver { Limits, Move }
import ./evidence {
  fails_each_breach, follows_evidence, has_evidence, has_evidence_for_each_source,
  owes_nothing_to_waits, passes_nothing_unfinished, was_exercised, was_exercised_for, was_played,
  was_seen,
}
import ./join { Join }
import ./obligations { Obligation }
import ./options { Options }
import ./report { Report, Scenario }
import ./rules/crashes { is_over_a_limit }
import ./rules/differences { runs_steadily }
import ./rules/finding { Finding }
import ./rules/safety
import ./scenarios/late
import ./scenarios/long_runs
import ./scenarios/orders
import ./scenarios/plan { Plan }
import ./scenarios/races { Races }
import ./scenarios/requests { are_within }
import ./scenarios/subscribers
import ./scenarios/traffic { Traffic }
import ./scorecard { Scorecard }
import ./timeline { Event, max_sources }

// Shortening replays a scenario for each of its moves, so longer ones only lose their tails.
const max_moves_to_shorten = 300

pub fn run<State: Owned + Copy, In: Owned, Out: Owned>(
  stage: Join<State, In, Out>,
  options: Options,
) -> Report {
  claim if succeeds { has_evidence(result, stage.contract, stage.sources) }
  claim if succeeds and stage.sources > 1 {
    has_evidence_for_each_source(result, stage.contract, stage.sources)
  }

  claim if succeeds { fails_each_breach(result, stage.contract, stage.sources) }
  claim if succeeds { passes_nothing_unfinished(result) }

  plan = Plan(stage.contract, stage.sources, options)
  requests.refuse_larger(options.scenarios, plan.largest())
  var runner = Runner {
    stage,
    limits: options.limits,
    card: Scorecard.new(stage.contract, stage.sources),
  }

  spec blank = runner.card
  for scenario in options.scenarios {
    invariant follows_evidence(blank, runner.card)

    _ = runner.play(scenario)
  }

  // These come before the races, so that a crash on an enormous request is blamed on overflow.
  for traffic in Traffic.all(stage.sources) {
    invariant follows_evidence(blank, runner.card)

    if runner.is_over() { break }
    runner.play_at_length(plan.under(traffic))
  }

  for traffic in Traffic.with_one_silent(stage.sources) {
    invariant follows_evidence(blank, runner.card)

    if runner.is_over() { break }
    runner.press_buffer(plan.under(traffic))
  }

  for script in orders.all(stage.sources) {
    invariant follows_evidence(blank, runner.card)

    _ = runner.play(plan.scenario(script))
  }

  races = Races(stage.sources, plan.largest())
  for depth in 0..options.race_depth + 1 {
    invariant follows_evidence(blank, runner.card)

    if runner.is_over() { break }
    for index in 0..races.count(depth) {
      invariant follows_evidence(blank, runner.card)

      if runner.is_over() { break }
      _ = runner.play(plan.scenario(races.race(depth, index)))
    }
  }

  for index in 0..options.random_races {
    invariant follows_evidence(blank, runner.card)

    if runner.is_over() { break }
    _ = runner.play(plan.scenario(races.random_race(options.seed, index)))
  }

  runner.shorten_breaches()

  // The card began blank, so all that's on it has evidence.
  prove every obligation: Obligation {
    if runner.card.breach(obligation) is some(breach) {
      was_seen(obligation, stage.contract, breach)
    }
  }

  // The same goes for its credit.
  prove every obligation: Obligation {
    if runner.card.was_kept(obligation) { was_exercised(obligation, stage.contract) }
  }

  // And for each source's.
  prove every obligation: Obligation {
    every source in 1..=max_sources {
      if runner.card.was_kept_for(obligation, source) {
        was_exercised_for(obligation, stage.contract, source)
      }
    }
  }

  report = runner.card.report()
  prove every obligation: Obligation {
    if report.verdict(obligation) is :passed(_) { runner.card.covers_sources(obligation) }
  }

  prove runner.card.sources == stage.sources
  prove every source in 1..=stage.sources {
    if stage.sources > 1 and report.verdict(:forwards_errors) is :passed(_) {
      was_exercised_for(:forwards_errors, stage.contract, source)
    }
  } by {
    prove if stage.sources > 1 and report.verdict(:forwards_errors) is :passed(_) {
      runner.card.was_kept_for(:forwards_errors, source)
    }

    cases runner.card.was_kept_for(:forwards_errors, source)
  }

  prove every source in 1..=stage.sources {
    if stage.sources > 1 and report.verdict(:releases_source) is :passed(_) {
      was_exercised_for(:releases_source, stage.contract, source)
    }
  }

  report
}

type Runner<State: Owned + Copy, In: Owned, Out: Owned> {
  stage: Join<State, In, Out>,
  limits: Limits,
  card: Scorecard,
}

// The first crash ends the search, since each further one could take the whole time limit.
fn Runner.is_over(self) -> Bool {
  @card.was_broken(:no_crash) or (@card.has_setback(:origins_panic) and @card.has_failed())
}

// Once `origins` has panicked, it could again in thousands of scenarios. But it mustn't hide a
// breach, so each one is then tried without it, and only played if that shows something new.
fn Runner.is_worth_playing(self, moves: [Move]) -> Bool {
  if @is_over() { return false }
  if not @card.has_setback(:origins_panic) { return true }
  trial =
    [Event.origins_panicked] + driver.play_without_origins(@stage, moves, @limits, @card.unmade)
  (trial.last() is some(:make_item_panicked(item)) and not @card.unmade.has(item))
    or Obligation.all.any(obligation => {
      @card.applies(obligation) and obligation.judge(@card.contract, trial) is :broken(_, _)
    })
}

// Plays the long scenarios and the comparisons, with one kind of traffic.
fn Runner.play_at_length(edit self, plan: Plan) {
  proved require plan.contract == @card.contract

  claim if succeeds { follows_evidence(old @card, @card) }

  for script in subscribers.all(plan) { _ = @play(plan.scenario(script)) }
  for supply in supplies.all(plan) {
    for pair in zeros.at_the_start(plan, supply) + enormous.all(plan, supply) {
      @compare(pair, plan.reach)
    }
  }

  for script in late.errors_and_rejected_zeros(plan) { _ = @play(plan.scenario(script)) }
  for pair in zeros.in_mid_stream(plan) + sums.all(plan) { @compare(pair, plan.reach) }
  for pair in caps.long_draws(plan) { @check_cap(plan, pair) }
  for script in long_runs.pressing_limits(plan) + long_runs.single_requests(plan) {
    invariant follows_evidence(old @card, @card)

    _ = @probe_long_run(plan.scenario(script))
  }
}

// Plays just the scenarios that fill a buffer.
fn Runner.press_buffer(edit self, plan: Plan) {
  proved require plan.contract == @card.contract

  claim if succeeds { follows_evidence(old @card, @card) }

  for script in subscribers.all(plan) + subscribers.with_a_delayed_source(plan) {
    _ = @play(plan.scenario(script))
  }

  for script in long_runs.pressing_limits(plan) {
    invariant follows_evidence(old @card, @card)

    _ = @probe_long_run(plan.scenario(script))
  }
}

// Plays and scores a scenario, or returns none if it isn't worth playing.
fn Runner.play(edit self, scenario: Scenario) -> List<Event>? {
  proved require are_within(scenario.moves, @card.contract.largest_request)

  claim if succeeds { follows_evidence(old @card, @card) }
  claim if succeeds and result is some(events) { was_played(scenario.moves, events) }

  if not @is_worth_playing(scenario.moves) { return none }
  events = driver.play(@stage, scenario.moves, @limits, @card.unmade)
  @card.judge(scenario, events)
  if @replay_without_cancel(scenario, events) is some(control)
      and safety.keeps_back_item(events, control, @card.contract.cancel_allowance) {
    @card.note(:stops_on_cancel, :kept, scenario, events)
  }

  events
}

// A timeline doesn't show what a cancel kept back. So where it leaves the cancel unexercised, this
// plays the same moves without one, as a control. That isn't needed once there's a verdict.
fn Runner.replay_without_cancel(edit self, scenario: Scenario, events: [Event]) -> List<Event>? {
  proved require are_within(scenario.moves, @card.contract.largest_request)

  claim if succeeds { follows_evidence(old @card, @card) }
  claim if succeeds and result is some(control) {
    was_played(scenario.moves.filter(move => move != :cancel), control)
  }

  if @card.was_kept(:stops_on_cancel) or @card.was_broken(:stops_on_cancel) { return none }
  if not safety.is_canceled_while_open(events) { return none }
  if safety.stops_on_cancel(events, @card.contract.cancel_allowance) != :unexercised { return none }
  @probe(Scenario { ..scenario, moves: scenario.moves.filter(move => move != :cancel) })
}

// Plays a scenario that the limits may not have been set for, so going over one isn't a breach. Any
// other breach is as real as usual, but nothing is exercised. Once the stage has run out of time or
// memory it can't pass, and no more of these are played.
fn Runner.probe(edit self, scenario: Scenario) -> List<Event>? {
  proved require are_within(scenario.moves, @card.contract.largest_request)

  claim if succeeds { follows_evidence(old @card, @card) }
  claim if succeeds and result is some(events) { was_played(scenario.moves, events) }

  if @card.has_setback(:overrun) or not @is_worth_playing(scenario.moves) { return none }
  events = driver.play(@stage, scenario.moves, @limits, @card.unmade)
  @card.judge_breaches(scenario, events)
  events
}

// A probe that's meant to go on for the whole reach.
fn Runner.probe_long_run(edit self, scenario: Scenario) -> List<Event>? {
  proved require are_within(scenario.moves, @card.contract.largest_request)

  claim if succeeds { follows_evidence(old @card, @card) }
  claim if succeeds and result is some(events) { was_played(scenario.moves, events) }

  events = try @probe(scenario)
  @card.note_long_run(events)
  events
}

// Overflow is blamed if the stage falls short on one large request, and keeps up with small ones.
fn Runner.check_cap(edit self, plan: Plan, pair: LongDraw) {
  proved require plan.contract == @card.contract

  claim if succeeds { follows_evidence(old @card, @card) }

  scenario = plan.scenario(pair.script)
  events = @probe_long_run(scenario) else return
  :broken(at, reason) = caps.shortfall(events, @card.contract) else return
  control = @probe_long_run(plan.scenario(pair.control)) else return
  if control.any(event => event is :crashed(_) | :make_item_panicked(_) | :origins_panicked) {
    return
  }

  if caps.shortfall(control, @card.contract) is :broken(_, _) { return }
  finding = Finding.broken(at, caps.cap_reason(reason, events[..at]))
  @card.note(:no_overflow, finding, scenario, events)
}

// Plays a comparison, and tops it up until the stage's unmet demand gets to its total.
fn Runner.compare(edit self, take first: Comparison, reach: Size) {
  proved require first.largest == @card.contract.largest_request

  claim if succeeds { follows_evidence(old @card, @card) }

  var pair = first
  loop {
    invariant pair.largest == @card.contract.largest_request
    invariant follows_evidence(old @card, @card)

    events = @compare_once(pair) else return
    pair = pair.topped_up(events, reach) else return
  }
}

// Returns the scenario's timeline, if it was judged.
fn Runner.compare_once(edit self, pair: Comparison) -> List<Event>? {
  proved require pair.largest == @card.contract.largest_request

  claim if succeeds { follows_evidence(old @card, @card) }

  (events, control) = try @play_both(pair)
  finding = pair.judge(events, control, @card.contract.completes_after)
  if finding is :broken(_, _) and runs_steadily(events) {
    is_timing_seen = differ_in_timing(events, control)
    if @compare_paced(pair, is_timing_seen) { return events }
  }

  prove follows_evidence(old @card, @card)
  prove if finding is :broken(_, _) { owes_nothing_to_waits(pair.scenario.moves, events, control) }
  @card.note(pair.obligation, finding, pair.scenario, events)
  events
}

// Returns the scenario's timeline and then its control's. A sum may take more requests than the
// limits were set for, so it's a probe.
fn Runner.play_both(edit self, pair: Comparison) -> (List<Event>, List<Event>)? {
  proved require pair.largest == @card.contract.largest_request

  claim if succeeds { follows_evidence(old @card, @card) }
  claim if succeeds and result is some((events, control)) {
    was_played(pair.scenario.moves, events) and was_played(pair.control.moves, control)
  }

  if pair.is_sum() { return @probe_both(pair) }
  (some(control), some(events)) = (@play(pair.control), @play(pair.scenario)) else return none
  (events, control)
}

// A stage may choose when to deliver, and the suite's waits and races can turn that into a
// different count. So once it's been seen to, it's only judged with fixed ticks, and only blamed if
// it had plenty. Returns whether it's been seen to. That isn't looked for once there's a breach.
fn Runner.compare_paced(edit self, original: Comparison, was_timing_seen: Bool) -> Bool {
  proved require original.largest == @card.contract.largest_request

  claim if succeeds {
    follows_evidence(old @card, @card) and (result or not was_timing_seen)
  }

  if @card.was_broken(original.obligation) { return was_timing_seen }
  max_delay = @card.contract.max_delay
  brisk = original.paced(:brisk, max_delay)
  (events, control) = @probe_both(brisk) else return was_timing_seen
  is_timing_seen = was_timing_seen or differ_in_timing(events, control)
  slow = original.paced(:slow, max_delay)
  (slow_events, slow_control) = @probe_both(slow) else return is_timing_seen
  if not is_timing_seen and not differ_in_timing(slow_events, slow_control) { return false }

  finding = brisk.judge(events, control, @card.contract.completes_after)
  slow_finding = slow.judge(slow_events, slow_control, @card.contract.completes_after)
  is_at_fault = slow_finding is :broken(_, _)
    and not was_rushed(slow_events, max_delay)
    and not was_rushed(slow_control, max_delay)

  prove follows_evidence(old @card, @card)
  prove owes_nothing_to_waits(brisk.scenario.moves, events, control)
  prove owes_nothing_to_waits(slow.scenario.moves, slow_events, slow_control)

  // The brisk run has far fewer moves, so it's the one to show.
  is_shown_briskly = if is_at_fault { finding is :broken(_, _) } else { finding is :kept }
  if is_shown_briskly {
    @card.note(brisk.obligation, finding, brisk.scenario, events)
  } else if is_at_fault or slow_finding is :kept {
    @card.note(slow.obligation, slow_finding, slow.scenario, slow_events)
  }

  true
}

// Returns the scenario's timeline and then its control's, if the scenario stayed within the limits.
fn Runner.probe_both(edit self, pair: Comparison) -> (List<Event>, List<Event>)? {
  proved require pair.largest == @card.contract.largest_request

  claim if succeeds { follows_evidence(old @card, @card) }
  claim if succeeds and result is some((events, control)) {
    was_played(pair.scenario.moves, events) and was_played(pair.control.moves, control)
  }

  control = try if pair.is_sum() { @probe_with_credit(pair.control) } else { @probe(pair.control) }
  events = try @probe(pair.scenario)
  if is_over_a_limit(events) { none } else { (events, control) }
}

// With small requests, only a sum's control may have the demand to take a stage to its ending. So
// that's scored like any scenario, or this returns none if it goes over a limit.
fn Runner.probe_with_credit(edit self, scenario: Scenario) -> List<Event>? {
  proved require are_within(scenario.moves, @card.contract.largest_request)

  claim if succeeds { follows_evidence(old @card, @card) }
  claim if succeeds and result is some(events) { was_played(scenario.moves, events) }

  events = try @probe(scenario)
  if is_over_a_limit(events) { return none }
  @card.judge(scenario, events)
  events
}

// An attempt at one breach may turn up another, so this goes round until none gets shorter.
fn Runner.shorten_breaches(edit self) {
  claim if succeeds { follows_evidence(old @card, @card) }

  loop {
    invariant follows_evidence(old @card, @card)

    lengths = @card.breach_lengths()
    for obligation in Obligation.all {
      @halve_breach(obligation)
      @shorten_breach(obligation)
    }

    if @card.breach_lengths() == lengths { return }
  }
}

// Tries a long breach without its second half, since it may have come early in its run.
fn Runner.halve_breach(edit self, obligation: Obligation) {
  claim if succeeds { follows_evidence(old @card, @card) }

  :failed(breach) = @card.verdict(obligation) else return
  moves = breach.scenario.moves
  if moves.size <= max_moves_to_shorten { return }
  _ = @probe(Scenario { name: breach.scenario.name, moves: moves[..moves.size / 2] })
}

// Tries a breach without each of its moves in turn. It's the scorecard that keeps the shortest one.
fn Runner.shorten_breach(edit self, obligation: Obligation) {
  claim if succeeds { follows_evidence(old @card, @card) }

  var at = 0
  while @card.verdict(obligation) is :failed(breach)
      and at < breach.scenario.moves.size <= max_moves_to_shorten {
    var attempt = copy breach.scenario
    _ = attempt.moves.remove(at)
    _ = @probe(attempt)
    if @card.verdict(obligation) == :failed(breach) { at += 1 }
  }
}

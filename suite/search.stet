// The order in which a check plays its scenarios. That decides which of two equally short breaches
// is shown, and what's been found when a crash ends the search.
import ./caps
import ./comparisons/enormous
import ./comparisons/sums
import ./comparisons/supplies
import ./comparisons/zeros
import ./evidence {
  fails_each_breach, follows_evidence, has_evidence, has_evidence_for_each_source,
  passes_nothing_unfinished, was_exercised, was_exercised_for, was_seen,
}
import ./join { Join }
import ./obligations { Obligation }
import ./options { Options }
import ./report { Report }
import ./runner { Runner }
import ./scenarios/late
import ./scenarios/long_runs
import ./scenarios/orders
import ./scenarios/plan { Plan }
import ./scenarios/races { Races }
import ./scenarios/requests
import ./scenarios/subscribers
import ./scenarios/traffic { Traffic }
import ./timeline { max_sources }

pub fn run<State: Owned + Copy, In: Owned, Out: Owned>(
  stage: Join<State, In, Out>,
  options: Options,
) -> Report {
  claim if succeeds { has_evidence(result, stage.contract, stage.sources) }
  claim if succeeds and stage.sources > 1 {
    has_evidence_for_each_source(result, stage.contract, stage.sources)
  }

  claim if succeeds { fails_each_breach(result, stage.contract, stage.sources) }
  claim if succeeds { passes_nothing_unfinished(result) }

  plan = Plan(stage.contract, stage.sources, options)
  requests.refuse_larger(options.scenarios, plan.largest())
  var runner = Runner(stage, options.limits)
  spec blank = runner.card
  for scenario in options.scenarios {
    invariant follows_evidence(blank, runner.card)

    _ = runner.play(scenario, :ordinary)
  }

  // These come before the races, so that a crash on an enormous request is blamed on overflow.
  for traffic in Traffic.all(stage.sources) {
    invariant follows_evidence(blank, runner.card)

    if runner.is_over() { break }
    play_at_length(edit runner, plan.under(traffic))
  }

  for traffic in Traffic.with_one_silent(stage.sources) {
    invariant follows_evidence(blank, runner.card)

    if runner.is_over() { break }
    press_buffer(edit runner, plan.under(traffic))
  }

  runner.play_all(plan, orders.all(stage.sources), :ordinary)
  play_races(edit runner, plan, options)
  runner.shorten_breaches()

  // The card began blank, so all that's on it has evidence.
  prove every obligation: Obligation {
    if runner.card.breach(obligation) is some(breach) {
      was_seen(obligation, stage.contract, breach)
    }
  }

  // The same goes for its credit.
  prove every obligation: Obligation {
    if runner.card.was_kept(obligation) { was_exercised(obligation, stage.contract) }
  }

  // And for each source's.
  prove every obligation: Obligation {
    every source in 1..=max_sources {
      if runner.card.was_kept_for(obligation, source) {
        was_exercised_for(obligation, stage.contract, source)
      }
    }
  }

  report = runner.card.report()
  prove every obligation: Obligation {
    if report.verdict(obligation) is :passed(_) { runner.card.covers_sources(obligation) }
  }

  prove runner.card.sources == stage.sources
  prove every source in 1..=stage.sources {
    if stage.sources > 1 and report.verdict(:forwards_errors) is :passed(_) {
      was_exercised_for(:forwards_errors, stage.contract, source)
    }
  } by {
    prove if stage.sources > 1 and report.verdict(:forwards_errors) is :passed(_) {
      runner.card.was_kept_for(:forwards_errors, source)
    }

    cases runner.card.was_kept_for(:forwards_errors, source)
  }

  prove every source in 1..=stage.sources {
    if stage.sources > 1 and report.verdict(:releases_source) is :passed(_) {
      was_exercised_for(:releases_source, stage.contract, source)
    }
  }

  report
}

// Plays the long scenarios and the comparisons, with one kind of traffic.
fn play_at_length<State: Owned + Copy, In: Owned, Out: Owned>(
  edit runner: Runner<State, In, Out>,
  plan: Plan,
) {
  proved require plan.contract == runner.card.contract

  claim if succeeds { follows_evidence(old runner.card, runner.card) }

  runner.play_all(plan, subscribers.all(plan), :ordinary)
  for supply in supplies.all(plan) {
    invariant follows_evidence(old runner.card, runner.card)

    runner.compare_all(zeros.at_the_start(plan, supply) + enormous.all(plan, supply), plan.reach)
  }

  runner.play_all(plan, late.errors_and_rejected_zeros(plan), :ordinary)
  runner.compare_all(zeros.in_mid_stream(plan) + sums.all(plan), plan.reach)
  caps.search(edit runner, plan)
  runner.play_all(
    plan,
    long_runs.pressing_limits(plan) + long_runs.single_requests(plan),
    :long_run,
  )
}

// Plays just the scenarios that fill a buffer.
fn press_buffer<State: Owned + Copy, In: Owned, Out: Owned>(
  edit runner: Runner<State, In, Out>,
  plan: Plan,
) {
  proved require plan.contract == runner.card.contract

  claim if succeeds { follows_evidence(old runner.card, runner.card) }

  runner.play_all(plan, subscribers.all(plan) + subscribers.with_a_delayed_source(plan), :ordinary)
  runner.play_all(plan, long_runs.pressing_limits(plan), :long_run)
}

fn play_races<State: Owned + Copy, In: Owned, Out: Owned>(
  edit runner: Runner<State, In, Out>,
  plan: Plan,
  options: Options,
) {
  proved require plan.contract == runner.card.contract

  claim if succeeds { follows_evidence(old runner.card, runner.card) }

  races = Races(runner.card.sources, plan.largest())
  for depth in 0..options.race_depth + 1 {
    invariant follows_evidence(old runner.card, runner.card)

    if runner.is_over() { break }
    for index in 0..races.count(depth) {
      invariant follows_evidence(old runner.card, runner.card)

      if runner.is_over() { break }
      _ = runner.play(plan.scenario(races.race(depth, index)), :ordinary)
    }
  }

  for index in 0..options.random_races {
    invariant follows_evidence(old runner.card, runner.card)

    if runner.is_over() { break }
    _ = runner.play(plan.scenario(races.random_race(options.seed, index)), :ordinary)
  }
}

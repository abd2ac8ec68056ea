// Adds up what the scenarios showed, and turns that into verdicts.
import ./contract { Contract }
import ./obligations { Obligation }
import ./report { Breach, Report, Scenario, Verdict }
import ./scenarios/requests { are_within }
import ./rules/crashes
import ./rules/finding { Finding }
import ./setbacks { Cause, Setback }
import ./terms { is_unfinished }
import ./timeline { Event, Origin, SourceCount, max_sources }

data Tally { times_kept: Size = 0, breach: Breach? = none }

pub type Scorecard {
  pub readonly contract: Contract,
  pub readonly sources: SourceCount,
  tallies: List<Tally>,  // In the order of `Obligation.all`.
  // The sources that each obligation has been exercised for, where that matters.
  source_credits: List<(Obligation, Int)> = [],
  // The first with each cause. The stage is neither blamed for these, nor passed.
  setbacks: List<Setback> = [],
  // The items that `make_item` has been seen to panic on. Each source stops at its first.
  pub readonly unmade: List<Origin> = [],
  // The fewest items that the source had sent in a long run that ended at `limits.outputs`.
  shortest_reach: Size? = none,
} where tallies.size == Obligation.all.size
  // A breach can be replayed without too large a request.
  claim every tally in @tallies {
    if tally.breach is some(breach) { are_within(breach.scenario.moves, @contract.largest_request) }
  }

pub fn Scorecard.new(contract: Contract, sources: SourceCount) -> Scorecard {
  claim result.contract == contract and result.sources == sources and not result.is_cut_short()
  claim every obligation: Obligation {
    not result.was_kept(obligation)
      and not result.was_broken(obligation)
      and every source in 1..=max_sources { not result.was_kept_for(obligation, source) }
  }

  Scorecard { contract, sources, tallies: List.filled(Obligation.all.size, Tally {}) }
}

pub fn Scorecard.applies(self, obligation: Obligation) -> Bool {
  obligation.applies(@contract, @sources)
}

pub fn Scorecard.was_kept(self, obligation: Obligation) -> Bool {
  @tallies[Int(obligation)].times_kept > 0
}

pub fn Scorecard.was_kept_for(self, obligation: Obligation, source: Int) -> Bool {
  @source_credits.has((obligation, source))
}

// The sources that the obligation still has to be exercised for, before it can pass.
fn Scorecard.untried_sources(self, obligation: Obligation) -> List<Int> {
  claim result.is_empty() == @covers_sources(obligation)

  if @sources == 1 or not obligation.is_for_each_source() { return [] }
  var untried = List<Int>()
  for source in 1..@sources + 1 {
    if not @was_kept_for(obligation, source) { untried.push(source) }
  }

  untried
}

pub fn Scorecard.was_broken(self, obligation: Obligation) -> Bool {
  @tallies[Int(obligation)].breach is not none
}

pub fn Scorecard.has_failed(self) -> Bool {
  Obligation.all.any(obligation => @applies(obligation) and @was_broken(obligation))
}

pub fn Scorecard.has_setback(self, cause: Cause) -> Bool {
  @setbacks.any(setback => setback.cause == cause)
}

pub fn Scorecard.is_cut_short(self) -> Bool { @was_broken(:no_crash) or not @setbacks.is_empty() }

// Judges a timeline against every obligation.
pub fn Scorecard.judge(edit self, scenario: Scenario, events: [Event]) {
  proved require are_within(scenario.moves, @contract.largest_request)

  claim @contract == old @contract and @sources == old @sources
  claim if (old self).is_cut_short() or is_unfinished(events) { @is_cut_short() }
  claim every obligation: Obligation { has_judged(old self, self, obligation, scenario, events) }
  claim credits_only(old self, self, events)

  for at, obligation in Obligation.all {
    invariant every other: Obligation {
      if Int(other) < at {
        has_judged(old self, self, other, scenario, events)
      } else {
        is_untouched(old self, self, other)
      }
    }

    @note(obligation, obligation.judge(@contract, events), scenario, events)
  }

  if @sources > 1 { @credit_sources(events) }
  @note_helper_panics(scenario, events)
}

fn Scorecard.credit_sources(edit self, events: [Event]) {
  claim identical(self, Scorecard { ..old self, source_credits: @source_credits })
  claim credits_only(old self, self, events)

  for obligation in Obligation.all {
    if not obligation.is_for_each_source() { continue }
    for source in @untried_sources(obligation) {
      if obligation.concerns(source, events) and obligation.judge(@contract, events) is :kept {
        @source_credits.push((obligation, source))
      }
    }
  }
}

// Notes only a timeline's breaches, and going over a limit isn't one.
pub fn Scorecard.judge_breaches(edit self, scenario: Scenario, events: [Event]) {
  proved require are_within(scenario.moves, @contract.largest_request)

  claim @contract == old @contract and @sources == old @sources
  claim if (old self).is_cut_short() or is_unfinished(events) { @is_cut_short() }
  claim every obligation: Obligation {
    has_judged_breaches(old self, self, obligation, scenario, events)
  }

  for at, obligation in Obligation.all {
    invariant every other: Obligation {
      if Int(other) < at {
        has_judged_breaches(old self, self, other, scenario, events)
      } else {
        is_untouched(old self, self, other)
      }
    }

    if obligation == :no_crash and crashes.is_over_a_limit(events) { continue }
    finding = obligation.judge(@contract, events)
    if finding is :broken(_, _) { @note(obligation, finding, scenario, events) }
  }

  @note_setback(:overrun, scenario, events)
  @note_helper_panics(scenario, events)
}

fn Scorecard.note_helper_panics(edit self, scenario: Scenario, events: [Event]) {
  if events.last() is some(:make_item_panicked(item)) { @unmade.push_unique(item) }
  @note_setback(:make_item_panic, scenario, events)
  @note_setback(:origins_panic, scenario, events)
}

fn Scorecard.note_setback(edit self, cause: Cause, scenario: Scenario, events: [Event]) {
  if not @has_setback(cause) and setbacks.find(cause, scenario.name, events) is some(setback) {
    @setbacks.push(setback)
  }
}

// This changes no verdict.
pub fn Scorecard.note_long_run(edit self, events: [Event]) {
  claim identical(self, Scorecard { ..old self, shortest_reach: @shortest_reach })

  if crashes.kind_in(events) != :flood { return }
  sent = events.count(event => event is :received(_))
  @shortest_reach = min(sent, @shortest_reach else sent)
}

// Of an obligation's breaches, this keeps the one that's quickest to read.
pub fn Scorecard.note(
  edit self,
  obligation: Obligation,
  finding: Finding,
  scenario: Scenario,
  events: [Event],
) {
  proved require are_within(scenario.moves, @contract.largest_request)

  claim @contract == old @contract and @sources == old @sources
  claim @setbacks == old @setbacks
  claim every other: Obligation { other == obligation or is_untouched(old self, self, other) }
  claim @was_kept(obligation) == ((old self).was_kept(obligation) or finding is :kept)
  claim @was_broken(obligation) == ((old self).was_broken(obligation) or finding is :broken(_, _))
  claim if new_breach(old self, self, obligation) is some(breach) {
    finding is :broken(at, _)
      and breach.at == at
      and breach.scenario == scenario
      and breach.timeline == events
  }

  edit tally = @tallies[Int(obligation)]
  match finding {
    :unexercised => {}
    :kept => tally.times_kept += 1
    :broken(at, reason) => {
      if tally.breach is some(known)
          and (known.at, known.scenario.moves.size) <= (at, scenario.moves.size) {
        return
      }

      tally.breach = Breach { scenario, timeline: events, at, reason }
    }
  }
}

// A breach is only ever replaced by a shorter one, so this changes whenever a breach does.
pub fn Scorecard.breach_lengths(self) -> List<(Size, Size)> {
  @tallies.filter_map(tally => tally.breach.map(breach => (breach.at, breach.scenario.moves.size)))
}

pub fn Scorecard.report(self) -> Report {
  claim every obligation: Obligation {
    (result.verdict(obligation) is :failed(_)) == (@applies(obligation) and @was_broken(obligation))
  }

  claim every obligation: Obligation {
    if result.verdict(obligation) is :passed(_) {
      @was_kept(obligation)
        and @covers_sources(obligation)
        and not @was_broken(obligation)
        and not @is_cut_short()
    }
  }

  claim every obligation: Obligation {
    if result.verdict(obligation) is :failed(breach) { @breach(obligation) == breach }
  }

  claim every obligation: Obligation {
    (result.verdict(obligation) is :not_promised) == not @applies(obligation)
  }

  claim (result.outcome() == :passed)
    == (not @is_cut_short() and every obligation: Obligation {
      if @applies(obligation) {
        @was_kept(obligation) and @covers_sources(obligation) and not @was_broken(obligation)
      }
    })

  Report {
    sources: @sources,
    largest_request: @contract.largest_request,
    verdicts: Obligation.all.map(obligation => @verdict(obligation)),
    untried_sources: Obligation.all.map(obligation => @untried_sources(obligation)),
    setbacks: @setbacks.sorted_by(setback => Int(setback.cause)),
    shortest_reach: @shortest_reach,
  }
}

pub fn Scorecard.verdict(self, obligation: Obligation) -> Verdict {
  claim if result is :failed(breach) {
    are_within(breach.scenario.moves, @contract.largest_request)
  }

  tally = @tallies[Int(obligation)]
  if not @applies(obligation) { return :not_promised }
  if tally.breach is some(breach) { return :failed(breach) }
  if @is_cut_short() { return :unfinished }
  if tally.times_kept == 0 or not @untried_sources(obligation).is_empty() { return :unexercised }
  :passed(tally.times_kept)
}

pub spec fn Scorecard.breach(self, obligation: Obligation) -> Breach? {
  @tallies[Int(obligation)].breach
}

pub spec fn Scorecard.covers_sources(self, obligation: Obligation) -> Bool {
  if @sources > 1 and obligation is :forwards_errors | :releases_source {
    every source in 1..=@sources { @was_kept_for(obligation, source) }
  }
}

// Any new credit for a source is due to this timeline.
spec fn credits_only(before: Scorecard, after: Scorecard, events: [Event]) -> Bool {
  every obligation: Obligation {
    every source in 1..=max_sources {
      if after.was_kept_for(obligation, source) {
        before.was_kept_for(obligation, source)
          or obligation.is_exercised_for(source, before.contract, events)
      }
    }
  }
}

// The obligation's breach, unless it was already there.
pub spec fn new_breach(before: Scorecard, after: Scorecard, obligation: Obligation) -> Breach? {
  if after.breach(obligation) == before.breach(obligation) {
    none
  } else {
    after.breach(obligation)
  }
}

// The breach is one of the obligation, whatever the scenario was played for.
pub spec fn always_counts(obligation: Obligation, contract: Contract, events: [Event]) -> Bool {
  obligation.is_broken_by(contract, events)
    and (obligation != :no_crash or events.last() is some(:crashed(:panicked | :no_such_source)))
}

spec fn is_untouched(before: Scorecard, after: Scorecard, obligation: Obligation) -> Bool {
  after.was_kept(obligation) == before.was_kept(obligation)
    and after.breach(obligation) == before.breach(obligation)
}

spec fn has_judged(
  before: Scorecard,
  after: Scorecard,
  obligation: Obligation,
  scenario: Scenario,
  events: [Event],
) -> Bool {
  is_broken = obligation.is_broken_by(before.contract, events)
  is_kept = not is_broken and obligation.is_exercised_by(before.contract, events)
  after.was_kept(obligation) == (before.was_kept(obligation) or is_kept)
    and after.was_broken(obligation) == (before.was_broken(obligation) or is_broken)
    and blames_only(before, after, obligation, scenario, events)
}

spec fn has_judged_breaches(
  before: Scorecard,
  after: Scorecard,
  obligation: Obligation,
  scenario: Scenario,
  events: [Event],
) -> Bool {
  after.was_kept(obligation) == before.was_kept(obligation)
    and after.was_broken(obligation)
      == (before.was_broken(obligation) or always_counts(obligation, before.contract, events))
    and blames_only(before, after, obligation, scenario, events)
}

// Any new breach has this scenario and timeline, and points at an event that breaks the obligation.
spec fn blames_only(
  before: Scorecard,
  after: Scorecard,
  obligation: Obligation,
  scenario: Scenario,
  events: [Event],
) -> Bool {
  if new_breach(before, after, obligation) is some(breach) {
    breach.scenario == scenario
      and breach.timeline == events
      and obligation.is_broken_at(before.contract, events, breach.at)
  }
}

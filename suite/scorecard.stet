// Adds up what the scenarios showed, and turns that into verdicts.
import ./contract { Contract }
import ./obligations { Obligation }
import ./report { Breach, Report, Scenario, Verdict }
import ./rules/finding { Finding }
import ./timeline { Event }

data Tally { times_kept: Size = 0, breach: Breach? = none }

// The tallies are in the order of `Obligation.all`.
pub type Scorecard { pub readonly contract: Contract, tallies: List<Tally> }
  where tallies.size == Obligation.all.size

pub fn Scorecard.new(contract: Contract) -> Scorecard {
  claim result.contract == contract
  claim every obligation: Obligation {
    not result.was_kept(obligation) and not result.was_broken(obligation)
  }

  Scorecard { contract, tallies: List.filled(Obligation.all.size, Tally {}) }
}

pub fn Scorecard.was_kept(self, obligation: Obligation) -> Bool {
  @tallies[Int(obligation)].times_kept > 0
}

pub fn Scorecard.was_broken(self, obligation: Obligation) -> Bool {
  @tallies[Int(obligation)].breach is not none
}

// Judges a timeline against every obligation.
pub fn Scorecard.judge(edit self, scenario: Scenario, events: [Event]) {
  claim @contract == old @contract
  claim every obligation: Obligation {
    has_noted(old self, self, obligation, obligation.judge(@contract, events))
  }

  for at, obligation in Obligation.all {
    invariant every other: Obligation {
      has_noted(
        old self,
        self,
        other,
        if Int(other) < at { other.judge(@contract, events) } else { :unexercised },
      )
    }

    @note(obligation, obligation.judge(@contract, events), scenario, events)
  }
}

// Of an obligation's breaches, this keeps the one that's quickest to read.
pub fn Scorecard.note(
  edit self,
  obligation: Obligation,
  finding: Finding,
  scenario: Scenario,
  events: [Event],
) {
  claim @contract == old @contract
  claim every other: Obligation {
    has_noted(old self, self, other, if other == obligation { finding } else { :unexercised })
  }

  edit tally = @tallies[Int(obligation)]
  match finding {
    :unexercised => {}
    :kept => tally.times_kept += 1
    :broken(at, reason) => {
      if tally.breach is some(known)
          and (known.at, known.scenario.moves.size) <= (at, scenario.moves.size) {
        return
      }

      tally.breach = Breach { scenario, timeline: events, at, reason }
    }
  }
}

// A breach is only ever replaced by a shorter one, so this changes whenever a breach does.
pub fn Scorecard.breach_lengths(self) -> List<(Size, Size)> {
  @tallies.filter_map(tally => tally.breach.map(breach => (breach.at, breach.scenario.moves.size)))
}

pub fn Scorecard.report(self) -> Report {
  claim every obligation: Obligation {
    (result.verdict(obligation) is :failed(_))
      == (obligation.applies(@contract) and @was_broken(obligation))
  }

  claim every obligation: Obligation {
    if result.verdict(obligation) is :passed(_) {
      @was_kept(obligation) and not @was_broken(obligation)
    }
  }

  claim (result.outcome() == :passed) == every obligation: Obligation {
    if obligation.applies(@contract) { @was_kept(obligation) and not @was_broken(obligation) }
  }

  Report { verdicts: Obligation.all.map(obligation => @verdict(obligation)) }
}

pub fn Scorecard.verdict(self, obligation: Obligation) -> Verdict {
  tally = @tallies[Int(obligation)]
  if not obligation.applies(@contract) { return :not_promised }
  if tally.breach is some(breach) { return :failed(breach) }
  if @was_broken(:no_crash) { return :unfinished }
  if tally.times_kept == 0 { :unexercised } else { :passed(tally.times_kept) }
}

// Nothing was forgotten about the obligation, and nothing but this finding was added.
pub spec fn has_noted(
  before: Scorecard,
  after: Scorecard,
  obligation: Obligation,
  finding: Finding,
) -> Bool {
  after.was_kept(obligation) == (before.was_kept(obligation) or finding is :kept)
    and after.was_broken(obligation) == (before.was_broken(obligation) or finding is :broken(_, _))
}

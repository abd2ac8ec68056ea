// What the suite tells its caller.
import ./contract { LargestRequest }
import ./drawing { draw_breach }
import ./driver { Move }
import ./obligations { Obligation }
import ./timeline { Event, SourceCount, unbounded }

pub data Scenario { name: Text, moves: List<Move> }

pub data Breach {
  // Playing this scenario's moves again gives the same timeline.
  scenario: Scenario,
  timeline: List<Event>,
  // The position in the timeline of the event that broke the obligation.
  at: Size,
  reason: Text,
}

pub type Verdict =
  | passed(Int)  // This many scenarios were seen to exercise the obligation, and none broke it.
  | failed(Breach)
  | unexercised   // No scenario put it to the test.
  | unfinished    // A panic, or a lack of time or memory, cut the search short.
  | not_promised  // The contract leaves it out, or it takes several sources.

pub type Outcome = passed | failed | inconclusive

pub type Report {
  internal sources: SourceCount,
  internal largest_request: LargestRequest,
  internal verdicts: List<Verdict>,           // In the order of `Obligation.all`.
  internal untried_sources: List<List<Int>>,  // So are these.
  internal overrun: Breach?,
  internal make_item_panic: Breach?,
  internal origins_panic: Breach?,
  internal shortest_reach: Size?,
} where verdicts.size == Obligation.all.size

pub fn Report.verdict(self, obligation: Obligation) -> read Verdict { @verdicts[Int(obligation)] }

pub fn Report.outcome(self) -> Outcome {
  claim every obligation: Obligation {
    match @verdict(obligation) {
      :failed(_) => result == :failed
      :unexercised | :unfinished => result != :passed
      :passed(_) | :not_promised => true
    }
  }

  // A stage that broke nothing isn't said to have failed.
  claim if result == :failed {
    any obligation in Obligation.all { @verdict(obligation) is :failed(_) }
  }

  if @verdicts.any(verdict => verdict is :failed(_)) { return :failed }
  if @verdicts.all(verdict => verdict is :passed(_) | :not_promised) { return :passed }
  :inconclusive
}

// The obligations that the stage broke.
pub fn Report.failures(self) -> List<Obligation> {
  claim every obligation: Obligation {
    result.has(obligation) == (@verdict(obligation) is :failed(_))
  }

  Obligation.all.filter(obligation => @verdict(obligation) is :failed(_))
}

const fewer_items_advice = """
  Have it accept that number, or send fewer items. The longest runs send `demand_reach` of them.
  Other scenarios send more as `extra_items`, the contract's `buffer_size` and `cancel_allowance`,
  `race_depth`, `random_races` and your own `scenarios` call for.
  """

Report is Shown {
  fn text(self) -> Text {
    var summary = "Outcome: {@outcome().name}\n", breaches = ""
    if @largest_request != unbounded {
      summary.add("No request was larger than {@largest_request.with_commas()}.\n")
    }

    for obligation in Obligation.all {
      if obligation == :no_starvation and @sources == 1 { continue }
      verdict = @verdict(obligation)
      name = obligation.name.pad_end(20)
      summary.add("\n{label(verdict).pad_end(13)} {name} {obligation.description}")
      if verdict is :failed(breach) { breaches.add("\n\n{obligation.name}: {breach}") }
      if verdict is :unexercised and @untried_sources[Int(obligation)].first() is some(source) {
        breaches.add("\n\n{obligation.name} wasn't exercised for source {source}.")
      }
    }

    if @overrun is some(overrun) {
      breaches.add("\n\nThe suite couldn't finish: {overrun}")
      breaches.add("\nIf the stage is only slow or large, raise `limits` or lower `demand_reach`.")
    }

    if @make_item_panic is some(run) {
      breaches.add("\n\nThe suite couldn't finish: {explain(run)}\n{fewer_items_advice}")
    }

    if @origins_panic is some(run) {
      breaches.add("\n\nThe suite couldn't finish: {explain(run)}")
    }

    if @shortest_reach is some(sent) {
      items = "{sent.with_commas()} {if sent == 1 { "item" } else { "items" }}"
      breaches.add("\n\nA long run ended at `limits.outputs` after {items} from the source.")
      breaches.add("\nTo press the stage for the whole of `demand_reach`, raise that limit.")
    }

    summary + breaches
  }
}

Breach is Shown {
  fn text(self) -> Text { "the stage {explain(self)}" }
}

fn explain(run: Breach) -> Text {
  "{run.reason}\nScenario: {run.scenario.name}\n{draw_breach(run.timeline, run.at)}"
}

table label(verdict: Verdict) -> Str {
  :passed(_)    => "passed"
  :failed(_)    => "FAILED"
  :unexercised  => "UNEXERCISED"
  :unfinished   => "UNFINISHED"
  :not_promised => "not promised"
}

// What the suite tells its caller.
import ./contract { LargestRequest }
import ./drawing { draw_breach }
import ./driver { Move }
import ./obligations { Obligation }
import ./setbacks { Setback }
import ./timeline { Event, SourceCount, unbounded }

pub data Scenario { name: Text, moves: List<Move> }

pub data Breach {
  // Playing this scenario's moves again gives the same timeline.
  scenario: Scenario,
  timeline: List<Event>,
  // The position in the timeline of the event that broke the obligation.
  at: Size,
  reason: Text,
}

pub type Verdict =
  | passed(Int)  // This many scenarios were seen to exercise the obligation, and none broke it.
  | failed(Breach)
  | unexercised   // No scenario put it to the test.
  | unfinished    // A panic, or a lack of time or memory, cut the search short.
  | not_promised  // The contract leaves it out, or it takes several sources.

pub type Outcome = passed | failed | inconclusive

pub type Report {
  internal sources: SourceCount,
  internal largest_request: LargestRequest,
  internal verdicts: List<Verdict>,           // In the order of `Obligation.all`.
  internal untried_sources: List<List<Int>>,  // So are these.
  internal setbacks: List<Setback>,
  internal shortest_reach: Size?,
} where verdicts.size == Obligation.all.size

pub fn Report.verdict(self, obligation: Obligation) -> read Verdict { @verdicts[Int(obligation)] }

pub fn Report.outcome(self) -> Outcome {
  claim every obligation: Obligation {
    match @verdict(obligation) {
      :failed(_) => result == :failed
      :unexercised | :unfinished => result != :passed
      :passed(_) | :not_promised => true
    }
  }

  // A stage that broke nothing isn't said to have failed.
  claim if result == :failed {
    any obligation in Obligation.all { @verdict(obligation) is :failed(_) }
  }

  if @verdicts.any(verdict => verdict is :failed(_)) { return :failed }
  if @verdicts.all(verdict => verdict is :passed(_) | :not_promised) { return :passed }
  :inconclusive
}

// The obligations that the stage broke.
pub fn Report.failures(self) -> List<Obligation> {
  claim every obligation: Obligation {
    result.has(obligation) == (@verdict(obligation) is :failed(_))
  }

  Obligation.all.filter(obligation => @verdict(obligation) is :failed(_))
}

Report is Shown {
  fn text(self) -> Text {
    var paragraphs: List<Text> = [@heading(), @verdict_table()]
    paragraphs.append(Obligation.all.filter_map(obligation => @details(obligation)))
    for setback in @setbacks { paragraphs.push("The suite couldn't finish: {setback}") }
    if @shortest_reach is some(sent) { paragraphs.push(reach_advice(sent)) }
    paragraphs.join("\n\n")
  }
}

fn Report.heading(self) -> Text {
  outcome = "Outcome: {@outcome().name}"
  if @largest_request == unbounded { return outcome }
  "{outcome}\nNo request was larger than {@largest_request.with_commas()}."
}

fn Report.verdict_table(self) -> Text {
  listed = Obligation.all.filter(obligation => obligation != :no_starvation or @sources > 1)
  lines = listed.map(obligation => {
    name = obligation.name.pad_end(20)
    "{label(@verdict(obligation)).pad_end(13)} {name} {obligation.description}"
  })

  lines.join("\n")
}

fn Report.details(self, obligation: Obligation) -> Text? {
  match @verdict(obligation) {
    :failed(breach) => "{obligation.name}: {breach}"
    :unexercised => {
      source = try @untried_sources[Int(obligation)].first()
      "{obligation.name} wasn't exercised for source {source}."
    }
    :passed(_) | :unfinished | :not_promised => none
  }
}

fn reach_advice(sent: Size) -> Text {
  items = "{sent.with_commas()} {if sent == 1 { "item" } else { "items" }}"
  "A long run ended at `limits.outputs` after {items} from the source.\n"
    + "To press the stage for the whole of `demand_reach`, raise that limit."
}

Breach is Shown {
  fn text(self) -> Text {
    "the stage {@reason}\nScenario: {@scenario.name}\n{draw_breach(@timeline, @at)}"
  }
}

table label(verdict: Verdict) -> Str {
  :passed(_)    => "passed"
  :failed(_)    => "FAILED"
  :unexercised  => "UNEXERCISED"
  :unfinished   => "UNFINISHED"
  :not_promised => "not promised"
}

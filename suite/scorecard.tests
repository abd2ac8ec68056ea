const sample = Scenario { name: "a sample", moves: [] }
const exact: List<Event> = [:started(1), :requested(1), :delivered([Origin(1, 1)])]
const excess: List<Event> = [:started(1), :delivered([Origin(1, 1)])]

fn report_on(timelines: [List<Event>]) -> Report {
  var card = Scorecard.new(Contract { buffer_size: none }, 1)
  for events in timelines { card.judge(sample, events) }
  card.report()
}

test "one unexercised obligation is enough to keep a stage from passing" {
  missing = each(Obligation.all.filter(obligation => obligation != :no_starvation))
  var card = Scorecard.new(Contract { buffer_size: 1 }, 1)
  for obligation in Obligation.all {
    card.note(obligation, if obligation == missing { :unexercised } else { :kept }, sample, [])
  }

  expect card.report().verdict(missing) == :unexercised
  expect card.report().outcome() == :inconclusive

  card.note(missing, :kept, sample, [])
  expect card.report().outcome() == :passed
}

test "good runs don't make up for a breach, and the shortest breach is shown" {
  expect report_on([exact, exact]).verdict(:within_demand) == :passed(2)

  longer = exact + [:delivered([Origin(1, 2)])]
  found = report_on([exact, longer, excess, longer, exact])
  expect found.outcome() == :failed
  expect found.verdict(:within_demand) is :failed(breach) and breach.timeline == excess
}

test "after a crash, nothing has passed" {
  found = report_on([exact, [:started(1), :crashed(:panicked)]])
  expect found.verdict(:no_crash) is :failed(_)
  expect found.verdict(:within_demand) == :unfinished
}

test "the text has a line for each verdict, and a timeline for each breach" {
  text = "{report_on([excess])}"
  expect text.starts_with("Outcome: failed\n\nFAILED        within_demand        delivers no more")
  expect text.contains("\nUNEXERCISED   single_ending ")
  expect text.contains("\npassed        no_crash ")
  expect text.contains("\nnot promised  within_buffer ")
  expect text.contains("""
    within_demand: the stage delivered 1 in all, against requests for 0
    Scenario: a sample
                             SOURCE   STAGE   SUBSCRIBER             DEMAND
           1                          start
        >> 2                            |     item 1 -->             -1
    """)
}

test "only a stage with several sources has a line for no_starvation" {
  sources = each(1..=4)
  report = Scorecard.new(Contract { buffer_size: 0 }, sources).report()
  expect "{report}".contains("no_starvation") == (sources > 1)
  expect report.verdict(:no_starvation) == if sources > 1 { :unexercised } else { :not_promised }
}

fn failure_of(source: Int) -> List<Event> {
  [:started(3), :source_ended(source, :error), :ended(:error)]
}

fn release_of(source: Int) -> List<Event> { [:started(3), :canceled, :canceled_source(source)] }

test "errors and releases only pass once they've been exercised for each source" {
  obligation = each(Obligation.forwards_errors, Obligation.releases_source)
  last = each(1..=3)
  var card = Scorecard.new(Contract { buffer_size: 0 }, 3)
  for source in [1, 2, 3].filter(source => source != last) + [last] {
    expect card.verdict(obligation) == :unexercised
    if source == last {
      expect "{card.report()}".contains("\n{obligation.name} wasn't exercised for source {last}.")
    }

    card.judge(
      sample,
      if obligation == :forwards_errors { failure_of(source) } else { release_of(source) },
    )
  }

  expect card.verdict(obligation) == :passed(3)
}

test "an error that could be either source's counts for neither" {
  var card = Scorecard.new(Contract { buffer_size: 0 }, 2)
  card.judge(sample, [:started(2), :source_ended(1, :error), :ended(:error)])
  card.judge(sample, [
    :started(2),
    :source_ended(2, :error),
    :source_ended(1, :error),
    :ended(:error),
  ])
  expect card.verdict(:forwards_errors) == :unexercised
}

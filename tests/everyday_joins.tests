// Everyday stages with several sources, under the default options. A test needs a time limit to
// play that many scenarios.
import demand { BadSourceCount, Breach, Obligation, Options, Report }
import ./helpers/joins { concat_of, merge, zip }

fn breach_of(report: Report, obligation: Obligation) -> Breach {
  :failed(breach) = report.verdict(obligation) else panic("it didn't fail")
  breach
}

test "a merge passes every obligation" {
  set_time_limit(120s)
  report = demand.check_join(merge(2))
  expect Obligation.all.all(obligation => report.verdict(obligation) is :passed(_))
}

test "so does a merge of four" {
  set_time_limit(120s)
  expect demand.check_join(merge(4)).outcome() == :passed
}

test "its buffer holds an item of each source" {
  set_time_limit(120s)
  var join = merge(2)
  join.contract.buffer_size = 1
  expect demand.check_join(join).failures() == [:within_buffer]
}

test "it may hold an error back until every source has ended" {
  set_time_limit(120s)
  expect demand.check_join(merge(2, :holds_errors)).outcome() == :passed
}

test "passing each request on whole to both sources delivers too much" {
  set_time_limit(120s)
  var join = concat_of(2, :asks_twice)
  join.contract.promises.no_starvation = true
  expect demand.check_join(join).failures().has(:within_demand)

  timeline = demand.play_join(join, [:request(1), :send_from(1, 1), :send_from(2, 1)])
  expect timeline.count(event => event is :delivered(_)) == 2
  expect demand.draw(timeline) == """
                                       SOURCE   STAGE   SUBSCRIBER                              DEMAND
           1                                    start
           2                                      |     <-- request 1                           1
           3  source 1          <-- request 1     |
           4  source 2          <-- request 1     |
           5  source 1             item 1 -->     |
           6                                      |     item 1 of source 1 -->                  0
           7  source 2             item 1 -->     |
           8                                      |     item 1 of source 2 -->                  -1
    """
}

test "a merge that completes with its first source loses the other" {
  set_time_limit(120s)
  expect demand.check_join(merge(2, :completes_with_first)).failures() == [:no_loss]
}

test "a merge may not take one source's error for its completion" {
  set_time_limit(120s)
  report = demand.check_join(merge(2, :hides_error_of_2))
  expect report.failures() == [:forwards_errors]
  expect breach_of(report, :forwards_errors).reason == "turned source 2's `error` into `complete`"
}

test "a merge may not leave one source running at an error" {
  set_time_limit(120s)
  join = merge(3, :keeps_3_at_an_error)
  report = demand.check_join(join)
  expect report.failures() == [:releases_source]

  breach = breach_of(report, :releases_source)
  expect breach.reason == "left source 3 running with nobody to listen"
  expect demand.play_join(join, breach.scenario.moves) == breach.timeline
}

test "a concat passes, unless it promises not to starve a source" {
  set_time_limit(120s)
  var join = concat_of(2)
  expect demand.check_join(join).outcome() == :passed

  join.contract.promises.no_starvation = true
  expect demand.check_join(join).failures() == [:no_starvation]
}

test "a concat that forgets its demand when it switches stalls" {
  set_time_limit(120s)
  expect demand.check_join(concat_of(2, :forgets_demand)).failures() == [:no_stall]
}

test "a zip passes" {
  set_time_limit(120s)
  expect demand.check_join(zip(2)).outcome() == :passed
}

test "a zip may complete neither too soon nor too late" {
  set_time_limit(120s)
  expect demand.check_join(zip(2, :completes_at_once)).failures() == [:no_loss]
  expect demand.check_join(zip(2, :waits_for_all)).failures() == [:no_stall, :forwards_completion]
}

test "a request of a source that doesn't exist is a crash" {
  report = demand.check_join(merge(2, :asks_3_too))
  expect report.failures() == [:no_crash]
  expect breach_of(report, :no_crash).reason == "named source 3, which it doesn't have"
}

test "a crash ends the search, however many races were asked for" {
  expect demand.check_join(merge(2, :asks_3_too), Options { race_depth: 17 }).failures()
    == [:no_crash]
}

test "a join has two to four sources" {
  sources = each(0, 1, 5)
  expect demand.check_join(merge(sources)) fails BadSourceCount { sources }
  expect demand.play_join(merge(sources), []) fails BadSourceCount { sources }
}

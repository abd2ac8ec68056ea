// What a report says, and how many scenarios it counts.
import demand { Contract, Obligation, Report, Stage, Verdict }
import sim
import tasks
import /demo/merge as readme_merge { Merge }
import /demo/relay as readme_relay { Relay }
import ./helpers/buffer { Buffer }
import ./helpers/searches { races_of_two }

test "the relay's report has no line for no_starvation" {
  report = demand.check(Relay {}.stage())
  expect "{report}" == """
    Outcome: passed

    passed        within_demand        delivers no more than was requested
    passed        no_overflow          counts enormous demand without overflow
    passed        zero_request         treats a request for zero as declared
    passed        single_ending        sends nothing after completion or an error
    passed        stops_on_cancel      stops within its allowance when canceled
    passed        no_stall             never leaves demand waiting for nothing
    passed        no_crash             never panics or runs away
    passed        within_buffer        holds no more than its buffer size
    passed        in_order             delivers items in the source's order
    passed        no_duplicates        delivers each item at most once
    passed        no_loss              delivers every item before it ends
    passed        no_invention         delivers only what the source sent
    passed        forwards_completion  passes on the source's completion
    passed        forwards_errors      passes on the source's error
    passed        releases_source      cancels a source that it no longer needs
    """
}

// Between them, these count every ordinary scenario and every comparison.
fn counts(report: Report) -> List<Verdict> {
  [Obligation.no_overflow, :zero_request, :no_crash].map(counted => report.verdict(counted))
}

test "the relay's passes are counted" {
  var stage = Relay {}.stage()
  expect counts(demand.check(stage)) == [:passed(39), :passed(6), :passed(32_813)]

  stage.contract.largest_request = 255
  expect counts(demand.check(stage)) == [:passed(27), :passed(6), :passed(32_783)]
}

test "so are the merge's" {
  set_time_limit(120s)
  two = demand.number_join(2, Contract { buffer_size: 2 }, Merge {}, Merge.step)
  expect counts(demand.check_join(two)) == [:passed(195), :passed(30), :passed(109_716)]

  state = Merge { running: [1, 2, 3] }
  three = demand.number_join(3, Contract { buffer_size: 3 }, state, Merge.step)
  expect counts(demand.check_join(three)) == [:passed(273), :passed(42), :passed(142_804)]
}

fn below_100(number: Int) -> Int {
  if number >= 100 { panic("too high a number") }
  number
}

fn origins_but_7(number: Int) -> List<Int> {
  if number == 7 { panic("an unlucky number") }
  [number]
}

test "a panic in make_item is reported above one in origins" {
  sim.allow_panics(4)
  report = demand.check(Stage { ..Relay {}.stage(), make_item: below_100, origins: origins_but_7 })
  expect report.outcome() == :inconclusive and report.failures() == []
  expect "{report}".lines().filter(line => line.starts_with("The suite couldn't finish")) == [
    "The suite couldn't finish: `make_item` panicked on the number 100",
    "The suite couldn't finish: `origins` panicked on an item that the stage delivered",
  ]
}

test "checks that run at the same time don't mix their timelines" {
  buffers = [Buffer {}, Buffer { fault: :ignores_cancel }, Buffer { fault: :completes_twice }]
  together = tasks.map(buffers, buffer => "{demand.check(buffer.stage(), races_of_two)}")
  expect together == buffers.map(buffer => "{demand.check(buffer.stage(), races_of_two)}")
}

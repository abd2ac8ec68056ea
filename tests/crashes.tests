// Stages that panic, run away or go over the limit on outputs.
import demand { Contract, Input, Limits, Options, Output, Scenario, unbounded }
import sim
import ./helpers/buffer { Buffer }
import ./helpers/searches { races_of_one, races_of_two }

test "a scenario may rely on its cancel to stay within the limits" {
  scenario = Scenario { name: "a flood", moves: [:cancel, :request(unbounded), :send(1 << 40)] }
  options = Options { ..races_of_two, scenarios: [scenario], limits: Limits { outputs: 1000 } }
  expect demand.check(Buffer {}.stage(), options).outcome() == :passed
}

test "shortening a breach doesn't blame the stage for the limits that a cancel kept it within" {
  flood = Scenario {
    name: "a flood",
    moves: [:cancel, :wait(1), :request(unbounded), :send(1 << 40)],
  }

  options = Options { ..races_of_two, scenarios: [flood], limits: Limits { outputs: 1000 } }
  expect demand.check(Buffer { fault: :keeps_source }.stage(), options).failures()
    == [:releases_source]
}

test "going over a limit fails the stage, and the same limits reproduce it" {
  stage = Buffer {}.stage()
  limits = Limits { outputs: 20 }
  report = demand.check(stage, Options { ..races_of_two, limits })
  expect report.failures() == [:no_crash]
  expect report.verdict(:no_crash) is :failed(breach)
    and breach.timeline[breach.at] == :crashed(:flooded)
    and demand.play(stage, breach.scenario.moves, limits) == breach.timeline
}

fn panics_at_777(edit buffer: Buffer, input: Input<Int>, only_if_open: Bool) -> List<Output<Int>> {
  if input is :request(777) and not (only_if_open and buffer.is_done) { panic("777") }
  buffer.step(input)
}

test "the first panic stops the suite, whether it's after a cancel or in its control" {
  sim.allow_panics(1)
  step = panics_at_777(_, _, each(false, true))
  stage = demand.number_stage(Contract { buffer_size: 3 }, Buffer {}, step)
  scenario = Scenario { name: "777", moves: [:cancel, :request(777)] }
  report = demand.check(stage, Options { ..races_of_two, scenarios: [scenario, scenario] })
  expect report.failures() == [:no_crash] and report.verdict(:stops_on_cancel) == :unfinished
}

type Runaway = spins | fills_memory

fn run_away(runaway: Runaway) -> List<Output<Int>> {
  var outputs = List<Output<Int>>(), noise = 0
  for _ in 0..unbounded {
    noise = noise *% noise +% 1
    if runaway == :fills_memory { outputs.push(:item(noise)) }
  }

  [:item(noise)] + outputs
}

// A correct buffer, until its 256th item.
fn gets_stuck(edit buffer: Buffer, input: Input<Int>, runaway: Runaway) -> List<Output<Int>> {
  if input is :item(256) { run_away(runaway) } else { buffer.step(input) }
}

test "a stage that runs away in a long run doesn't pass" {
  sim.allow_panics(1)
  step = gets_stuck(_, _, each(Runaway.all))
  stage = demand.number_stage(Contract { buffer_size: 3 }, Buffer {}, step)
  options = Options { ..races_of_one, limits: Limits { cpu_time: 1s, memory_bytes: 1 << 24 } }

  report = demand.check(stage, options)
  expect report.outcome() == :inconclusive and report.verdict(:no_crash) == :unfinished
  expect "{report}".contains("The suite couldn't finish: the stage ")
  expect "{report}".contains("item 256 -->")
}

test "the races still find a breach once a long run has run out of memory" {
  sim.allow_panics(1)
  buffer = Buffer { fault: :revived_by_error }
  stage = demand.number_stage(Contract { buffer_size: 3 }, buffer, gets_stuck(_, _, :fills_memory))
  options = Options { race_depth: 2, random_races: 0, limits: Limits { memory_bytes: 1 << 24 } }
  expect demand.check(stage, options).failures() == [:stops_on_cancel]
}

test "a long run's timeline doesn't use up a small stage's memory" {
  options = Options { ..races_of_one, limits: Limits { memory_bytes: 1 << 17 } }
  expect demand.check(Buffer {}.stage(), options).outcome() == :passed
}

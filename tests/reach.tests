// The proofs only cover the scenarios that are played. Each fault here takes one part of the search
// to find, so leaving that part out fails a test.
import demand { Contract, Input, Limits, Options, Output, unbounded }
import sim
import ./helpers/buffer { Buffer }
import ./helpers/searches { no_races, no_races_or_reach, races_of_one }

// A correct buffer, except that it invents an item once it has had these inputs in a row.
data Trap { pattern: List<Input<Int>>, recent: List<Input<Int>> = [], buffer: Buffer = Buffer {} }

fn Trap.step(edit self, input: Input<Int>) -> List<Output<Int>> {
  @recent.push(input)
  if @recent.last_items(@pattern.size) == @pattern { return [:item(0)] }
  @buffer.step(input)
}

fn is_found(pattern: [Input<Int>], options: Options) -> Bool {
  stage = demand.number_stage(Contract { buffer_size: 3 }, Trap { pattern }, Trap.step)
  demand.check(stage, options).failures().has(:no_invention)
}

test "the races go as deep as they're asked to" {
  pattern: List<Input<Int>> = [:request(2), :cancel, :error]
  expect not is_found(pattern, Options { ..no_races_or_reach, race_depth: 2 })
  expect is_found(pattern, Options { ..no_races_or_reach, race_depth: 3 })
}

test "the random races reach orders that no other scenario does" {
  pattern: List<Input<Int>> = [:request(2), :request(unbounded), :request(2)]
  expect not is_found(pattern, no_races_or_reach)
  expect is_found(pattern, Options { ..no_races_or_reach, random_races: 100 })
}

test "the seed decides the random races" {
  options = Options { ..no_races_or_reach, random_races: 100 }
  report = demand.check(Buffer {}.stage(), options)
  expect demand.check(Buffer {}.stage(), options).verdict(:no_loss) == report.verdict(:no_loss)
  expect demand.check(Buffer {}.stage(), Options { ..options, seed: 1 }).verdict(:no_loss)
    != report.verdict(:no_loss)
}

test "extra items reach a fault that comes late" {
  expect not is_found([:item(300)], no_races_or_reach)
  expect is_found([:item(300)], Options { ..no_races_or_reach, extra_items: 300 })
}

fn deaf(edit buffer: Buffer, input: Input<Int>) -> List<Output<Int>> {
  if input is :cancel and not buffer.is_done { [:cancel] } else { buffer.step(input) }
}

test "an allowance is outrun even if it's far larger than the buffer" {
  stage = demand.number_stage(Contract { buffer_size: 3, cancel_allowance: 1000 }, Buffer {}, deaf)
  expect demand.check(stage, no_races_or_reach).failures() == [:stops_on_cancel]
}

test "a breach that comes early in a long run is still cut down" {
  stage = demand.number_stage(Contract { buffer_size: 3, cancel_allowance: 20 }, Buffer {}, deaf)
  report = demand.check(stage, no_races)
  expect report.verdict(:stops_on_cancel) is :failed(breach) and breach.scenario.moves.size <= 15
}

type Runaway = spins | fills_memory

fn run_away(runaway: Runaway) -> List<Output<Int>> {
  var outputs = List<Output<Int>>(), noise = 0
  for _ in 0..unbounded {
    noise = noise *% noise +% 1
    if runaway == :fills_memory { outputs.push(:item(noise)) }
  }

  [:item(noise)] + outputs
}

// A correct buffer, until its 256th item.
fn gets_stuck(edit buffer: Buffer, input: Input<Int>, runaway: Runaway) -> List<Output<Int>> {
  if input is :item(256) { run_away(runaway) } else { buffer.step(input) }
}

test "a stage that runs away in a long run doesn't pass" {
  sim.allow_panics(1)
  step = gets_stuck(_, _, each(Runaway.all))
  stage = demand.number_stage(Contract { buffer_size: 3 }, Buffer {}, step)
  options = Options { ..races_of_one, limits: Limits { cpu_time: 1s, memory_bytes: 1 << 24 } }

  report = demand.check(stage, options)
  expect report.outcome() == :inconclusive and report.verdict(:no_crash) == :unfinished
  expect "{report}".contains("The suite couldn't finish: the stage ")
  expect "{report}".contains("item 256 -->")
}

test "the races still find a breach once a long run has run out of memory" {
  sim.allow_panics(1)
  buffer = Buffer { fault: :revived_by_error }
  stage = demand.number_stage(Contract { buffer_size: 3 }, buffer, gets_stuck(_, _, :fills_memory))
  options = Options { race_depth: 2, random_races: 0, limits: Limits { memory_bytes: 1 << 24 } }
  expect demand.check(stage, options).failures() == [:stops_on_cancel]
}

test "a long run's timeline doesn't use up a small stage's memory" {
  options = Options { ..races_of_one, limits: Limits { memory_bytes: 1 << 17 } }
  expect demand.check(Buffer {}.stage(), options).outcome() == :passed
}

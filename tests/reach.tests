// The proofs only cover the scenarios that are played. Each fault here takes one part of the search
// to find, so leaving that part out fails a test.
import demand { Contract, Input, Options, Output, unbounded }
import ./helpers/buffer { Buffer }
import ./helpers/searches { no_races_or_reach }

// A correct buffer, except that it invents an item once it has had these inputs in a row.
data Trap { pattern: List<Input<Int>>, recent: List<Input<Int>> = [], buffer: Buffer = Buffer {} }

fn Trap.step(edit self, input: Input<Int>) -> List<Output<Int>> {
  @recent.push(input)
  if @recent.last_items(@pattern.size) == @pattern { return [:item(0)] }
  @buffer.step(input)
}

fn is_found(pattern: [Input<Int>], options: Options) -> Bool {
  stage = demand.number_stage(Contract { buffer_size: 3 }, Trap { pattern }, Trap.step)
  demand.check(stage, options).failures().has(:no_invention)
}

test "the races go as deep as they're asked to" {
  pattern: List<Input<Int>> = [:request(2), :cancel, :error]
  expect not is_found(pattern, Options { ..no_races_or_reach, race_depth: 2 })
  expect is_found(pattern, Options { ..no_races_or_reach, race_depth: 3 })
}

test "the random races reach orders that no other scenario does" {
  pattern: List<Input<Int>> = [:request(2), :request(unbounded), :request(2)]
  expect not is_found(pattern, no_races_or_reach)
  expect is_found(pattern, Options { ..no_races_or_reach, random_races: 100 })
}

test "the seed decides the random races" {
  options = Options { ..no_races_or_reach, random_races: 100 }
  report = demand.check(Buffer {}.stage(), options)
  expect demand.check(Buffer {}.stage(), options).verdict(:no_loss) == report.verdict(:no_loss)
  expect demand.check(Buffer {}.stage(), Options { ..options, seed: 1 }).verdict(:no_loss)
    != report.verdict(:no_loss)
}

test "extra items reach a fault that comes late" {
  expect not is_found([:item(300)], no_races_or_reach)
  expect is_found([:item(300)], Options { ..no_races_or_reach, extra_items: 300 })
}

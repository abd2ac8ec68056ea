// A deadline and a cancel, on the real clock. Simulated time doesn't pass while a stage computes.
import demand { Contract, Input, Move, Options, Output, Scenario }
import tasks

const moves: List<Move> = [:request(300), :send(300)]

data SlowRelay { rounds_per_item: Int, noise: Int = 0 }

fn SlowRelay.step(edit self, input: Input<Int>) -> List<Output<Int>> {
  match input {
    :request(amount) => [:request(amount)]
    :item(300) => panic("the relay was given all of its items")
    :item(number) => {
      @noise = churn(@noise, @rounds_per_item)
      [:item(number)]
    }
    else => []
  }
}

fn churn(seed: Int, rounds: Int) -> Int {
  var noise = seed
  for _ in 0..rounds { noise = (noise ^ (noise >> 7)) *% 31 +% 1 }
  noise
}

// How much churning takes this machine about 20 ms.
fn rounds_in_20_ms() -> Int {
  start = Clock.monotonic()
  var rounds = 0, noise = 0
  while Clock.monotonic() - start < 20ms or noise == 0 {
    noise = churn(noise, 10_000)
    rounds += 10_000
  }

  rounds
}

type Interruption = deadline | cancel

// `work` returns whether it failed with `Interrupted`.
fn stops_in_time(name: Str, work: fn() -> Bool) -> Bool {
  for interruption in Interruption.all {
    start = Clock.monotonic()
    was_interrupted = match interruption {
      :deadline => tasks.limit_waits(200ms, work)
      :cancel => tasks.cancel_when(work, () => { _ = tasks.sleep(200ms) })
    }

    taken = Clock.monotonic() - start
    Console.print("{name}, with a {interruption.name}: took {taken}, interrupted {was_interrupted}")
    if not was_interrupted or taken >= 1s { return false }
  }

  true
}

fn main() -> u8 {
  relay = SlowRelay { rounds_per_item: rounds_in_20_ms() }
  stage = demand.number_stage(Contract { buffer_size: 0 }, relay, SlowRelay.step)
  play_stops = stops_in_time("play", () => {
    _ = demand.play(stage, moves) catch demand.Interrupted(_) { return true }
    false
  })

  options = Options { scenarios: [Scenario { name: "a slow burst", moves }] }
  check_stops = stops_in_time("check", () => {
    _ = demand.check(stage, options) catch e { return e is demand.Interrupted(_) }
    false
  })

  if play_stops and check_stops { 0 } else { 1 }
}

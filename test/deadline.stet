// A caller's deadline, on the real clock. Simulated time doesn't pass while a stage computes.
import demand { Contract, Input, Move, Options, Output, Scenario }
import tasks

const moves: List<Move> = [:request(300), :send(300)]

data SlowRelay { rounds_per_item: Int, noise: Int = 0 }

fn SlowRelay.step(edit self, input: Input<Int>) -> List<Output<Int>> {
  match input {
    :request(amount) => [:request(amount)]
    :item(300) => panic("the relay was given all of its items")
    :item(number) => {
      @noise = churn(@noise, @rounds_per_item)
      [:item(number)]
    }
    else => []
  }
}

fn churn(seed: Int, rounds: Int) -> Int {
  var noise = seed
  for _ in 0..rounds { noise = (noise ^ (noise >> 7)) *% 31 +% 1 }
  noise
}

// How much churning takes this machine about 20 ms.
fn rounds_in_20_ms() -> Int {
  start = Clock.monotonic()
  var rounds = 0, noise = 0
  while Clock.monotonic() - start < 20ms or noise == 0 {
    noise = churn(noise, 10_000)
    rounds += 10_000
  }

  rounds
}

fn stops_in_time(name: Str, work: fn() -> Bool) -> Bool {
  start = Clock.monotonic()
  was_interrupted = tasks.limit_waits(200ms, work)
  taken = Clock.monotonic() - start
  Console.print("{name} took {taken}, and {if was_interrupted { "was" } else { "wasn't" }} stopped")
  was_interrupted and taken < 1s
}

fn main() -> u8 {
  relay = SlowRelay { rounds_per_item: rounds_in_20_ms() }
  stage = demand.number_stage(Contract { buffer_size: 0 }, relay, SlowRelay.step)
  play_stops = stops_in_time("play", () => {
    _ = demand.play(stage, moves) catch demand.Interrupted(_) { return true }
    false
  })

  options = Options { scenarios: [Scenario { name: "a slow burst", moves }] }
  check_stops = stops_in_time("check", () => {
    _ = demand.check(stage, options) catch e { return e is demand.Interrupted(_) }
    false
  })

  if play_stops and check_stops { 0 } else { 1 }
}

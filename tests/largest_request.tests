// Stages that declare the largest request that their subscriber can make.
import demand { Contract, Input, Options, Output, RequestTooLarge, Scenario, Stage }
import sim
import ./joins { merge }
import ./readme { Relay }

const max_i32 = 2_147_483_647

fn relay() -> Stage<Relay, Int, Int> {
  demand.number_stage(Contract { buffer_size: 0 }, Relay {}, Relay.step)
}

// The same stage, but it declares a largest request, and panics at a larger one.
fn limited<State: Owned + Copy>(
  stage: Stage<State, Int, Int>,
  largest: Int = max_i32,
) -> Stage<State, Int, Int> {
  Stage {
    ..stage,
    contract: Contract { ..stage.contract, largest_request: largest },
    step: panics_above(_, _, stage.step, largest),
  }
}

fn panics_above<State: Owned + Copy>(
  edit state: State,
  input: Input<Int>,
  step: fn(edit State, Input<Int>) -> List<Output<Int>>,
  largest: Int,
) -> List<Output<Int>> {
  if input is :request(amount) and amount > largest { panic("too large a request") }
  step(edit state, input)
}

const fits = Scenario { name: "fits", moves: [:request(max_i32)] }
const too_big = Scenario { name: "too big", moves: [:request(1), :request(max_i32 + 1)] }

test "an author's scenario with too large a request is refused" {
  expect demand.check(limited(relay()), Options {
    scenarios: [fits, too_big],
  }) fails RequestTooLarge {
    scenario: "too big",
    amount: 2_147_483_648,
    largest_request: 2_147_483_647,
  }
}

test "a refusal gives the first such scenario and amount, before anything is played" {
  var join = merge(2)
  join.contract.largest_request = 5
  join.make_item = unmakeable
  scenarios: List<Scenario> = [
    Scenario { name: "a", moves: [:request(5), :request(0), :send(1)] },
    Scenario { name: "b", moves: [:cancel, :request(7), :request(6), :request(9)] },
    too_big,
  ]

  expect demand.check_join(join, Options { scenarios }) fails RequestTooLarge {
    scenario: "b",
    amount: 7,
    largest_request: 5,
  }
}

fn unmakeable(_item: demand.Origin) -> demand.Origin { panic("a scenario was played") }

test "a refusal is printed with its scenario, its amount and the limit" {
  refusal = RequestTooLarge { scenario: "too big", amount: max_i32 + 1, largest_request: max_i32 }
  expect "{refusal}"
    == `the scenario "too big" requests 2,147,483,648, but Contract.largest_request is 2,147,483,647`
}

test "moves that are played by themselves are played as given" {
  sim.allow_panics(1)
  expect demand.play(limited(relay()), too_big.moves) == [
    :started(1),
    :requested(1),
    :requested_source(1, 1),
    :requested(2_147_483_648),
    :crashed(:panicked),
  ]
}

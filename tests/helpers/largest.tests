// For stages that declare a largest request.
import demand { Contract, Input, Options, Output, Stage }
import ./searches { races_of_one }

pub const max_i32 = 2_147_483_647
pub const short_search = Options { ..races_of_one, demand_reach: 400 }

// The same stage, but it declares a largest request, and panics at a larger one.
pub fn limited<State: Owned + Copy>(
  stage: Stage<State, Int, Int>,
  largest: Int = max_i32,
) -> Stage<State, Int, Int> {
  Stage {
    ..stage,
    contract: Contract { ..stage.contract, largest_request: largest },
    step: panics_above(_, _, stage.step, largest),
  }
}

fn panics_above<State: Owned + Copy>(
  edit state: State,
  input: Input<Int>,
  step: fn(edit State, Input<Int>) -> List<Output<Int>>,
  largest: Int,
) -> List<Output<Int>> {
  if input is :request(amount) and amount > largest { panic("too large a request") }
  step(edit state, input)
}

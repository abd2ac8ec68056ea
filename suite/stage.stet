// A stage under test. It sits between a source and a subscriber.
import ./contract { Contract }
import ./timeline { Amount }

pub type Input<Item: Owned> =
  | start            // This comes first, and only once.
  | tick             // A moment passes.
  | request(Amount)  // These two are from the subscriber.
  | cancel
  | item(Item)  // These three are from the source.
  | complete
  | error

pub type Output<Item: Owned> =
  | request(Amount)  // These two go to the source.
  | cancel
  | item(Item)  // These three go to the subscriber.
  | complete
  | error

// A stored function can't use ports, so the same moves always give the same timeline.
pub data Stage<State: Owned + Copy, In: Owned, Out: Owned> {
  contract: Contract,
  // Each scenario starts from a copy of this.
  state: State,
  step: fn(edit State, Input<In>) -> List<Output<Out>>,
  // Makes the source's item with this number. The numbers count from 1.
  make_item: fn(Int) -> In,
  // Returns the numbers of the source's items that a delivered item was made from.
  origins: fn(Out) -> List<Int>,
}

// Describes a stage whose items are the numbers themselves.
pub fn of_numbers<State: Owned + Copy>(
  contract: Contract,
  take state: State,
  take step: fn(edit State, Input<Int>) -> List<Output<Int>>,
) -> Stage<State, Int, Int> {
  Stage { contract, state, step, make_item: itself, origins: only_itself }
}

fn itself(number: Int) -> Int { number }
fn only_itself(number: Int) -> List<Int> { [number] }

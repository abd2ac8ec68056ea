// README.md's relay.
import demand { Contract, Input, Output, Stage }

// Passes every signal on, until the stream is over.
pub data Relay { is_done: Bool = false }

pub fn Relay.step(edit self, input: Input<Int>) -> List<Output<Int>> {
  if @is_done { return [] }
  @is_done = input is :cancel | :complete | :error
  match input {
    :start | :tick => []
    :request(amount) => [:request(amount)]
    :cancel => [:cancel]
    :item(number) => [:item(number)]
    :complete => [:complete]
    :error => [:error]
  }
}

pub fn Relay.stage(self) -> Stage<Relay, Int, Int> {
  demand.number_stage(Contract { buffer_size: 0 }, self, Relay.step)
}

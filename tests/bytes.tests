// A relay of bytes, whose `make_item` has no item for a number above 255.
import demand { Contract, Input, Options, Output, Stage }

data Relay { is_done: Bool = false }

fn Relay.step(edit self, input: Input<u8>) -> List<Output<u8>> {
  if @is_done { return [] }
  @is_done = input is :cancel | :complete | :error
  match input {
    :start | :tick => []
    :request(amount) => [:request(amount)]
    :cancel => [:cancel]
    :item(byte) => [:item(byte)]
    :complete => [:complete]
    :error => [:error]
  }
}

fn to_byte(number: Int) -> u8 { u8(number) }
fn value_of(byte: u8) -> List<Int> { [byte] }

fn Relay.stage(self) -> Stage<Relay, u8, u8> {
  Stage {
    contract: Contract { buffer_size: 0 },
    state: self,
    step: Relay.step,
    make_item: to_byte,
    origins: value_of,
  }
}

test "a relay of bytes passes with a reach of 255" {
  expect demand.check(Relay {}.stage(), Options { demand_reach: 255 }).outcome() == :passed
}

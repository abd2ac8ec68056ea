// Correct stages with no buffer, which differ in what they do with an item.
import demand { Input, Output, unbounded }

pub type Keeps = everything | odd_only | first_two | drop_excess
pub data Sieve { kind: Keeps, wanted: Int = 0, is_done: Bool = false }

pub fn Sieve.step(edit self, input: Input<Int>) -> List<Output<Int>> {
  if @is_done { return [] }
  @is_done = input is :cancel | :complete | :error
  match (@kind, input) {
    (:drop_excess, :start) => [:request(unbounded)]
    (_, :start | :tick) => []
    (_, :request(amount)) => {
      @wanted = @wanted.checked_add(amount) else unbounded
      [:request(amount)]
    }
    (:drop_excess, :item(_)) if @wanted == 0 => []
    (:odd_only, :item(number)) if number % 2 == 0 => [:request(1)]
    (:first_two, :item(2)) => {
      @is_done = true
      [:item(2), :complete, :cancel]
    }
    (_, :item(number)) => {
      @wanted -= 1
      [:item(number)]
    }
    (_, :cancel) => [:cancel]
    (_, :complete) => [:complete]
    (_, :error) => [:error]
  }
}

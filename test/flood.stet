// A stage whose long runs go over the default limit on outputs, which takes millions of events.
import demand { Contract, Input, Output, Promises, unbounded }

const copies = 1000

// Delivers each item many times, and only fetches the next when it's needed.
data Repeater {
  item: Int = 0,
  copies_left: Int = 0,
  wanted: Int = 0,
  is_awaiting: Bool = false,
  is_draining: Bool = false,
  is_done: Bool = false,
}

fn Repeater.step(edit self, input: Input<Int>) -> List<Output<Int>> {
  if @is_done { return [] }
  @is_done = input is :cancel | :error
  match input {
    :start | :tick => {}
    :request(amount) => @wanted = @wanted.checked_add(amount) else unbounded
    :cancel => return [:cancel]
    :item(number) => {
      @item = number
      @copies_left = copies
      @is_awaiting = false
    }
    :complete => @is_draining = true
    :error => return [:error]
  }

  count = min(@wanted, @copies_left)
  @wanted -= count
  @copies_left -= count
  var outputs = List.filled(count, Output<Int>.item(@item))
  if @copies_left > 0 { return outputs }
  if @is_draining {
    @is_done = true
    outputs.push(:complete)
  } else if @wanted > 0 and not @is_awaiting {
    @is_awaiting = true
    outputs.push(:request(1))
  }

  outputs
}

fn main() -> u8 {
  contract = Contract { buffer_size: 1, promises: Promises { no_duplicates: false } }
  report = demand.check(demand.number_stage(contract, Repeater {}, Repeater.step))
  text = "{report}"
  Console.print(text)
  is_noted = text.contains("A long run ended at `limits.outputs` after 3,997 items")
  if report.outcome() == :passed and is_noted { 0 } else { 1 }
}

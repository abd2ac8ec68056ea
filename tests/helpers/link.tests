// A correct stage that takes time to deliver.
import demand { Input, Output }
import ./buffer { Buffer }

// A buffer whose outputs are in flight for a while. One item arrives every `period` ticks.
pub data Link {
  buffer: Buffer = Buffer {},
  period: Size = 1,
  ticks: Int = 0,
  wire: Deque<Output<Int>> = Deque(),
}

// At a cancel, all but `unrecalled` of the items in flight are taken off the wire.
pub fn Link.step(edit self, input: Input<Int>, unrecalled: Size) -> List<Output<Int>> {
  for output in @buffer.step(input) { @wire.push_back(output) }
  if input is :cancel {
    var items = 0
    @wire.retain(output => {
      if output is not :item(_) { return true }
      items += 1
      items <= unrecalled
    })
  }

  if input is not :tick { return [] }
  @ticks += 1
  if @ticks % @period != 0 { return [] }
  var outputs = List<Output<Int>>()
  while @wire.pop_front() is some(output) {
    outputs.push(output)
    if output is :item(_) { break }
  }

  outputs
}

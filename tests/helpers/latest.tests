// A correct stage that takes all that its source has, and keeps only the latest item.
import demand { Contract, Input, Output, Promises, Stage, unbounded }
import ./buffer { Buffer }

pub fn keeps_latest(edit buffer: Buffer, input: Input<Int>) -> List<Output<Int>> {
  if input is :start { return [:request(unbounded)] }
  if input is :item(_) { buffer.queue = Deque() }
  buffer.step(input).filter(output => output is not :request(_))
}

pub fn latest() -> Stage<Buffer, Int, Int> {
  contract = Contract { buffer_size: 1, promises: Promises { no_loss: false } }
  demand.number_stage(contract, Buffer {}, keeps_latest)
}

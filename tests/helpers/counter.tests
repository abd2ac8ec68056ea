// A correct stage with no source.
import demand { Contract, Input, Output, Stage, unbounded }

// Counts up to `last`, one number in each tick.
pub data Counter {
  last: Int,
  ends_a_tick_later: Bool = false,
  count: Int = 0,
  wanted: Int = 0,
  is_done: Bool = false,
}

pub fn Counter.stage(self) -> Stage<Counter, Int, Int> {
  demand.number_stage(Contract.without_source(), self, Counter.step)
}

pub fn Counter.step(edit self, input: Input<Int>) -> List<Output<Int>> {
  if input is :request(amount) { @wanted = @wanted.checked_add(amount) else unbounded }
  if input is :cancel { @is_done = true }
  if input is not :tick or @is_done or @wanted == 0 { return [] }
  @is_done = @count >= @last
  if @is_done { return [:complete] }
  @wanted -= 1
  @count += 1
  @is_done = @count == @last and not @ends_a_tick_later
  if @is_done { [:item(@count), :complete] } else { [:item(@count)] }
}

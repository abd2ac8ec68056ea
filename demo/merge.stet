// README.md's merge of two sources.
import demand { JoinInput, JoinOutput, Origin, unbounded }

// Holds at most one item of each source, and delivers the oldest first.
pub data Merge {
  running: List<Int> = [1, 2],
  held: Deque<Origin> = Deque(),
  wanted: Int = 0,
  is_done: Bool = false,
}

pub fn Merge.step(edit self, input: JoinInput<Origin>) -> List<JoinOutput<Origin>> {
  if @is_done { return [] }
  if input is :complete(ended) | :error(ended) { @running.retain(source => source != ended) }
  match input {
    :start => return @running.map(source => JoinOutput<Origin>.request(source, 1))
    :tick | :complete(_) => {}
    :request(amount) => @wanted = @wanted.checked_add(amount) else unbounded
    :item(_, item) => @held.push_back(item)
    :cancel => return @stop()
    :error(_) => return @stop() + [:error]
  }

  var outputs = List<JoinOutput<Origin>>()
  while @wanted > 0 and @held.pop_front() is some(item) {
    @wanted -= 1
    outputs.push(:item(item))
    if @running.has(item.source) { outputs.push(:request(item.source, 1)) }
  }

  if @running.is_empty() and @held.size == 0 { outputs + @stop() + [:complete] } else { outputs }
}

fn Merge.stop(edit self) -> List<JoinOutput<Origin>> {
  @is_done = true
  @running.map(source => JoinOutput<Origin>.cancel(source))
}

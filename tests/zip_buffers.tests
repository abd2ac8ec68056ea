// Zips that read ahead, and so hold the most while just one of their sources is silent.
// The races are too short to fill these buffers, and would take most of the time.
import demand { Contract, Join, JoinInput, JoinOutput, Options, Origin, Promises, unbounded }
import ./helpers/rows { Row, row_join }
import ./helpers/searches { no_races_or_reach }

// Keeps the smaller of its `window` and the unmet demand requested or held.
data Lane {
  window: Int,
  queue: Deque<Origin> = Deque(),
  expected: Int = 0,
  has_ended: Bool = false,
}

data EagerZip { lanes: List<Lane>, wanted: Int = 0, is_done: Bool = false }

fn EagerZip.step(edit self, input: JoinInput<Origin>) -> List<JoinOutput<Row>> {
  if @is_done { return [] }
  if input is :complete(source) | :error(source) { @lanes[source - 1].has_ended = true }
  match input {
    :start | :tick | :complete(_) => {}
    :request(amount) => @wanted = @wanted.checked_add(amount) else unbounded
    :cancel => return @stop()
    :item(source, item) => {
      @lanes[source - 1].expected -= 1
      @lanes[source - 1].queue.push_back(item)
    }
    :error(_) => return @stop() + [:error]
  }

  var outputs = List<JoinOutput<Row>>()
  if @lanes.all(lane => lane.queue.size > 0) {
    var row = Row()
    for edit lane in @lanes {
      row.push(lane.queue.pop_front() else panic("it has an item"))
    }

    @wanted -= 1
    outputs.push(:item(row))
  }

  if @lanes.any(lane => lane.has_ended and lane.queue.size == 0) {
    return outputs + @stop() + [:complete]
  }

  for at, edit lane in @lanes {
    room = min(@wanted, lane.window) - lane.queue.size - lane.expected
    if lane.has_ended or room == 0 { continue }
    lane.expected += room
    outputs.push(:request(at + 1, room))
  }

  outputs
}

fn EagerZip.stop(edit self) -> List<JoinOutput<Row>> {
  @is_done = true
  List.filled_by(@lanes.size, at => JoinOutput<Row>.cancel(at + 1))
}

fn eager_zip(windows: [Int], buffer_size: Size) -> Join<EagerZip, Origin, Row> {
  promises = Promises { no_starvation: false }
  contract = Contract { buffer_size, completes_after: :any, promises }
  row_join(
    windows.size,
    contract,
    EagerZip { lanes: windows.map(window => Lane { window }) },
    EagerZip.step,
  )
}

test "a zip that reads 64 ahead needs a buffer of 64 for each source but one" {
  set_time_limit(120s)
  (sources, buffer_size) = each((3, 65), (3, 127), (3, 128), (4, 66), (4, 191), (4, 192))
  report = demand.check_join(eager_zip(List.filled(sources, 64), buffer_size), no_races_or_reach)
  if buffer_size == 64 * (sources - 1) {
    expect report.outcome() == :passed
  } else {
    expect report.failures() == [:within_buffer]
  }
}

type Window = Int where 1 <= it <= 12
type Windows = List<Window> where 2 <= it.size <= 3

test "a zip passes with a buffer of just what it can hold, whichever source that waits for" (
  windows: Windows,
  is_too_small: Bool,
) {
  most = windows.sum() - (windows.min() else panic("it has sources"))
  join = eager_zip(windows, if is_too_small { most - 1 } else { most })
  report = demand.check_join(join, Options { ..no_races_or_reach, extra_items: 1 })
  expect report.failures() == if is_too_small { [:within_buffer] } else { [] }
}

test "what one source is further ahead by is drawn out too" {
  set_time_limit(120s)
  join = each(eager_zip([1, 20, 30], 49), eager_zip([30, 20, 25, 1], 74))
  expect demand.check_join(join, no_races_or_reach).failures() == [:within_buffer]
}

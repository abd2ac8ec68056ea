// The whole suite, on generated joins: correct ones of many shapes, and ones with a random slip.
import demand {
  Contract, Ending, Join, JoinInput, JoinOutput, Obligation, Options, Origin, Promises, unbounded,
}
import sim
import ./helpers/rows { Row, row_join }

const small_for_joins = Options {
  extra_items: 4,
  race_depth: 1,
  random_races: 20,
  demand_reach: 20,
}

type Few = Int where 0 <= it <= 2
type Several = Int where 1 <= it <= 3
type Sources = Int where 2 <= it <= 3
type Kind = merge | concat | eager_concat | zip

// The choices that are left to a correct join.
data Shape {
  kind: Kind,
  capacity: Several,  // For each source.
  keeps_every: Several,
  limit: Several?,  // It cancels its sources once it has delivered this many.
  delay: Few,       // With a delay, it only acts once in that many ticks.
  allowance: Few,
  rejects_zero: Bool,
  holds_errors: Bool,
  ends_on_demand: Bool,
}

fn Shape.contract(self, sources: Int) -> Contract {
  Contract {
    buffer_size: @capacity * if @kind == :concat { 1 } else { sources },
    cancel_allowance: @allowance,
    max_delay: @delay,
    zero_request: if @rejects_zero { :rejected } else { :ignored },
    promises: Promises {
      no_loss: @keeps_every == 1 and @limit is none,
      no_starvation: @kind == :merge,
    },
    completes_after: if @kind == :zip { :any } else { :all },
  }
}

data Lane { queue: Deque<Origin> = Deque(), expected: Int = 0, has_ended: Bool = false }

fn Lane.is_spent(self) -> Bool { @has_ended and @queue.size == 0 }

data Joiner {
  shape: Shape,
  lanes: List<Lane>,
  wanted: Int = 0,
  delivered: Int = 0,
  ticks: Int = 0,
  ending: Ending = :complete,
  has_released: Bool = false,
  is_canceled: Bool = false,
  is_done: Bool = false,
}

fn Joiner.step(edit self, input: JoinInput<Origin>) -> List<JoinOutput<Row>> {
  if @is_done { return [] }
  if input == :request(0) and @shape.rejects_zero {
    @is_done = true
    return [JoinOutput<Row>.error] + @release()
  }

  if not @is_canceled { @absorb(input) }
  if @shape.delay == 0 { return @act() }
  if input is not :tick { return [] }
  @ticks += 1
  if @ticks % @shape.delay == 0 { @act() } else { [] }
}

fn Joiner.absorb(edit self, input: JoinInput<Origin>) {
  match input {
    :start | :tick => {}
    :request(amount) => @wanted = @wanted.checked_add(amount) else unbounded
    :cancel => {
      @is_canceled = true
      @wanted = min(@wanted, @shape.allowance)
    }
    :item(source, item) => {
      @lanes[source - 1].expected -= 1
      if item.number % @shape.keeps_every == 0 { @lanes[source - 1].queue.push_back(item) }
    }
    :complete(source) => @lanes[source - 1].has_ended = true
    :error(source) => {
      @lanes[source - 1].has_ended = true
      if not @has_released { @ending = :error }
    }
  }
}

fn Joiner.act(edit self) -> List<JoinOutput<Row>> {
  var outputs = List<JoinOutput<Row>>()
  while @wanted > 0 and not @is_over() and @next_row() is some(row) {
    outputs.push(:item(row))
    @wanted -= 1
    @delivered += 1
  }

  if not @is_canceled and not @is_over() { return outputs + @refill() }
  outputs.append(@release())
  @is_done = @is_canceled or @wanted > 0 or not @shape.ends_on_demand
  if @is_done and not @is_canceled {
    outputs.push(if @ending == :error { :error } else { :complete })
  }

  outputs
}

fn Joiner.is_over(self) -> Bool {
  @has_released
    or @shape.limit == @delivered
    or (@ending == :error and not @shape.holds_errors)
    or if @shape.kind == :zip { @lanes.any(Lane.is_spent) } else { @lanes.all(Lane.is_spent) }
}

fn Joiner.current(self) -> Size? { @lanes.find_where(lane => not lane.is_spent()) }

fn Joiner.next_row(edit self) -> Row? {
  if @shape.kind == :zip {
    if @lanes.any(lane => lane.queue.size == 0) { return none }
    var row = Row()
    for edit lane in @lanes { row.push(try lane.queue.pop_front()) }
    return row
  }

  at = try if @shape.kind == :merge {
    @lanes.find_last_where(lane => lane.queue.size > 0)
  } else {
    @current()
  }

  [try @lanes[at].queue.pop_front()]
}

fn Joiner.refill(edit self) -> List<JoinOutput<Row>> {
  var requests = List<JoinOutput<Row>>()
  current = @current()
  for at, edit lane in @lanes {
    room = @shape.capacity - lane.queue.size - lane.expected
    if lane.has_ended or room == 0 or (@shape.kind == :concat and current != at) { continue }
    requests.push(:request(at + 1, room))
    lane.expected += room
  }

  requests
}

fn Joiner.release(edit self) -> List<JoinOutput<Row>> {
  var cancels = List<JoinOutput<Row>>()
  if replace(edit @has_released, true) { return cancels }
  for at, lane in @lanes {
    if not lane.has_ended { cancels.push(:cancel(at + 1)) }
  }

  cancels
}

fn Shape.join(self, sources: Int) -> Join<Joiner, Origin, Row> {
  state = Joiner { shape: self, lanes: List.filled(sources, Lane {}) }
  row_join(sources, @contract(sources), state, Joiner.step)
}

test "a join that keeps its contract is never accused" (shape: Shape, sources: Sources, seed: Int) {
  expect demand.check_join(shape.join(sources), Options { ..small_for_joins, seed }).failures()
    == []
}

fn plain(kind: Kind) -> Shape {
  Shape {
    kind,
    capacity: 2,
    keeps_every: 1,
    limit: none,
    delay: 2,
    allowance: 1,
    rejects_zero: true,
    holds_errors: true,
    ends_on_demand: true,
  }
}

test "each kind can pass, with four sources" {
  set_time_limit(120s)
  expect demand.check_join(plain(each(Kind.all)).join(4), small_for_joins).outcome() == :passed
}

fn Joiner.step_within(edit self, input: JoinInput<Origin>, largest: Int) -> List<JoinOutput<Row>> {
  if input is :request(amount) and amount > largest { panic("too large a request") }
  @step(input)
}

test "each kind can pass with a largest request, and is given none larger" {
  set_time_limit(120s)
  largest = each(1, 100, 1 << 40)
  var join = Join { ..plain(each(Kind.all)).join(2), step: Joiner.step_within(_, _, largest) }
  join.contract.largest_request = largest
  expect demand.check_join(join, small_for_joins).outcome() == :passed
}

fn keeps_running(
  edit joiner: Joiner,
  input: JoinInput<Origin>,
  source: Int,
) -> List<JoinOutput<Row>> {
  joiner.step(input).filter(output => output != :cancel(source))
}

test "a join that leaves any one source running fails" (shape: Shape, sources: Sources, pick: u8) {
  join = Join { ..shape.join(sources), step: keeps_running(_, _, 1 + Int(pick) % sources) }
  expect demand.check_join(join, small_for_joins).failures().has(:releases_source)
}

// Passes on one source's items as they come, whatever the demand and even after its ending.
fn leaks(edit joiner: Joiner, input: JoinInput<Origin>, source: Int) -> List<JoinOutput<Row>> {
  if input is :start {
    return [JoinOutput<Row>.request(source, 1)] + joiner.step(input)
  }

  if input is :item(from, item) and from == source { [:item([item])] } else { joiner.step(input) }
}

test "so does one that leaks any one source's items, and each breach can be replayed" (
  shape: Shape,
  sources: Sources,
  pick: u8,
) {
  join = Join { ..shape.join(sources), step: leaks(_, _, 1 + Int(pick) % sources) }
  report = demand.check_join(join, small_for_joins)
  expect report.failures().has(:within_demand)

  // One that holds errors may never end while the leaking source can still send.
  expect report.failures().has(:single_ending) or shape.holds_errors
  for obligation in report.failures() {
    expect report.verdict(obligation) is :failed(breach)
      and demand.play_join(join, breach.scenario.moves) == breach.timeline
  }
}

fn make_item_but(item: Origin, unlucky: Int) -> Origin {
  if item.number == unlucky { panic("an unlucky number") }
  item
}

fn members_but(row: Row, unlucky: Origin) -> List<Origin> {
  if row.has(unlucky) { panic("an unlucky item") }
  copy row
}

test "a panic in make_item or origins is never blamed on a join, and never passes" (
  shape: Shape,
  sources: Sources,
  unmade: Several?,
  unknown: Several?,
) {
  // After a panic in `origins`, each source's in `make_item` is found in a trial. Both then come
  // again in the run that's played to show it.
  sim.allow_panics(1 + 3 * sources)
  var join = shape.join(sources)
  if unmade is some(number) { join.make_item = make_item_but(_, 3 * number) }
  if unknown is some(number) { join.origins = members_but(_, Origin(2, number)) }
  report = demand.check_join(join, small_for_joins)
  expect report.failures() == []
  expect (report.verdict(:no_crash) == :unfinished) == (sim.panic_count() > 0)
}

test "a panic in make_item comes once for each source, and the report names the first" {
  sim.allow_panics(3)
  report = demand.check_join(
    Join { ..plain(:merge).join(3), make_item: make_item_but(_, 5) },
    small_for_joins,
  )
  expect sim.panic_count() == 3
  expect "{report}".contains("`make_item` panicked on the number 5 of source 1\n")
  expect Obligation.all.all(obligation => report.verdict(obligation) == :unfinished)
}

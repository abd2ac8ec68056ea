// Stages whose items depend on the time, so that two runs only compare if they had the same ticks.
import demand { Contract, Input, Obligation, Options, Output, Promises, unbounded }
import /demo/relay as readme_relay { Relay }
import ./helpers/buffer { Buffer }
import ./helpers/latest { latest }
import ./helpers/link { Link }
import ./helpers/searches { no_races, races_of_two }

type Shortcut = at_once_if_unbounded | at_a_zero

// Drops any item that comes fewer than `period` ticks after the last one that it kept.
data Throttle {
  period: Int,
  shortcut: Shortcut? = none,
  ticks_to_wait: Int = 0,
  held: Int? = none,
  wanted: Int = 0,
  is_draining: Bool = false,
  is_done: Bool = false,
}

fn Throttle.step(edit self, input: Input<Int>) -> List<Output<Int>> {
  if @is_done { return [] }
  @is_done = input is :cancel | :error
  match input {
    :start => return [:request(1)]
    :tick => @ticks_to_wait -= 1
    :request(0) if @shortcut != :at_a_zero => return []
    :request(amount) => @wanted = @wanted.checked_add(amount) else unbounded
    :cancel => return [:cancel]
    :item(_) if @ticks_to_wait > 0 => return [:request(1)]
    :item(number) => {
      @held = number
      @ticks_to_wait = @period
      if @shortcut != :at_once_if_unbounded or @wanted != unbounded { return [] }
    }
    :complete => @is_draining = true
    :error => return [:error]
  }

  var outputs = List<Output<Int>>()
  if @wanted > 0 and @held.take() is some(number) {
    if @wanted != unbounded { @wanted -= 1 }
    outputs = [:item(number), :request(1)]
  }

  @is_done = @is_draining and @held is none
  if @is_done { outputs.push(:complete) }
  outputs
}

const lossy = Contract { buffer_size: 1, promises: Promises { no_loss: false } }

test "a throttle passes, whether or not it takes a shortcut" {
  set_time_limit(120s)
  shortcut = each(none, some(Shortcut.at_once_if_unbounded), some(Shortcut.at_a_zero))
  stage = demand.number_stage(lossy, Throttle { period: each(5, 9, 13), shortcut }, Throttle.step)
  expect demand.check(stage).outcome() == :passed
}

// Answers each request above zero with a value of its own, and relays the rest.
fn greets(edit relay: Relay, input: Input<Int>) -> List<Output<Int>> {
  if relay.is_done or input is not :request(amount) or amount == 0 { return relay.step(input) }
  [:item(0), :request(amount - 1)]
}

test "a stage isn't blamed for being given more requests than its control" {
  contract = Contract {
    buffer_size: 0,
    promises: Promises { in_order: false, no_duplicates: false, no_invention: false },
    largest_request: each(255, 2_147_483_647),
  }

  expect demand.check(demand.number_stage(contract, Relay {}, greets)).outcome() == :passed
}

type Period = Int where 0 <= it <= 13
type Copies = Int where 1 <= it <= 30
type Delay = Int where 0 <= it <= 4

// When a throttle delivers is up to it, so long as it's within the contract's four ticks.
data Habits {
  period: Period,
  copies: Copies,
  delay: Delay,  // Before each copy.
  delay_if_enormous: Delay,
  hurries_at_zero: Bool,
  abandons_at_completion: Bool,
}

// Delivers copies of the latest item that it kept, until another takes its place.
data Repeater {
  habits: Habits,
  wraps: Bool,
  period_if_enormous: Int? = none,
  ticks_to_wait: Int = 0,
  idle_ticks: Int = 0,
  latest: Int = 0,
  copies_left: Int = 0,
  wanted: Int = 0,
  is_draining: Bool = false,
  is_done: Bool = false,
}

fn Repeater.step(edit self, input: Input<Int>) -> List<Output<Int>> {
  if @is_done { return [] }
  @is_done = input is :cancel | :error
  delay = if @wanted > 1 << 30 { @habits.delay_if_enormous } else { @habits.delay }
  match input {
    :start => return [:request(unbounded)]
    :tick => {
      @ticks_to_wait -= 1
      @idle_ticks += 1
    }
    :request(0) => if @habits.hurries_at_zero { @idle_ticks = delay }
    :request(amount) if @wraps => @wanted = max(Int(i32.wrap(@wanted +% amount)), 0)
    :request(amount) => @wanted = @wanted.checked_add(amount) else unbounded
    :cancel => return [:cancel]
    :item(_) if @ticks_to_wait > 0 => {}
    :item(number) => {
      @latest = number
      @copies_left = @habits.copies
      @ticks_to_wait = @habits.period
      if @wanted > 1 << 30 and @period_if_enormous is some(period) { @ticks_to_wait = period }
      @idle_ticks = 0
    }
    :complete => {
      @is_draining = true
      if @habits.abandons_at_completion { @copies_left = 0 }
    }
    :error => return [:error]
  }

  var outputs = List<Output<Int>>()
  while @wanted > 0 and @copies_left > 0 and @idle_ticks >= delay {
    @wanted -= 1
    @copies_left -= 1
    @idle_ticks = 0
    outputs.push(:item(@latest))
  }

  @is_done = @is_draining and @copies_left == 0
  if @is_done { outputs.push(:complete) }
  outputs
}

const short_streams = Options { ..no_races, extra_items: 8, demand_reach: 100 }

fn failures(repeater: Repeater) -> List<Obligation> {
  contract = Contract {
    buffer_size: 1,
    promises: Promises { no_loss: false, no_duplicates: false },
  }

  demand.check(demand.number_stage(contract, repeater, Repeater.step), short_streams).failures()
}

test "a stage is blamed just if it miscounts, whenever it chooses to deliver" (
  habits: Habits,
  wraps: Bool,
) {
  found = failures(Repeater { habits, wraps })
  if wraps { expect found.has(:no_overflow) } else { expect found == [] }
}

const leisurely = Habits {
  period: 0,
  copies: 10,
  delay: 4,
  delay_if_enormous: 0,
  hurries_at_zero: false,
  abandons_at_completion: true,
}

test "a stage may take far longer over an item than a pause lasts" {
  expect failures(Repeater { habits: leisurely, wraps: false }) == []
}

test "a stage that always delivers at one pace is blamed for a difference that a slow pace hides" {
  habits = Habits { ..leisurely, period: 10, copies: 1, delay_if_enormous: 4 }
  expect failures(Repeater { habits, wraps: false, period_if_enormous: 14 }) == [:no_overflow]
}

// Delivers a 0 in each tick in which there's demand, and passes its source's items on as well. It
// may lose them all once its demand is enormous.
data Heartbeat { loses_items: Bool, wanted: Int = 0, relay: Relay = Relay {} }

fn Heartbeat.step(edit self, input: Input<Int>) -> List<Output<Int>> {
  if @relay.is_done { return [] }
  match input {
    :start => return [:request(unbounded)]
    :request(amount) => @wanted = @wanted.checked_add(amount) else unbounded
    :item(_) if @loses_items and @wanted > 1 << 30 => {}
    :tick | :item(_) if @wanted > 0 => {
      @wanted -= 1
      return [:item(if input is :item(number) { number } else { 0 })]
    }
    :tick | :item(_) => {}
    else => return @relay.step(input)
  }

  []
}

test "a stage that's never idle is still judged" {
  loses_items = each(false, true)
  promises = Promises { in_order: false, no_duplicates: false, no_loss: false, no_invention: false }
  contract = Contract { buffer_size: 0, promises }
  report = demand.check(
    demand.number_stage(contract, Heartbeat { loses_items }, Heartbeat.step),
    short_streams,
  )
  expect report.failures() == if loses_items { [:no_overflow] } else { [] }
}

// Fetches one item in a tick, unless the subscriber takes everything.
fn fast_path(edit link: Link, input: Input<Int>) -> List<Output<Int>> {
  var outputs = link.step(input, 0)
  if input == :request(unbounded) and not link.buffer.is_done { outputs.push(:request(unbounded)) }
  outputs
}

test "an unbounded request may make a stage read its source faster" {
  link = Link { buffer: Buffer { capacity: 1 } }
  stage = demand.number_stage(Contract { buffer_size: none }, link, fast_path)
  expect demand.check(stage, races_of_two).outcome() == :passed
}

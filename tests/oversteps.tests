// Stages that go just one item past a limit that they declare, and only in one kind of situation.
import demand { Contract, Input, Obligation, Options, Output, Promises, Stage, unbounded }
import ./helpers/searches { no_races, races_of_two }

type Appetite = no_demand | bounded | enormous

type Overstep =
  | holds_one_more(Appetite)
  | drops_one_more  // It fetches an item that it has no room for.
  | lets_one_more_through(Situation)

// What a cancel finds.
data Situation { is_enormous: Bool = false, ending: demand.Ending? = none }

// Keeps some of its source's items, and delivers copies of those, one in each tick.
data Pipe {
  buffer_size: Size,
  allowance: Size = 0,
  keeps_every: Int = 1,
  copies: Int = 1,
  overstep: Overstep? = none,
  queue: Deque<Int> = Deque(),
  copies_sent: Int = 0,
  wanted: Int = 0,
  expected: Int = 0,
  ending: demand.Ending? = none,
  is_canceled: Bool = false,
  is_done: Bool = false,
}

fn Pipe.stage(self) -> Stage<Pipe, Int, Int> {
  promises = Promises { no_loss: @keeps_every == 1, no_duplicates: @copies == 1 }
  contract = Contract { buffer_size: @buffer_size, cancel_allowance: @allowance, promises }
  demand.number_stage(contract, self, Pipe.step)
}

fn Pipe.step(edit self, input: Input<Int>) -> List<Output<Int>> {
  if @is_done or (@is_canceled and input is :request(_) | :cancel) { return [] }
  var outputs = List<Output<Int>>()
  match input {
    :start => {}
    :tick => if @wanted > 0 and not @queue.is_empty() { outputs.push(:item(@next_copy())) }
    :request(amount) => @wanted = @wanted.checked_add(amount) else unbounded
    :cancel => {
      situation = Situation { is_enormous: @appetite() == :enormous, ending: @ending }
      extra = if @overstep == :lets_one_more_through(situation) { 1 } else { 0 }
      @wanted = min(@wanted, @allowance + extra)
      @is_canceled = true
      outputs.push(:cancel)
    }
    :item(number) => {
      @expected -= 1
      is_dropped = @overstep == :drops_one_more and @queue.size == @buffer_size
      if number % @keeps_every == 0 and not is_dropped { @queue.push_back(number) }
    }
    :complete => @ending = :complete
    :error => @ending = :error
  }

  if @ending is some(ending) {
    @is_done = @queue.is_empty()
    if @is_done {
      outputs.push(if ending == :complete { :complete } else { :error })
    }
  } else if @room() > 0 {
    outputs.push(:request(@room()))
    @expected += @room()
  }

  outputs
}

fn Pipe.next_copy(edit self) -> Int {
  number = @queue[0]
  @wanted -= 1
  @copies_sent = (@copies_sent + 1) % @copies
  if @copies_sent == 0 { _ = @queue.pop_front() }
  number
}

fn Pipe.room(self) -> Int {
  is_greedy = @overstep == :drops_one_more or @overstep == :holds_one_more(@appetite())
  @buffer_size - @queue.size - @expected + if is_greedy { 1 } else { 0 }
}

fn Pipe.appetite(self) -> Appetite {
  if @wanted == 0 { :no_demand } else if @wanted < 1 << 62 { :bounded } else { :enormous }
}

fn failures(pipe: Pipe) -> List<Obligation> { demand.check(pipe.stage(), races_of_two).failures() }

test "an allowance is outrun under an unbounded request, and after the source has ended" {
  situation = each(Situation { is_enormous: true }, Situation { ending: :complete })
  overstep = Overstep.lets_one_more_through(situation)
  expect failures(Pipe { buffer_size: 100, allowance: 64, overstep }) == [:stops_on_cancel]
}

test "a buffer is overfilled under an unbounded request" {
  expect failures(Pipe { buffer_size: 200, overstep: :holds_one_more(:enormous) })
    == [:within_buffer]
}

test "a filter's allowance is outrun" {
  overstep = Overstep.lets_one_more_through(Situation {})
  expect failures(Pipe { buffer_size: 1, allowance: 16, keeps_every: 10, overstep })
    == [:stops_on_cancel]
}

test "a filter's buffer is overfilled" {
  overstep = Overstep.holds_one_more(:no_demand)
  expect failures(Pipe { buffer_size: 32, keeps_every: 10, overstep }) == [:within_buffer]
}

test "a stage that makes many items of each is drained far enough to show a loss" {
  expect failures(Pipe { buffer_size: 100, copies: 30, overstep: :drops_one_more }) == [:no_loss]
}

type Limit = Int where 1 <= it <= 40
type Ratio = Int where 1 <= it <= 8

// The reach is enough for one item past the largest limit, at the largest ratio.
const just_far_enough = Options { ..no_races, extra_items: 1, demand_reach: 400 }

test "a stage fails exactly the limit that it oversteps, whatever its shape" (
  overstep: Overstep?,
  limit: Limit,
  keeps_every: Ratio,
  copies: Ratio,
) {
  pipe = Pipe { buffer_size: limit, allowance: limit - 1, keeps_every, copies, overstep }
  broken: List<Obligation> = match overstep {
    some(:holds_one_more(_)) => [:within_buffer]
    some(:lets_one_more_through(_)) => [:stops_on_cancel]
    some(:drops_one_more) if keeps_every == 1 => [:no_loss]
    some(:drops_one_more) | none => []  // A filter may drop what it likes.
  }

  expect demand.check(pipe.stage(), just_far_enough).failures() == broken
}

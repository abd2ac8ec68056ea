// Everyday stages: a range, the last item, the first few, filters and a counter.
import demand { Contract, Input, Obligation, Output, Promises, Report, Stage, unbounded }
import ./helpers/counter { Counter }
import ./helpers/searches { races_of_two }
import ./helpers/sieve { Keeps, Sieve }

fn unexercised(report: Report) -> List<Obligation> {
  Obligation.all.filter(obligation => report.verdict(obligation) == :unexercised)
}

// Answers each request at once from the numbers 1 to 10, so a cancel never finds unmet demand.
data OneToTen { ignores_cancel: Bool = false, count: Int = 0, is_done: Bool = false }

fn OneToTen.stage(self) -> Stage<OneToTen, Int, Int> {
  demand.number_stage(Contract.without_source(), self, OneToTen.step)
}

fn OneToTen.step(edit self, input: Input<Int>) -> List<Output<Int>> {
  if input is :cancel and not @ignores_cancel { @is_done = true }
  if @is_done { return [] }
  :request(amount) = input else return []
  var outputs = List<Output<Int>>()
  while outputs.size < amount and @count < 10 {
    @count += 1
    outputs.push(:item(@count))
  }

  @is_done = @count == 10
  if @is_done { outputs.push(:complete) }
  outputs
}

test "a range passes, unless it ignores a cancel" {
  expect demand.check(OneToTen { ignores_cancel: true }.stage()).failures() == [:stops_on_cancel]
  expect demand.check(OneToTen {}.stage()).outcome() == :passed
}

type LastFault = carries_on_after_cancel | drops_every_item

// Delivers only its source's last item, so it never delivers before a cancel that finds it open.
data Last {
  fault: LastFault? = none,
  newest: Int? = none,
  is_wanted: Bool = false,
  is_draining: Bool = false,
  is_done: Bool = false,
}

fn Last.stage(self) -> Stage<Last, Int, Int> {
  promises = Promises { no_loss: false, in_order: false }
  demand.number_stage(Contract { buffer_size: 1, promises }, self, Last.step)
}

fn Last.step(edit self, input: Input<Int>) -> List<Output<Int>> {
  if @is_done { return [] }
  match input {
    :start => return [:request(unbounded)]
    :tick => {}
    :request(amount) => if amount > 0 { @is_wanted = true }
    :cancel => {
      @is_done = @fault != :carries_on_after_cancel
      return [:cancel]
    }
    :item(number) => if @fault != :drops_every_item { @newest = number }
    :complete => @is_draining = true
    :error => {
      @is_done = true
      return [:error]
    }
  }

  @is_done = @is_draining and (@is_wanted or @newest is none)
  if not @is_done { return [] }
  if @newest is some(number) { [:item(number), :complete] } else { [:complete] }
}

test "the last item passes, unless it carries on after a cancel" {
  expect demand.check(Last { fault: :carries_on_after_cancel }.stage()).failures()
    == [:stops_on_cancel]
  expect demand.check(Last {}.stage()).outcome() == :passed
}

test "a last item that's always dropped shows nothing of the cancel or the buffer" {
  report = demand.check(Last { fault: :drops_every_item }.stage())
  expect report.outcome() == :inconclusive
  expect unexercised(report).has(:stops_on_cancel) and unexercised(report).has(:within_buffer)
}

type FirstFault = completes_at_error | cancels_and_completes_at_error | never_ends_after_its_cancel

// Fetches `count` items, cancels its source, and delivers them on demand.
data First {
  count: Size = 2,
  fault: FirstFault? = none,
  queue: Deque<Int> = Deque(),
  wanted: Int = 0,
  has_all: Bool = false,
  is_draining: Bool = false,
  is_done: Bool = false,
}

fn First.stage(self, buffer_size: Size = 2) -> Stage<First, Int, Int> {
  promises = Promises { no_loss: false, in_order: @count > 1 }
  demand.number_stage(Contract { buffer_size, promises }, self, First.step)
}

fn First.step(edit self, input: Input<Int>) -> List<Output<Int>> {
  if @is_done or (@has_all and input is :item(_) | :complete | :error) { return [] }
  @is_done = input is :cancel | :error
  var outputs = List<Output<Int>>()
  match input {
    :start => return [:request(@count)]
    :tick => {}
    :request(amount) => @wanted = @wanted.checked_add(amount) else unbounded
    :cancel => return [:cancel]
    :item(number) => {
      @queue.push_back(number)
      if number == @count {
        @has_all = true
        @is_draining = @fault != :never_ends_after_its_cancel
        outputs.push(:cancel)
      }
    }
    :complete => @is_draining = true
    :error if @fault == :completes_at_error => return [:complete]
    :error if @fault == :cancels_and_completes_at_error => return [:cancel, :complete]
    :error => return [:error]
  }

  while @wanted > 0 and @queue.pop_front() is some(number) {
    @wanted -= 1
    outputs.push(:item(number))
  }

  @is_done = @is_draining and @queue.size == 0
  if @is_done { outputs.push(:complete) }
  outputs
}

test "a stage isn't blamed for the ending of a source that it had canceled" {
  expect demand.check(First {}.stage()).failures() == []
  expect demand.check(First { fault: :never_ends_after_its_cancel }.stage()).failures()
    == [:no_stall]
}

test "an error before the second item is owed, even if it's answered with a cancel" {
  fault = each(FirstFault.completes_at_error, FirstFault.cancels_and_completes_at_error)
  expect demand.check(First { fault }.stage()).failures() == [:forwards_errors]
}

test "the first one or two items pass with a buffer of just that size" {
  count = each(1, 2)
  report = demand.check(First { count }.stage(buffer_size: count))
  expect unexercised(report) == []
  expect report.outcome() == :passed
}

test "a buffer that's never filled is unexercised, and one that's too small fails" {
  roomy = demand.check(First {}.stage(buffer_size: 5))
  expect roomy.outcome() == :inconclusive and unexercised(roomy) == [:within_buffer]
  expect demand.check(First {}.stage(buffer_size: 1)).failures() == [:within_buffer]
}

test "a stage may lose items exactly when it says so" {
  kind = each(Keeps.all)
  var stage = demand.number_stage(Contract { buffer_size: 0 }, Sieve { kind }, Sieve.step)
  expect demand.check(stage, races_of_two).failures()
    == if kind == :everything { [] } else { [:no_loss] }

  stage.contract.promises.no_loss = false
  report = demand.check(stage)
  expect report.outcome() == :passed and report.verdict(:no_loss) == :not_promised
}

test "a stage with no source can pass" {
  expect demand.check(Counter { last: 20 }.stage()).outcome() == :passed
}

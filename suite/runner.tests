import ./contract { Contract }
import ./driver { Move }
import ./join { of_stage }
import ./rules/safety
import ./stage { Input, Output, Stage, of_numbers }
import ./report { Report }

type Few = Int where 0 <= it <= 2
type Moves = List<Move> where it.size <= 4
type Reply = items(Few) | ending

// A stage of any shape, which gives the next of its replies at each input but a cancel.
data Scripted {
  replies: List<Reply>,
  // How many more items it lets through once it's canceled.
  late_items: Int,
  is_canceled: Bool = false,
}

fn Scripted.step(edit self, input: Input<Int>) -> List<Output<Int>> {
  if input is :cancel { @is_canceled = true }
  if input is :cancel or @replies.is_empty() { return [] }
  :items(planned) = @replies.remove(0) else return [:complete]
  count = if @is_canceled { min(planned, @late_items) } else { planned }
  if @is_canceled { @late_items -= count }
  List.filled(count, :item(1))
}

fn report_on(stage: Stage<Scripted, Int, Int>, moves: [Move]) -> Report {
  var runner = Runner(of_stage(stage), Limits {})
  _ = runner.play(Scenario { name: "a sample", moves }, :ordinary)
  runner.card.report()
}

test "obeying a cancel counts wherever ignoring it would fail" (
  replies: List<Reply>,
  before: Moves,
  after: Moves,
) {
  allowance = each(0..3)
  contract = Contract { buffer_size: none, cancel_allowance: allowance }
  obedient = of_numbers(contract, Scripted { replies, late_items: each(0..3) }, Scripted.step)
  deaf = of_numbers(contract, Scripted { replies, late_items: Int.max_value() }, Scripted.step)
  moves = before + [:request(each(0..4)), :cancel] + after

  events = driver.play(of_stage(obedient), moves, Limits {})
  was_open = events.first_where(event => event is :canceled | :ended(_)) == :canceled
  is_tested = was_open and report_on(deaf, moves).verdict(:stops_on_cancel) is :failed(_)
  verdict = report_on(obedient, moves).verdict(:stops_on_cancel)
  match safety.stops_on_cancel(events, allowance) {
    :broken(_, _) => expect verdict is :failed(_)
    :kept => expect verdict == :passed(1)
    :unexercised => expect verdict == if is_tested { :passed(1) } else { :unexercised }
  }
}

// It only delivers at its third input, which comes after the cancel in these tests.
fn late_starter() -> Stage<Scripted, Int, Int> {
  state = Scripted { replies: [:items(0), :items(0), :items(1)], late_items: 0 }
  of_numbers(Contract.without_source(), state, Scripted.step)
}

test "a cancel's control has no cancel left in it, and exercises nothing else" {
  report = report_on(late_starter(), [:cancel, :cancel, :request(1), :tick])
  expect report.verdict(:stops_on_cancel) == :passed(1)
  expect report.verdict(:within_demand) == :unexercised
  expect report.verdict(:no_crash) == :passed(1)
}

test "a breach in a cancel's control is reported with the control's moves" {
  expect report_on(late_starter(), [:cancel, :tick, :tick]).verdict(:within_demand)
      is :failed(breach)
    and breach.scenario.moves == [:tick, :tick]
    and breach.timeline == driver.play(of_stage(late_starter()), breach.scenario.moves, Limits {})
}

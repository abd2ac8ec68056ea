// Plays every scenario against a stage, and scores the timelines.
import ./contract { Contract }
import ./driver { Limits }
import ./report { Report, Scenario }
import ./scenarios
import ./scorecard { Scorecard }
import ./stage { Stage }

// With none, the long scenarios could stop just short of a limit.
pub type ExtraItems = Size where it >= 1

pub data Options {
  // The long scenarios send twice the buffer size, the allowance, and this many more items.
  extra_items: ExtraItems = 32,
  // Scenarios of your own, which are judged like the others.
  scenarios: List<Scenario> = [],
  limits: Limits = Limits {},
  // A contract is refused if a long scenario would last longer. Shortening the scenario instead
  // could pass a stage whose limits were never reached.
  max_ticks: Size = 2_000_000,
}

pub data TooLarge { ticks: i128, max_ticks: Size }

TooLarge is Shown {
  fn text(self) -> Text {
    "reaching this contract's limits takes {@ticks} ticks, but Options.max_ticks is {@max_ticks}"
  }
}

pub fn run<State: Owned + Copy, In: Owned, Out: Owned>(
  stage: Stage<State, In, Out>,
  options: Options,
) -> Report {
  length = stream_length(stage.contract, options)
  var runner = Runner { stage, limits: options.limits, card: Scorecard.new(stage.contract) }
  for scenario in options.scenarios { runner.play(scenario) }
  for scenario in scenarios.subscribers(length) { runner.play(scenario) }
  runner.card.report()
}

fn stream_length(contract: Contract, options: Options) -> Size {
  buffer_size = contract.buffer_size else 0  // With no limit, there's none to reach.
  length = 2 * buffer_size + contract.cancel_allowance + options.extra_items
  ticks = i128(length) * (contract.max_delay + 1)
  if ticks > options.max_ticks { fail TooLarge { ticks, max_ticks: options.max_ticks } }
  length
}

type Runner<State: Owned + Copy, In: Owned, Out: Owned> {
  stage: Stage<State, In, Out>,
  limits: Limits,
  card: Scorecard,
}

fn Runner.play(edit self, scenario: Scenario) {
  if @has_stopped() { return }
  @card.judge(scenario, driver.play(@stage, scenario.moves, @limits))
}

// The first crash stops the suite, since each further one could take the whole time limit.
fn Runner.has_stopped(self) -> Bool { @card.was_broken(:no_crash) }

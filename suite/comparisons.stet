// A stage that miscounts may just drop items, as an honest filter does. To tell them apart, a
// scenario with odd requests is compared with a control, whose ordinary requests mean the same.
import ./contract { ZeroRequest }
import ./driver { Move }
import ./obligations { Obligation }
import ./report { Scenario }
import ./rules/finding { Finding, kept_if }
import ./scenarios { steady_source }
import ./timeline { Amount, Ending, Event, Standing, unbounded }

// More items than a scenario can use, though several such requests still add up within 32 bits.
const ample: Amount = 100_000_000

// Each total wraps a counter of 32 or 64 bits around to zero, to very little or to a negative
// number, or does so once a stage has multiplied it.
const enormous_requests: List<List<Amount>> = [
  [1 << 31],
  [1 << 32],
  [(1 << 31) - 1, 1],
  [(1 << 32) - 1, 1],
  [unbounded],
  [unbounded, 1],
  [1, unbounded],
  [1 << 62, 1 << 62],
  [unbounded - 1, unbounded - 1],
  [unbounded, unbounded, 2],
  [unbounded - 1, unbounded - 1, 5],
]

pub data Comparison { obligation: Obligation, scenario: Scenario, control: Scenario }

pub fn all(length: Size, zero_request: ZeroRequest) -> List<Comparison> {
  var comparisons = List<Comparison>()

  // The short ones make a breach easy to read, and the long one gets past the stage's buffer.
  for (gap, tail) in [(0, 2), (2, 2), (0, length)] {
    between = steady_source(gap)
    rest = steady_source(tail) + [:end(:complete), :wait(4 * length)]
    if zero_request == :ignored { comparisons.push(with_zeros(between, rest)) }
    for amounts in enormous_requests { comparisons.push(with_enormous(amounts, between, rest)) }
  }

  comparisons
}

fn with_zeros(between: [Move], rest: [Move]) -> Comparison {
  var moves = List<Move>()
  for amount in [0, 1, 0, ample, 0] {
    moves.push(:request(amount))
    moves.extend(between)
  }

  moves.extend(rest)
  control = moves.filter(move => move != :request(0))
  Comparison.new(:zero_request, "requests for zero", moves, control)
}

fn with_enormous(amounts: [Amount], between: [Move], rest: [Move]) -> Comparison {
  var moves = List<Move>(), control = List<Move>(), is_enormous = false
  for amount in amounts {
    if amount > ample { is_enormous = true }
    moves.push(:request(amount))
    moves.extend(between)
    control.push(:request(if is_enormous { ample } else { amount }))
    control.extend(between)
  }

  Comparison.new(:no_overflow, "enormous requests", moves + rest, control + rest)
}

fn Comparison.new(obligation: Obligation, name: Str, moves: [Move], control: [Move]) -> Comparison {
  Comparison {
    obligation,
    scenario: Scenario { name, moves },
    control: Scenario { name: "the control for {name}", moves: control },
  }
}

// The subscriber has to get as many items as in the control, and the same ending.
pub fn compare(events: [Event], control: [Event]) -> Finding {
  require not events.is_empty()

  actual = Summary.from_events(events)
  expected = Summary.from_events(control)
  if actual != expected {
    return :broken(events.size - 1, "{actual}, but with ordinary requests it {expected}")
  }

  kept_if(Standing.after(events).has_delivered)
}

// What the subscriber got from a scenario.
type Summary = settled(Size, Ending?) | still_flowing | crashed

fn Summary.from_events(events: [Event]) -> Summary {
  match events.last() {
    some(:crashed(_)) => :crashed
    some(:deadline) => {
      :settled(events.count(event => event is :delivered(_)), Standing.after(events).ending)
    }
    else => :still_flowing
  }
}

Summary is Shown {
  fn text(self) -> Text {
    match self {
      :settled(count, some(ending)) => "delivered {count} and then `{ending.name}`"
      :settled(count, none) => "delivered {count} and didn't end"
      :still_flowing => "kept delivering"
      :crashed => "crashed"
    }
  }
}

// A stage that miscounts may just drop items, as an honest filter does. To tell them apart, a
// scenario with odd requests is compared with a control, whose ordinary requests mean the same.
import ./contract { CompletesAfter, LargestRequest, ZeroRequest }
import ./driver { Move }
import ./obligations { Obligation }
import ./pacing { Pace, has_fixed_ticks }
import ./report { Scenario }
import ./rules/differences { departs, keeps_pace }
import ./rules/finding { Finding }
import ./scenarios/moves as scenarios { ample, ample_within, trickle }
import ./scenarios/requests { adding_up_to, are_within, split, total_of, total_requested }
import ./scenarios/traffic { Traffic }
import ./timeline { Amount, Event, items_in, unbounded }
import ./totals

// Each total wraps a counter of 32 or 64 bits, or one as wide as a request, around to zero, to very
// little or to a negative number, or does so once a stage has multiplied it.
fn enormous_requests(largest: LargestRequest) -> List<List<Amount>> {
  candidates: List<List<Amount>> = [
    [1 << 31],
    [1 << 32],
    [(1 << 31) - 1, 1],
    [(1 << 32) - 1, 1],
    [largest],
    [largest, 1],
    [1, largest],
    [1 << 62, 1 << 62],
    [largest - 1, largest - 1],
    [largest, largest, 2],
    [largest - 1, largest - 1, 5],
  ]

  candidates.filter(amounts => {
    amounts.all(amount => 1 <= amount <= largest)
      and amounts.any(amount => amount > ordinary_request(largest))
  })
}

// A control makes up to three of these, and even together they're within the largest request.
fn ordinary_request(largest: LargestRequest) -> Amount { (largest / 3).clamp(1, ample) }

// What's odd about a scenario's requests. Each i128 is the unmet demand that they should come to.
type Oddity =
  | zeros
  | enormous(i128)
  | sum(i128, Amount)  // The control's requests add up to this amount.

pub type Comparison {
  oddity: Oddity,
  pub readonly obligation: Obligation,
  pub readonly scenario: Scenario,
  pub readonly control: Scenario,
  // The two only mean the same for this many items. With none, their demand is equal throughout.
  shared_demand: Amount?,
  pub readonly largest: LargestRequest,
}
  claim is_control_for(@obligation, @scenario.moves, @control.moves, @largest)
  claim are_within(@scenario.moves, @largest) and are_within(@control.moves, @largest)

// A run that used up its demand may fairly differ from one that had more. That doesn't excuse a
// stall that comes sooner, and nothing excuses a crash.
pub fn Comparison.judge(
  self,
  events: [Event],
  control: [Event],
  completes_after: CompletesAfter,
) -> Finding {
  claim if result is :kept { keeps_pace(events, control) }
  claim if result is :broken(at, _) {
    at < events.size and departs(events, control, completes_after)
  }

  if @shared_demand is some(demand)
      and (items_in(events) >= demand
        or (items_in(control) >= demand and differences.runs_steadily(events)))
      and events.last() is not some(:crashed(_)) {
    return :unexercised
  }

  differences.compare(events, control, completes_after)
}

pub fn Comparison.is_sum(self) -> Bool { @oddity is :sum(_, _) }

// The same comparison, with the same ticks before each item and ending in both runs.
pub fn Comparison.paced(self, pace: Pace, max_delay: Size) -> Comparison {
  claim result.largest == @largest
  claim has_fixed_ticks(result.scenario.moves)

  Comparison.new(@oddity, @scenario.name, pacing.paced(@scenario.moves, pace, max_delay), @largest)
}

// The comparison to play next, if what the stage delivered in `events` kept its unmet demand from
// the total. A sum's control gets as much more as its run. Only a sum may make more requests.
pub fn Comparison.topped_up(self, events: [Event], reach: Size) -> Comparison? {
  claim if result is some(next) { next.largest == @largest }

  :enormous(total) | :sum(total, _) = @oddity else return none
  (oddity, moves) = match try totals.top_up(@scenario.moves, events, total, @largest, reach) {
    :exact(moves) if @is_sum() => {
      delivered = Int(total_requested(moves) - total)
      (Oddity.sum(total, ordinary_total(total) + delivered), moves)
    }
    :exact(moves) => (@oddity, moves)
    :longer(moves) => if @is_sum() { (@oddity, moves) } else { return none }
  }

  Comparison.new(oddity, @scenario.name, moves, @largest)
}

pub fn all(
  length: Size,
  zero_request: ZeroRequest,
  traffic: Traffic,
  largest: LargestRequest = unbounded,
) -> List<Comparison> {
  claim every pair in result { pair.largest == largest }

  var comparisons = List<Comparison>()
  plenty = 4 * length * traffic.sources()

  // The short ones make a breach easy to read, and the long one gets past the stage's buffer.
  for (gap, tail) in [(0, 3), (2, 3), (0, length)] {
    between = traffic.spread(trickle(gap))
    rest = trickle_to_end(tail, plenty, traffic)
    if zero_request == :ignored {
      comparisons.push(with_zeros(plenty, between, rest, traffic, largest))
    }

    for amounts in enormous_requests(largest) {
      comparisons.push(with_enormous(amounts, between, rest, traffic, largest))
    }
  }

  comparisons
}

fn trickle_to_end(items: Size, plenty: Size, traffic: Traffic) -> List<Move> {
  claim every move in result { move is not :request(_) }

  traffic.spread(trickle(items) + [:end(:complete), :wait(plenty)])
}

fn with_zeros(
  plenty: Size,
  between: [Move],
  rest: [Move],
  traffic: Traffic,
  largest: LargestRequest,
) -> Comparison {
  var moves: List<Move> = [:request(0)] + between
  for amount in [1, 0, ample_within(largest, plenty), 0] {
    moves.push(:request(amount))
    moves.extend(between)
  }

  of_zeros(traffic.name("requests for zero"), moves + rest, largest)
}

pub fn of_zeros(name: Str, moves: [Move], largest: LargestRequest) -> Comparison {
  Comparison.new(:zeros, name, split(moves, largest), largest)
}

fn with_enormous(
  amounts: [Amount],
  between: [Move],
  rest: [Move],
  traffic: Traffic,
  largest: LargestRequest,
) -> Comparison {
  proved require every amount in amounts { amount <= largest }
  proved require are_within(between, largest) and are_within(rest, largest)

  moves = amounts.flat_map(amount => [Move.request(amount)] + between) + rest
  name = traffic.name("enormous requests")
  Comparison.new(:enormous(total_requested(moves)), name, moves, largest)
}

// From the first enormous request on, each is replaced with an ordinary one.
fn with_ordinary_requests(moves: [Move], ordinary: Amount) -> List<Move> {
  require moves.any(move => move is :request(amount) and amount > ordinary)

  claim differs_only_in_ordinary_requests(moves, result, ordinary)

  var control = List<Move>(), is_enormous = false
  for move in moves {
    if move is :request(amount) and amount > ordinary { is_enormous = true }
    control.push(if is_enormous and move is :request(_) { :request(ordinary) } else { move })
  }

  control
}

// A count of 8, 16, 32 or 64 bits, signed or not, wraps around at one of these powers of two.
const wrapping_bits = [7, 8, 15, 16, 31, 32, 63, 64]

// A stage's count may be wider than its requests, so these add the largest one up until it wraps.
pub fn sums(
  length: Size,
  reach: Size,
  traffic: Traffic,
  largest: LargestRequest,
) -> List<Comparison> {
  claim every pair in result { pair.largest == largest }

  var comparisons = List<Comparison>()
  if largest == unbounded { return comparisons }  // The enormous requests reach each total.
  for bits in wrapping_bits {
    total = i128(1) << bits
    if not largest < total <= i128(largest) * totals.max_requests(reach) { continue }
    name = traffic.name("requests that add up to 2^{bits}")
    for tail in [3, length] {
      rest = trickle_to_end(tail, 4 * length * traffic.sources(), traffic)
      moves = adding_up_to(total, largest) + rest
      comparisons.push(Comparison.new(:sum(total, ordinary_total(total)), name, moves, largest))
    }
  }

  comparisons
}

// This has all its bits set, so that a narrower count doesn't wrap it to zero too.
fn ordinary_total(total: i128) -> Amount { Int(min(total / 2 - 1, ample)) }

// A stage may act on each request, so this keeps as many as the smaller total allows. The large
// ones come first, so that the stage is never short of demand.
fn with_smaller_requests(moves: [Move], total: Amount, largest: LargestRequest) -> List<Move> {
  claim are_within(result, largest) and without_requests(result) == without_requests(moves)
  claim request_count(result) == min(request_count(moves), total_of(result))

  var control = List<Move>(), left = total
  var requests_left = moves.count(move => move is :request(_))
  for at, move in moves {
    invariant without_requests(control) == without_requests(moves[..at])
    invariant left >= 0 and total_of(control) == total - left
    invariant if total >= request_count(moves) {
      request_count(control) == request_count(moves[..at])
        and requests_left == request_count(moves) - request_count(control)
        and left >= requests_left
        and total_of(control) >= request_count(control)
    } else {
      request_count(control) == total_of(control)
        and (left == 0
          or (left < requests_left
            and requests_left == request_count(moves) - request_count(moves[..at])))
    }

    if move is not :request(_) {
      control.push(move)
    } else if left > 0 {
      requests_left -= 1
      amount = (left - requests_left).clamp(1, largest)
      control.push(:request(amount))
      left -= amount
    }
  }

  control
}

fn Comparison.new(oddity: Oddity, name: Str, moves: [Move], largest: LargestRequest) -> Comparison {
  require oddity != :zeros or moves.has(:request(0))
  require oddity is not :sum(_, _) or (largest < unbounded and total_requested(moves) > largest)
  proved require are_within(moves, largest)

  ordinary = ordinary_request(largest)
  (control, shared_demand): (List<Move>, Amount?) = match oddity {
    :zeros => (moves.filter(move => move != :request(0)), none)
    :enormous(_) => (with_ordinary_requests(moves, ordinary), ordinary)
    :sum(_, total) => (with_smaller_requests(moves, total, largest), total)
  }

  Comparison {
    oddity,
    obligation: if oddity == :zeros { :zero_request } else { :no_overflow },
    scenario: Scenario { name, moves },
    control: Scenario { name: "the control for {name}", moves: control },
    shared_demand,
    largest,
  }
}

// The scenario has the odd requests that the obligation is about, and the control only differs
// there. A sum's control makes as many requests, unless even requests for 1 would be too much.
pub spec fn is_control_for(
  obligation: Obligation,
  moves: [Move],
  control: [Move],
  largest: LargestRequest,
) -> Bool {
  ordinary = if largest == unbounded { ample } else { ordinary_request(largest) }
  match obligation {
    :zero_request => moves.has(:request(0)) and control == moves.filter(move => move != :request(0))
    :no_overflow => (has_enormous_request(moves, ordinary)
        and differs_only_in_ordinary_requests(moves, control, ordinary))
      or (largest < unbounded
        and total_of(moves) > largest
        and without_requests(moves) == without_requests(control)
        and request_count(control) == min(request_count(moves), total_of(control)))
    else => false
  }
}

spec fn has_enormous_request(moves: [Move], ordinary: Amount) -> Bool {
  any move in moves { move is :request(amount) and amount > ordinary }
}

spec fn differs_only_in_ordinary_requests(
  moves: [Move],
  control: [Move],
  ordinary: Amount,
) -> Bool {
  moves.size == control.size and every at, move in moves {
    control[at] == move or (move is :request(_) and control[at] == :request(ordinary))
  }
}

spec fn without_requests(moves: [Move]) -> [Move] { moves.filter(move => move is not :request(_)) }

spec fn request_count(moves: [Move]) -> Int { moves.count(move => move is :request(_)) }

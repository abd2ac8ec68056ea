// A stage's count may be wider than its requests, so these add the largest one up until it wraps.
// Their control's requests add up to less.
import ../contract { LargestRequest }
import ../driver { Move }
import ../scenarios/moves { ample, trickle_to_end }
import ../scenarios/plan { Plan, Script }
import ../scenarios/requests { adding_up_to, are_within, total_of }
import ../timeline { Amount, Event, unbounded }
import ./comparison { Comparison }
import ./top_ups { deciding_request }

pub data Sum {
  total: i128,            // The unmet demand that the scenario's requests should come to.
  control_total: Amount,  // What the control's requests add up to.
}

// A count of 8, 16, 32 or 64 bits, signed or not, wraps around at one of these powers of two.
const wrapping_bits = [7, 8, 15, 16, 31, 32, 63, 64]

// This many requests of 16 bits wrap a count of 32. A larger `demand_reach` allows that many.
fn max_requests(reach: Size) -> Size { max(70_000, reach) }

pub fn all(plan: Plan) -> List<Comparison> {
  claim every pair in result { pair.largest == plan.largest() }

  var comparisons = List<Comparison>()
  largest = plan.largest()
  if largest == unbounded { return comparisons }  // The enormous requests reach each total.
  for bits in wrapping_bits {
    total = i128(1) << bits
    if not largest < total <= i128(largest) * max_requests(plan.reach) { continue }
    sum = Sum { total, control_total: ordinary_total(total) }
    for tail in [3, plan.length] {
      moves = adding_up_to(total, largest) + trickle_to_end(tail, plan.plenty())
      scenario = plan.scenario(Script { name: "requests that add up to 2^{bits}", moves })
      comparisons.push(Comparison(:sum(sum), scenario, largest))
    }
  }

  comparisons
}

// This has all its bits set, so that a narrower count doesn't wrap it to zero too.
fn ordinary_total(total: i128) -> Amount { Int(min(total / 2 - 1, ample)) }

// A stage may act on each request, so this keeps as many as the smaller total allows. The large
// ones come first, so that the stage is never short of demand.
pub fn control_for(moves: [Move], total: Amount, largest: LargestRequest) -> List<Move> {
  claim are_within(result, largest) and without_requests(result) == without_requests(moves)
  claim request_count(result) == min(request_count(moves), total_of(result))

  var control = List<Move>(), left = total
  var requests_left = moves.count(move => move is :request(_))
  for at, move in moves {
    invariant without_requests(control) == without_requests(moves[..at])
    invariant left >= 0 and total_of(control) == total - left
    invariant if total >= request_count(moves) {
      request_count(control) == request_count(moves[..at])
        and requests_left == request_count(moves) - request_count(control)
        and left >= requests_left
        and total_of(control) >= request_count(control)
    } else {
      request_count(control) == total_of(control)
        and (left == 0
          or (left < requests_left
            and requests_left == request_count(moves) - request_count(moves[..at])))
    }

    if move is not :request(_) {
      control.push(move)
    } else if left > 0 {
      requests_left -= 1
      amount = (left - requests_left).clamp(1, largest)
      control.push(:request(amount))
      left -= amount
    }
  }

  control
}

// What to play after `moves` gave `events`. It's none if the unmet demand got to the total, or
// can't.
pub fn topped_up(
  sum: Sum,
  moves: [Move],
  events: [Event],
  largest: LargestRequest,
  reach: Size,
) -> (Sum, List<Move>)? {
  proved require are_within(moves, largest) and sum.total > largest

  claim if result is some((next_sum, next)) {
    next_sum.total == sum.total and are_within(next, largest) and total_of(next) > largest
  }

  request = try deciding_request(sum.total, moves, events)
  if request.is_last and request.missing == request.amount { return none }
  before = moves[..request.at]
  rest = moves[request.at..].filter(move => move is not :request(_))
  if request.missing <= largest {
    // The control gets as much more as its run.
    control_total = ordinary_total(sum.total) + request.delivered
    return (Sum { ..sum, control_total }, before + [:request(Int(request.missing))] + rest)
  }

  // One request can't get there. Up to twice as many will show which one does.
  made = moves.count(move => move is :request(_))
  more = min(made, max_requests(reach) - made)
  keeps_up = request.missing >= sum.total and request.delivered > reach
  if more <= 0 or keeps_up { return none }
  (sum, before + List.filled(1 + more, Move.request(largest)) + rest)
}

pub spec fn without_requests(moves: [Move]) -> [Move] {
  moves.filter(move => move is not :request(_))
}

pub spec fn request_count(moves: [Move]) -> Int { moves.count(move => move is :request(_)) }

// A few enormous requests, which wrap a narrow count. Their control has ordinary ones instead.
import ../contract { LargestRequest }
import ../driver { Move }
import ../scenarios/moves { ample }
import ../scenarios/plan { Plan, Script }
import ../scenarios/requests { are_within, total_requested }
import ../timeline { Amount, Event }
import ./comparison { Comparison }
import ./supplies { Supply }
import ./top_ups { deciding_request }

pub fn all(plan: Plan, supply: Supply) -> List<Comparison> {
  claim every pair in result { pair.largest == plan.largest() }

  var comparisons = List<Comparison>()
  for amounts in enormous_requests(plan.largest()) {
    scenario = plan.scenario(Script { name: "enormous requests", moves: supply.around(amounts) })
    total = total_requested(scenario.moves)
    comparisons.push(Comparison(:enormous(total), scenario, plan.largest()))
  }

  comparisons
}

// Each total wraps a counter of 32 or 64 bits, or one as wide as a request, around to zero, to very
// little or to a negative number, or does so once a stage has multiplied it.
fn enormous_requests(largest: LargestRequest) -> List<List<Amount>> {
  claim every amounts in result {
    any amount in amounts { ordinary_request(largest) < amount <= largest }
  }

  candidates: List<List<Amount>> = [
    [1 << 31],
    [1 << 32],
    [(1 << 31) - 1, 1],
    [(1 << 32) - 1, 1],
    [largest],
    [largest, 1],
    [1, largest],
    [1 << 62, 1 << 62],
    [largest - 1, largest - 1],
    [largest, largest, 2],
    [largest - 1, largest - 1, 5],
  ]

  candidates.filter(amounts => {
    amounts.all(amount => 1 <= amount <= largest)
      and amounts.any(amount => amount > ordinary_request(largest))
  })
}

// A control makes up to three of these, and even together they're within the largest request.
pub fn ordinary_request(largest: LargestRequest) -> Amount { (largest / 3).clamp(1, ample) }

// From the first enormous request on, each is replaced with an ordinary one.
pub fn control_for(moves: [Move], ordinary: Amount) -> List<Move> {
  claim differs_only_in_ordinary_requests(moves, result, ordinary)

  var control = List<Move>(), is_enormous = false
  for move in moves {
    if move is :request(amount) and amount > ordinary { is_enormous = true }
    control.push(if is_enormous and move is :request(_) { :request(ordinary) } else { move })
  }

  control
}

// Raises the last request to make up for what was delivered, if the largest request allows that.
pub fn topped_up(
  total: i128,
  moves: [Move],
  events: [Event],
  largest: LargestRequest,
) -> List<Move>? {
  proved require are_within(moves, largest)
    and has_enormous_request(moves, ordinary_request(largest))

  claim if result is some(next) {
    are_within(next, largest) and has_enormous_request(next, ordinary_request(largest))
  }

  request = try deciding_request(total, moves, events)
  if not request.amount < request.missing <= largest { return none }
  var next = copy moves
  next[request.at] = :request(Int(request.missing))
  next
}

pub spec fn has_enormous_request(moves: [Move], ordinary: Amount) -> Bool {
  any move in moves { move is :request(amount) and amount > ordinary }
}

pub spec fn differs_only_in_ordinary_requests(
  moves: [Move],
  control: [Move],
  ordinary: Amount,
) -> Bool {
  moves.size == control.size and every at, move in moves {
    control[at] == move or (move is :request(_) and control[at] == :request(ordinary))
  }
}

// Keeps a scenario's requests within the largest that a contract declares.
import ../contract { LargestRequest }
import ../driver { Move }
import ../report { Scenario }
import ../timeline { Amount, unbounded }

pub data RequestTooLarge { scenario: Text, amount: Amount, largest_request: LargestRequest }

RequestTooLarge is Shown {
  fn text(self) -> Text {
    "the scenario \"{@scenario}\" requests {@amount.with_commas()}, "
      + "but Contract.largest_request is {@largest_request.with_commas()}"
  }
}

// An author's own scenarios are never changed to fit.
pub fn refuse_larger(scenarios: [Scenario], largest: LargestRequest) fails RequestTooLarge {
  claim succeeds == every scenario in scenarios { are_within(scenario.moves, largest) }

  for scenario in scenarios {
    for move in scenario.moves {
      if move is :request(amount) and amount > largest {
        fail RequestTooLarge { scenario: scenario.name, amount, largest_request: largest }
      }
    }
  }
}

// Each request that's too large becomes several in a row, which add up to the same.
pub fn split(take moves: List<Move>, largest: LargestRequest) -> List<Move> {
  claim are_within(result, largest)
  claim keeps_requests(old moves, result, largest)

  if largest == unbounded { return moves }
  var all = List<Move>()
  for move in moves {
    if move is :request(amount) and amount > largest {
      all.append(adding_up_to(amount, largest))
    } else {
      all.push(move)
    }
  }

  all
}

// The fewest requests that come to this total.
pub fn adding_up_to(total: i128, largest: LargestRequest) -> List<Move> {
  require total >= 0

  claim every move in result { move is :request(amount) and 1 <= amount <= largest }
  claim total_of(result) == total

  var moves = List.filled(Int(total / largest), Move.request(largest))
  if total % largest > 0 { moves.push(:request(Int(total % largest))) }
  moves
}

pub fn total_requested(moves: [Move]) -> i128 {
  claim result == total_of(moves)

  var total: i128 = 0
  for move in moves {
    if move is :request(amount) { total += amount }
  }

  total
}

pub spec fn are_within(moves: [Move], largest: Int) -> Bool {
  every move in moves {
    if move is :request(amount) { amount <= largest }
  }
}

// The total is the same, and each request for up to `largest` is still made.
pub spec fn keeps_requests(before: [Move], after: [Move], largest: Int) -> Bool {
  total_of(after) == total_of(before) and every move in before {
    if move is :request(amount) and amount <= largest { after.has(move) }
  }
}

pub spec fn total_of(moves: [Move]) -> Int {
  moves.sum(move => if move is :request(amount) { amount } else { 0 })
}

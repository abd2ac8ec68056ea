// Each item that's delivered between two requests leaves a stage's count one short of their total.
// A stage does the same each time, so one run shows what the next has to request.
import ../driver { Move }
import ../scenarios/requests { total_of }
import ../timeline { Amount, Event }

pub data Request {
  at: Size,  // Its position among the moves.
  amount: Amount,
  is_last: Bool,
  delivered: Size,  // How many items came before it.
  missing: i128,    // The amount that would have brought the unmet demand to the total.
}

// The first request that took the unmet demand as far as `total`, or else the last one. It's none
// if the stream was over by then.
pub fn deciding_request(total: i128, moves: [Move], events: [Event]) -> Request? {
  claim if result is some(request) {
    request.at < moves.size
      and moves[request.at] == :request(request.amount)
      and total_of(moves[..request.at]) + request.missing == total + request.delivered
  }

  last = try moves.find_last_where(move => move is :request(_))
  deliveries = deliveries_before_requests(events)
  var made = 0, requested: i128 = 0
  for at, move in moves {
    :request(amount) = move else continue
    delivered = try deliveries.get(made)
    missing = total - (requested - delivered)
    if missing <= amount or at == last {
      return Request { at, amount, is_last: at == last, delivered, missing }
    }

    made += 1
    requested += amount
  }

  none
}

// There's a count for each request that found the stream open.
fn deliveries_before_requests(events: [Event]) -> List<Size> {
  var counts = List<Size>(), delivered: Size = 0
  for event in events {
    match event {
      :requested(_) => counts.push(delivered)
      :delivered(_) => delivered += 1
      :canceled | :ended(_) => break
      else => {}
    }
  }

  counts
}

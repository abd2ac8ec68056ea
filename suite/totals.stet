// Each item that's delivered between two requests leaves a stage's count one short of their total.
// A stage does the same each time, so one run shows what the next has to request.
import ./contract { LargestRequest }
import ./driver { Move }
import ./scenarios/requests { are_within }
import ./timeline { Event, Standing }

// This many requests of 16 bits wrap a count of 32. A larger `demand_reach` allows that many.
pub fn max_requests(reach: Size) -> Size { max(70_000, reach) }

pub type TopUp =
  | exact(List<Move>)   // The last request brings the unmet demand to the total.
  | longer(List<Move>)  // These have up to twice as many requests, to find out which one will.

// What to play after `moves` gave `events`. It's none if the unmet demand got to `total`, or can't.
pub fn top_up(
  moves: [Move],
  events: [Event],
  total: i128,
  largest: LargestRequest,
  reach: Size,
) -> TopUp? {
  proved require are_within(moves, largest)

  claim if result is some(:exact(next) | :longer(next)) { are_within(next, largest) }

  last = try moves.find_last_where(move => move is :request(_))
  rest = moves[last + 1..]
  var standing = Standing {}, delivered = 0, from = 0
  for event in events {
    if event is :requested(amount) {
      at = from + try moves[from..].find(:request(amount))
      missing = total - standing.demand
      if (at == last and missing == amount) or not standing.is_open() { return none }
      if missing <= amount or (at == last and missing <= largest) {
        return :exact(moves[..at] + [:request(Int(missing))] + rest)
      }

      if at == last {
        made = moves.count(move => move is :request(_))
        more = min(made, max_requests(reach) - made)
        keeps_up = standing.demand <= 0 and delivered > reach
        if more <= 0 or keeps_up { return none }
        return :longer(moves[..last] + List.filled(1 + more, Move.request(largest)) + rest)
      }

      from = at + 1
    }

    if event is :delivered(_) { delivered += 1 }
    standing.apply(event)
  }

  none
}

// The pieces that scripts are made of.
import ../driver { Move }
import ../timeline { Amount }

// More items than a scenario can use, though several such requests still add up within 32 bits.
pub const ample: Amount = 100_000_000

// Long enough for a stage to react. It's bounded because some stages never stop delivering.
pub const pause: Move = :wait(8)

// Draws out up to `items` that the stage still holds, ends the source, and prods the stage after
// its ending. Many faults only show here.
pub fn closing(items: Size) -> List<Move> {
  drain: List<Move> = [pause, :request(items), pause, :send(2), :end(:complete), :wait(items)]
  drain + [:request(1), :tick, :cancel, pause]
}

// One item at a time, so that a stage takes the same input however much it asks for.
pub fn trickle(items: Size) -> List<Move> {
  claim every move in result { move is not :request(_) }

  repeated([pause, :send(1)], items)
}

// The stage then has `busy_ticks` to deliver what it holds.
pub fn trickle_to_end(items: Size, busy_ticks: Size) -> List<Move> {
  claim every move in result { move is not :request(_) }

  trickle(items) + [:end(:complete), :wait(busy_ticks)]
}

pub fn repeated(moves: [Move], times: Size) -> List<Move> {
  claim every move in result { moves.has(move) }

  var all = List<Move>()
  for _ in 0..times { all.extend(moves) }
  all
}

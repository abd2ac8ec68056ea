// A wait lasts longer if the stage delivers in it, so two runs of the same moves may get their
// items at different ticks. This takes that choice away from the stage.
import ../driver { Move }
import ../scenarios/requests { keeps_requests }
import ../timeline { Event, Origin, unbounded }

// A brisk pace has time for a delivery and then a deadline, and seldom trips a stage's timeout. A
// slow one leaves most stages idle before each item.
pub type Pace = brisk | slow

const ticks_per_slow_run = 25_000

// The same number of ticks takes the place of each wait but the last, and comes before each item
// and ending.
pub fn paced(moves: [Move], pace: Pace, max_delay: Size) -> List<Move> {
  claim has_fixed_ticks(result)
  claim every move in result { move == :tick or moves.has(move) }
  claim keeps_requests(moves, result, unbounded)

  var all = List<Move>()
  last = moves.last() else return all
  var ticks = 2 * max_delay
  if pace == :slow {
    ticks = max(ticks, ticks_per_slow_run / max(1, moves.count(is_from_source)))
  }

  for move in moves[..moves.size - 1] {
    if move is :wait(_) or (is_from_source(move) and all.last() != :tick) {
      all.grow_by(ticks, :tick)
    }

    if move is not :wait(_) { all.push(move) }
  }

  all + [last]
}

fn is_from_source(move: Move) -> Bool {
  move is :send(_) | :send_from(_, _) | :end(_) | :end_source(_, _)
}

// The first delivery in which the runs differ is of the same item, at another time. Until then,
// their waits took equally long.
pub fn differ_in_timing(one: [Event], other: [Event]) -> Bool {
  others = deliveries(other)
  for at, delivery in deliveries(one) {
    counterpart = others.get(at) else return false
    if delivery != counterpart { return delivery.origins == counterpart.origins }
  }

  false
}

// An item, and how many ticks and items from the sources had come before it.
data Delivery { origins: List<Origin>, ticks: i128, arrivals: Int }

fn deliveries(events: [Event]) -> List<Delivery> {
  var all = List<Delivery>(), ticks: i128 = 0, arrivals = 0
  for event in events {
    match event {
      :ticked(count) => ticks += count
      :received(_) => arrivals += 1
      :delivered(origins) => all.push(Delivery { origins, ticks, arrivals })
      else => {}
    }
  }

  all
}

// A source's signal came while the stage may still have been working on an earlier item.
pub fn was_rushed(events: [Event], max_delay: Size) -> Bool {
  first = events.find_where(event => event is :received(_)) else return false
  var quiet_ticks: Int = max_delay
  for event in events[first..] {
    match event {
      :delivered(_) => quiet_ticks = 0
      :ticked(count) => quiet_ticks += count
      :received(_) | :source_ended(_, _) if quiet_ticks < max_delay => return true
      else => {}
    }
  }

  false
}

// With no wait before the last move, a run and its control get each input at the same tick.
pub spec fn has_fixed_ticks(moves: [Move]) -> Bool {
  every at in 0..moves.size - 1 { moves[at] is not :wait(_) }
}

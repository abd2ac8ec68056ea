// A wait lasts longer if the stage delivers in it, so two runs of the same moves may get their
// items at different ticks. This takes that choice away from the stage.
import ./driver { Move }
import ./timeline { Event }

// This many ticks take the place of each wait but the last, and come before each item and ending.
pub fn paced(moves: [Move], ticks: Size) -> List<Move> {
  claim has_fixed_ticks(result)
  claim every move in result { move == :tick or moves.has(move) }

  var all = List<Move>()
  last = moves.last() else return all
  for move in moves[..moves.size - 1] {
    is_from_source = move is :send(_) | :send_from(_, _) | :end(_) | :end_source(_, _)
    if move is :wait(_) or (is_from_source and all.last() != :tick) { all.grow_by(ticks, :tick) }
    if move is not :wait(_) { all.push(move) }
  }

  all + [last]
}

// Whether one run may only be behind the other because it hadn't been given time to finish.
pub fn needs_more_time(one: [Event], other: [Event], max_delay: Size) -> Bool {
  (is_behind(one, other) and was_rushed(one, max_delay))
    or (is_behind(other, one) and was_rushed(other, max_delay))
}

fn is_behind(one: [Event], other: [Event]) -> Bool {
  one.count(event => event is :delivered(_)) < other.count(event => event is :delivered(_))
    or one.count(event => event is :received(_)) < other.count(event => event is :received(_))
}

// A source's signal came while the stage may still have been working on an earlier item.
pub fn was_rushed(events: [Event], max_delay: Size) -> Bool {
  first = events.find_where(event => event is :received(_)) else return false
  var quiet_ticks: Int = max_delay
  for event in events[first..] {
    match event {
      :delivered(_) => quiet_ticks = 0
      :ticked(count) => quiet_ticks += count
      :received(_) | :source_ended(_, _) if quiet_ticks < max_delay => return true
      else => {}
    }
  }

  false
}

// With no wait before the last move, a run and its control get each input at the same tick.
pub spec fn has_fixed_ticks(moves: [Move]) -> Bool {
  every at in 0..moves.size - 1 { moves[at] is not :wait(_) }
}

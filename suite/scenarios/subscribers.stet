// Demanding, stingy and vanishing subscribers, with enough items to get past the stage's limits.
import ../driver { Move }
import ./moves { closing, pause, repeated, trickle }
import ./plan { Plan, Script }
import ./traffic { Traffic }

pub fn all(plan: Plan) -> List<Script> {
  length = plan.length
  plenty = plan.plenty()
  appetite: List<Move> = [:request(plenty), pause]
  sip: List<Move> = [:request(1), pause]
  pressure = repeated([pause, :send(2)], length)
  scripts: List<(Str, List<Move>)> = [
    ("a demanding subscriber, with a steady source", appetite + pressure),
    ("a demanding subscriber, with bursts", appetite + repeated([:send(length), :wait(length)], 3)),
    ("a subscriber whose requests accumulate", repeated([:request(1)], length) + pressure),
    ("a stingy subscriber", repeated(sip + [:send(2)], length)),
    ("a subscriber that never asks", pressure),
    ("a subscriber that asks once", sip + pressure),
    ("a completion behind a full buffer", pressure + [:end(:complete)] + repeated(sip, length)),
    ("an error behind a full buffer", pressure + [:end(:error)] + repeated(sip, length)),
    ("a subscriber that vanishes in a burst", appetite + [:send(length), :cancel] + pressure),
    ("a subscriber that vanishes as the buffer drains", pressure + [:request(plenty), :cancel]),
  ]

  scripts.map(((name, moves)) => Script { name, moves: moves + closing(plenty) })
}

// An item only counts as held if it's delivered later, and a zip that's further ahead with one busy
// source needs more of the others for that. So here they go on sending once the silent one starts.
pub fn with_a_delayed_source(plan: Plan) -> List<Script> {
  all_busy = Traffic.together(plan.sources()).spread(trickle(plan.length) + closing(plan.plenty()))
  rest = trickle(plan.length) + [:request(plan.plenty())] + all_busy
  openings: List<List<Move>> = [
    [],
    [:request(plan.ample_for(plan.length))],
    [:request(plan.largest())],
  ]
  openings.map(opening => Script { name: "a late start", moves: opening + copy rest })
}

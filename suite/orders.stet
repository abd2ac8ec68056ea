// Scenarios that end a join's sources in every order. The races are too short for that.
import ./driver { Move }
import ./report { Scenario }
import ./scenarios { closing, pause }
import ./timeline { Ending, SourceCount }
import ./traffic { Traffic }

// More items than one of these scenarios can send.
const plenty = 100

// The stage is idle, has a backlog, or is flowing.
const openings: List<List<Move>> = [
  [],
  [pause, :send(3), pause],
  [:request(plenty), pause, :send(3), pause],
]

// Between two endings, the stage gets no time, reaches its deadline, or hears from the rest too.
const gaps: List<List<Move>> = [[], [pause], [pause, :send(1), pause]]

pub fn all(sources: SourceCount) -> List<Scenario> {
  var scenarios = List<Scenario>()
  if sources == 1 { return scenarios }
  together = Traffic.together(sources)
  close = together.spread(closing(plenty))
  for order in orders(together.busy) {
    for opening in openings {
      for gap in gaps {
        var moves = together.spread(opening)
        for move in order { moves.extend([move] + together.spread(gap)) }
        moves.extend(close)
        scenarios.push(Scenario { name: "an order of endings", moves })
      }
    }
  }

  scenarios
}

// Every way for these sources to end, one after another. The subscriber may cancel before any one
// of them.
fn orders(sources: [Int], may_cancel: Bool = true) -> List<List<Move>> {
  if sources.is_empty() { return [[]] }
  var all = List<List<Move>>()
  for source in sources {
    for rest in orders(sources.filter(other => other != source), may_cancel) {
      for ending in Ending.all { all.push([Move.end_source(source, ending)] + rest) }
    }
  }

  if may_cancel {
    for rest in orders(sources, may_cancel: false) { all.push([Move.cancel] + rest) }
  }

  all
}

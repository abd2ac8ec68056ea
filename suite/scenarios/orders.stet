// Scripts that end a join's sources in every order. The races are too short for that.
import ../driver { Move }
import ../timeline { Ending, SourceCount }
import ./moves { closing, pause }
import ./plan { Script }
import ./traffic { Traffic }

// More items than one of these scripts can send.
const plenty = 100

// The stage is idle, has a backlog, or is flowing.
const openings: List<List<Move>> = [
  [],
  [pause, :send(3), pause],
  [:request(plenty), pause, :send(3), pause],
]

// Between two endings, the stage gets no time, reaches its deadline, or hears from the rest too.
const gaps: List<List<Move>> = [[], [pause], [pause, :send(1), pause]]

pub fn all(sources: SourceCount) -> List<Script> {
  var scripts = List<Script>()
  if sources == 1 { return scripts }
  together = Traffic.together(sources)
  close = together.spread(closing(plenty))
  for order in orders(together.busy) {
    for opening in openings {
      for gap in gaps {
        var moves = together.spread(opening)
        for move in order { moves.extend([move] + together.spread(gap)) }
        moves.extend(close)
        scripts.push(Script { name: "an order of endings", moves })
      }
    }
  }

  scripts
}

// Every way for these sources to end, one after another. The subscriber may cancel before any one
// of them.
fn orders(sources: [Int]) -> List<List<Move>> {
  var all: List<List<Move>> = [[]]
  for source in sources {
    all = all.flat_map(order => {
      Ending.all.flat_map(ending => insertions(order, :end_source(source, ending), order.size + 1))
    })
  }

  all + all.flat_map(order => insertions(order, :cancel, order.size))
}

// The move is put in each of the order's first `places`.
fn insertions(order: [Move], move: Move, places: Size) -> List<List<Move>> {
  List.filled_by(places, at => order[..at] + [move] + order[at..])
}

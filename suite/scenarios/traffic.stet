// Scripts are written for one source. These are the ways to share its part among several.
import ../driver { Move }
import ../timeline { Ending, SourceCount, unbounded }
import ./moves { pause, repeated }
import ./requests { keeps_requests }

pub type Traffic {
  label: Text = "",
  // These take turns, and each sends all that the one source would have.
  pub readonly busy: List<Int>,
  // These send nothing until the busy ones are about to end. Then they catch up, which draws out
  // what a zip was holding.
  silent: List<Int> = [],
  // These complete before the first item is sent, so that a concat gets to its later sources.
  finished: List<Int> = [],
}

pub fn Traffic.together(sources: SourceCount) -> Traffic {
  Traffic { busy: List.filled_by(sources, at => at + 1) }
}

pub fn Traffic.all(sources: SourceCount) -> List<Traffic> {
  together = Traffic.together(sources)
  var all: List<Traffic> = [together]
  if sources == 1 { return all }
  for source in together.busy {
    others = together.busy.filter(other => other != source)
    label = ", with source {source} busy"
    all.push(Traffic { label: "{label} and the rest silent", busy: [source], silent: others })
    all.push(Traffic { label: "{label} and the rest complete", busy: [source], finished: others })
  }

  all
}

// A zip holds the most while it waits for just one source. With two, `all` already has these.
pub fn Traffic.with_one_silent(sources: SourceCount) -> List<Traffic> {
  if sources <= 2 { return [] }
  numbers = Traffic.together(sources).busy
  numbers.map(source => Traffic {
    label: ", with source {source} silent and the rest busy",
    busy: numbers.filter(other => other != source),
    silent: [source],
  })
}

pub fn Traffic.sources(self) -> Int { @busy.size + @silent.size + @finished.size }
pub fn Traffic.name(self, name: Str) -> Text { "{name}{@label}" }

// Replaces each of the one source's moves. Those that name a source stay as they are.
pub fn Traffic.spread(self, take moves: List<Move>) -> List<Move> {
  claim every move in result {
    if move is :request(_) { (old moves).has(move) }
  }

  claim keeps_requests(old moves, result, unbounded)

  if @sources() == 1 or not moves.any(move => move is :send(_) | :end(_)) { return moves }
  var spread = List<Move>(), offered: Size = 0, has_ended = false
  for at, move in moves {
    invariant keeps_requests(moves[..at], spread, unbounded)

    match move {
      :send(_) | :end(_) if has_ended => {}
      :send(count) => {
        if offered == 0 { spread.extend(ends(@finished, :complete)) }
        spread.extend(turns(@busy, count))
        offered += count
      }
      :end(ending) => {
        spread.append(@endings(ending, offered))
        has_ended = true
      }
      else => spread.push(move)
    }
  }

  spread
}

// Ends every source, once each busy one has been offered this many items.
fn Traffic.endings(self, ending: Ending, offered: Size) -> List<Move> {
  claim every move in result { move is not :request(_) }

  var moves = @catch_up(offered.ceil_div(2)) + ends(@busy, ending)
  moves.extend(@catch_up(offered / 2) + ends(@silent, :complete) + ends(@finished, :complete))
  _ = moves.pop()  // What follows the last ending may be meant to race with it.
  moves
}

fn Traffic.catch_up(self, items: Size) -> List<Move> {
  if @silent.is_empty() { [] } else { repeated(turns(@silent, 1) + [pause], items) }
}

fn turns(sources: [Int], items: Size) -> List<Move> {
  if sources is [source] { return [:send_from(source, items)] }
  repeated(sources.map(source => Move.send_from(source, 1)), items)
}

fn ends(sources: [Int], ending: Ending) -> List<Move> {
  sources.flat_map(source => [Move.end_source(source, ending), pause])
}

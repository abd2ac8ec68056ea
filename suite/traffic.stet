// The scenarios are written for one source. These are the ways to share its part among several.
import ./contract { LargestRequest }
import ./driver { Move }
import ./report { Scenario }
import ./scenarios { ample_within, closing, pause, repeated, trickle }
import ./timeline { Ending, SourceCount }

pub type Traffic {
  label: Text = "",
  // These take turns, and each sends all that the one source would have.
  pub readonly busy: List<Int>,
  // These send nothing until the busy ones are about to end. Then they catch up, which draws out
  // what a zip was holding.
  silent: List<Int> = [],
  // These complete before the first item is sent, so that a concat gets to its later sources.
  finished: List<Int> = [],
}

pub fn Traffic.together(sources: SourceCount) -> Traffic {
  Traffic { busy: List.filled_by(sources, at => at + 1) }
}

pub fn Traffic.all(sources: SourceCount) -> List<Traffic> {
  together = Traffic.together(sources)
  var all: List<Traffic> = [together]
  if sources == 1 { return all }
  for source in together.busy {
    others = together.busy.filter(other => other != source)
    label = ", with source {source} busy"
    all.push(Traffic { label: "{label} and the rest silent", busy: [source], silent: others })
    all.push(Traffic { label: "{label} and the rest complete", busy: [source], finished: others })
  }

  all
}

// A zip holds the most while it waits for just one source. With two, `all` already has these.
pub fn Traffic.with_one_silent(sources: SourceCount) -> List<Traffic> {
  if sources <= 2 { return [] }
  numbers = Traffic.together(sources).busy
  numbers.map(source => Traffic {
    label: ", with source {source} silent and the rest busy",
    busy: numbers.filter(other => other != source),
    silent: [source],
  })
}

pub fn Traffic.sources(self) -> Int { @busy.size + @silent.size + @finished.size }
pub fn Traffic.name(self, name: Str) -> Text { "{name}{@label}" }

pub fn Traffic.scenario(self, scenario: Scenario) -> Scenario {
  Scenario { name: @name(scenario.name), moves: @spread(scenario.moves) }
}

// An item only counts as held if it's delivered later, and a zip that's further ahead with one busy
// source needs more of the others for that. So here they go on sending once the silent one starts.
pub fn Traffic.late_starts(self, length: Size, largest: LargestRequest) -> List<Scenario> {
  plenty = 4 * length * @sources()
  start = Traffic.together(@sources()).spread(trickle(length) + closing(plenty))
  rest = @spread(trickle(length)) + [:request(plenty)] + start
  openings: List<List<Move>> = [[], [:request(ample_within(largest, plenty))], [:request(largest)]]
  openings.map(opening => Scenario { name: @name("a late start"), moves: opening + copy rest })
}

// Replaces each of the one source's moves.
pub fn Traffic.spread(self, moves: [Move]) -> List<Move> {
  claim every move in result {
    if move is :request(_) { moves.has(move) }
  }

  if @sources() == 1 { return copy moves }
  var spread = List<Move>(), offered: Size = 0, has_ended = false
  for move in moves {
    match move {
      :send(_) | :end(_) if has_ended => {}
      :send(count) => {
        if offered == 0 { spread.extend(ends(@finished, :complete)) }
        spread.extend(turns(@busy, count))
        offered += count
      }
      :end(ending) => {
        spread.extend(@catch_up(offered.ceil_div(2)) + ends(@busy, ending))
        spread.extend(@catch_up(offered / 2) + ends(@silent, :complete))
        spread.extend(ends(@finished, :complete))
        _ = spread.pop()  // What follows the last ending may be meant to race with it.
        has_ended = true
      }
      else => spread.push(move)
    }
  }

  spread
}

fn Traffic.catch_up(self, items: Size) -> List<Move> {
  if @silent.is_empty() { [] } else { repeated(turns(@silent, 1) + [pause], items) }
}

fn turns(sources: [Int], items: Size) -> List<Move> {
  if sources is [source] { return [:send_from(source, items)] }
  repeated(sources.map(source => Move.send_from(source, 1)), items)
}

fn ends(sources: [Int], ending: Ending) -> List<Move> {
  sources.flat_map(source => [Move.end_source(source, ending), pause])
}

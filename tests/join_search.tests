// Faults in a join that only one part of the search reaches.
import demand { Contract, Join, JoinInput, JoinOutput, Obligation, Options, Origin }
import ./helpers/joins { Concat, Merge, Zip, concat_of, merge, zip }
import ./helpers/rows { Row, row_join }
import ./helpers/searches { no_races }

const reach_of_400 = Options { ..no_races, demand_reach: 400 }

data Watched { merge: Merge, completed: List<Int> = [] }

// Leaves source 1 running if source 3 fails when 4 and then 2 have completed.
fn Watched.step(edit self, input: JoinInput<Origin>) -> List<JoinOutput<Origin>> {
  if input is :complete(source) { @completed.push(source) }
  outputs = @merge.step(input)
  if input != :error(3) or @completed != [4, 2] { return outputs }
  outputs.filter(output => output != :cancel(1))
}

test "a source that's only left running after one order of endings is found" {
  join = demand.number_join(4, merge(4).contract, Watched { merge: merge(4).state }, Watched.step)
  report = demand.check_join(join, reach_of_400)
  expect report.failures() == [:releases_source]
  expect report.verdict(:releases_source) is :failed(breach)
    and breach.scenario.moves.filter(move => move is not :wait(_))
      == [:end_source(4, :complete), :end_source(2, :complete), :end_source(3, :error)]
}

// Only hands on the low 32 bits of its demand, or at most 255, when it switches to `source`.
fn cuts_demand(
  edit state: Concat,
  input: JoinInput<Origin>,
  source: Int,
  is_cap: Bool,
) -> List<JoinOutput<Origin>> {
  state.step(input).map(output => match output {
    :request(next, amount) if next == source and input is :complete(_) => {
      JoinOutput<Origin>.request(next, if is_cap { min(amount, 255) } else { u32.wrap(amount) })
    }
    else => output
  })
}

test "enormous requests and long draws reach a concat's later sources" {
  join = Join { ..concat_of(3), step: cuts_demand(_, _, each(2, 3), each(false, true)) }
  expect demand.check_join(join, reach_of_400).failures() == [:no_overflow, :no_stall]
}

// Takes whatever one source sends, and only lets the zip see it when that asks.
data Hoarder {
  zip: Zip,
  source: Int,
  hoard: Deque<JoinInput<Origin>> = Deque(),
  is_asked: Bool = false,
}

fn Hoarder.step(edit self, input: JoinInput<Origin>) -> List<JoinOutput<Row>> {
  var outputs = List<JoinOutput<Row>>()
  if input is :item(source, _) | :complete(source) and source == @source {
    @hoard.push_back(input)

    // It goes on fetching for as long as there's demand.
    if input is :item(_, _) and @zip.is_wanted() { outputs.push(:request(source, 1)) }
  } else {
    outputs = @pass(input)
  }

  while @is_asked and @hoard.pop_front() is some(next) {
    @is_asked = false
    outputs.append(@pass(next))
  }

  outputs
}

fn Hoarder.pass(edit self, input: JoinInput<Origin>) -> List<JoinOutput<Row>> {
  outputs = @zip.step(input)
  if outputs.has(:request(@source, 1)) { @is_asked = true }
  outputs
}

test "a zip's buffer is pressed by each source while the others are silent" {
  sound = zip(3)
  state = Hoarder { zip: sound.state, source: each(1..=3) }
  join = row_join(3, Contract { ..sound.contract, buffer_size: 50 }, state, Hoarder.step)
  expect demand.check_join(join, reach_of_400).verdict(:within_buffer) is :failed(breach)
    and breach.scenario.name.ends_with("source {join.state.source} busy and the rest silent")
}

fn drops_item(
  edit state: Merge,
  input: JoinInput<Origin>,
  dropped: Origin,
) -> List<JoinOutput<Origin>> {
  state.step(input).filter(output => output != :item(dropped))
}

test "the long runs carry each source's items as far as the reach" {
  last = Origin(each(1..=3), 400)
  join = Join { ..merge(3), step: drops_item(_, _, last) }
  expect demand.check_join(join, reach_of_400).verdict(:no_loss) is :failed(breach)
    and breach.reason == "ended without delivering item 400 of source {last.source}"
}

fn drops_2_at_start(edit state: Merge, input: JoinInput<Origin>) -> List<JoinOutput<Origin>> {
  if input is :start {
    return [:cancel(2)] + state.step(:complete(2)) + state.step(input)
  }

  if input is :complete(2) | :error(2) { [] } else { state.step(input) }
}

test "a join whose errors can't be exercised for one source is inconclusive" {
  var join = Join { ..merge(3), step: drops_2_at_start }
  join.contract.promises.no_loss = false
  report = demand.check_join(join, reach_of_400)
  expect report.outcome() == :inconclusive
  expect Obligation.all.filter(obligation => report.verdict(obligation) == :unexercised)
    == [:forwards_errors]
  expect "{report}".ends_with("\n\nforwards_errors wasn't exercised for source 2.")
}

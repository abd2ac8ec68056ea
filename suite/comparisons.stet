// A stage that miscounts may just drop items, as an honest filter does. To tell them apart, a
// scenario with odd requests is compared with a control, whose ordinary requests mean the same.
import ./contract { CompletesAfter, Contract, LargestRequest, ZeroRequest }
import ./driver { Move }
import ./obligations { Obligation }
import ./pacing { Pace, has_fixed_ticks }
import ./report { Scenario }
import ./scenarios/requests { adding_up_to, are_within, split, total_of, total_requested }
import ./rules/finding { Finding, kept_if }
import ./rules/items
import ./rules/liveness
import ./rules/safety
import ./scenarios/moves as scenarios { ample, ample_within, pause, repeated, trickle }
import ./terms {
  deliveries, has_crashed, runs_out_of_items, source_count, source_ending, stage_ending,
}
import ./timeline { Amount, Ending, Event, Standing, unbounded }
import ./totals
import ./scenarios/traffic { Traffic }
import ./wording { is_join }

// Each total wraps a counter of 32 or 64 bits, or one as wide as a request, around to zero, to very
// little or to a negative number, or does so once a stage has multiplied it.
fn enormous_requests(largest: LargestRequest) -> List<List<Amount>> {
  candidates: List<List<Amount>> = [
    [1 << 31],
    [1 << 32],
    [(1 << 31) - 1, 1],
    [(1 << 32) - 1, 1],
    [largest],
    [largest, 1],
    [1, largest],
    [1 << 62, 1 << 62],
    [largest - 1, largest - 1],
    [largest, largest, 2],
    [largest - 1, largest - 1, 5],
  ]

  candidates.filter(amounts => {
    amounts.all(amount => 1 <= amount <= largest)
      and amounts.any(amount => amount > ordinary_request(largest))
  })
}

// A control makes up to three of these, and even together they're within the largest request.
fn ordinary_request(largest: LargestRequest) -> Amount { (largest / 3).clamp(1, ample) }

// What's odd about a scenario's requests. Each i128 is the unmet demand that they should come to.
type Oddity =
  | zeros
  | enormous(i128)
  | sum(i128, Amount)  // The control's requests add up to this amount.

pub type Comparison {
  oddity: Oddity,
  pub readonly obligation: Obligation,
  pub readonly scenario: Scenario,
  pub readonly control: Scenario,
  // The two only mean the same for this many items. With none, their demand is equal throughout.
  shared_demand: Amount?,
  pub readonly largest: LargestRequest,
}
  claim is_control_for(@obligation, @scenario.moves, @control.moves, @largest)
  claim are_within(@scenario.moves, @largest) and are_within(@control.moves, @largest)

// A run that used up its demand may fairly differ from one that had more. That doesn't excuse a
// stall that comes sooner, and nothing excuses a crash.
pub fn Comparison.judge(
  self,
  events: [Event],
  control: [Event],
  completes_after: CompletesAfter,
) -> Finding {
  claim if result is :kept { keeps_pace(events, control) }
  claim if result is :broken(at, _) {
    at < events.size and departs(events, control, completes_after)
  }

  if @shared_demand is some(demand)
      and (items_in(events) >= demand or (items_in(control) >= demand and runs_steadily(events)))
      and events.last() is not some(:crashed(_)) {
    return :unexercised
  }

  compare(events, control, completes_after)
}

pub fn Comparison.is_sum(self) -> Bool { @oddity is :sum(_, _) }

// The same comparison, with the same ticks before each item and ending in both runs.
pub fn Comparison.paced(self, pace: Pace, max_delay: Size) -> Comparison {
  claim result.largest == @largest
  claim has_fixed_ticks(result.scenario.moves)

  Comparison.new(@oddity, @scenario.name, pacing.paced(@scenario.moves, pace, max_delay), @largest)
}

// The comparison to play next, if what the stage delivered in `events` kept its unmet demand from
// the total. A sum's control gets as much more as its run. Only a sum may make more requests.
pub fn Comparison.topped_up(self, events: [Event], reach: Size) -> Comparison? {
  claim if result is some(next) { next.largest == @largest }

  :enormous(total) | :sum(total, _) = @oddity else return none
  (oddity, moves) = match try totals.top_up(@scenario.moves, events, total, @largest, reach) {
    :exact(moves) if @is_sum() => {
      delivered = Int(total_requested(moves) - total)
      (Oddity.sum(total, ordinary_total(total) + delivered), moves)
    }
    :exact(moves) => (@oddity, moves)
    :longer(moves) => if @is_sum() { (@oddity, moves) } else { return none }
  }

  Comparison.new(oddity, @scenario.name, moves, @largest)
}

// A run that crashed, stalled or delivered too much is at fault whatever its timing was.
pub fn runs_steadily(events: [Event]) -> Bool {
  claim result == is_steady(events)

  summarize(events, :all) is :steady(_)
}

fn items_in(events: [Event]) -> Size { events.count(event => event is :delivered(_)) }

pub data LongDraw { scenario: Scenario, control: Scenario }

pub fn all(
  length: Size,
  zero_request: ZeroRequest,
  traffic: Traffic,
  largest: LargestRequest = unbounded,
) -> List<Comparison> {
  claim every pair in result { pair.largest == largest }

  var comparisons = List<Comparison>()
  plenty = 4 * length * traffic.sources()

  // The short ones make a breach easy to read, and the long one gets past the stage's buffer.
  for (gap, tail) in [(0, 3), (2, 3), (0, length)] {
    between = traffic.spread(trickle(gap))
    rest = trickle_to_end(tail, plenty, traffic)
    if zero_request == :ignored {
      comparisons.push(with_zeros(plenty, between, rest, traffic, largest))
    }

    for amounts in enormous_requests(largest) {
      comparisons.push(with_enormous(amounts, between, rest, traffic, largest))
    }
  }

  comparisons
}

fn trickle_to_end(items: Size, plenty: Size, traffic: Traffic) -> List<Move> {
  claim every move in result { move is not :request(_) }

  traffic.spread(trickle(items) + [:end(:complete), :wait(plenty)])
}

fn with_zeros(
  plenty: Size,
  between: [Move],
  rest: [Move],
  traffic: Traffic,
  largest: LargestRequest,
) -> Comparison {
  var moves: List<Move> = [:request(0)] + between
  for amount in [1, 0, ample_within(largest, plenty), 0] {
    moves.push(:request(amount))
    moves.extend(between)
  }

  of_zeros(traffic.name("requests for zero"), moves + rest, largest)
}

pub fn of_zeros(name: Str, moves: [Move], largest: LargestRequest) -> Comparison {
  Comparison.new(:zeros, name, split(moves, largest), largest)
}

fn with_enormous(
  amounts: [Amount],
  between: [Move],
  rest: [Move],
  traffic: Traffic,
  largest: LargestRequest,
) -> Comparison {
  proved require every amount in amounts { amount <= largest }
  proved require are_within(between, largest) and are_within(rest, largest)

  moves = amounts.flat_map(amount => [Move.request(amount)] + between) + rest
  name = traffic.name("enormous requests")
  Comparison.new(:enormous(total_requested(moves)), name, moves, largest)
}

// From the first enormous request on, each is replaced with an ordinary one.
fn with_ordinary_requests(moves: [Move], ordinary: Amount) -> List<Move> {
  require moves.any(move => move is :request(amount) and amount > ordinary)

  claim differs_only_in_ordinary_requests(moves, result, ordinary)

  var control = List<Move>(), is_enormous = false
  for move in moves {
    if move is :request(amount) and amount > ordinary { is_enormous = true }
    control.push(if is_enormous and move is :request(_) { :request(ordinary) } else { move })
  }

  control
}

// A count of 8, 16, 32 or 64 bits, signed or not, wraps around at one of these powers of two.
const wrapping_bits = [7, 8, 15, 16, 31, 32, 63, 64]

// A stage's count may be wider than its requests, so these add the largest one up until it wraps.
pub fn sums(
  length: Size,
  reach: Size,
  traffic: Traffic,
  largest: LargestRequest,
) -> List<Comparison> {
  claim every pair in result { pair.largest == largest }

  var comparisons = List<Comparison>()
  if largest == unbounded { return comparisons }  // The enormous requests reach each total.
  for bits in wrapping_bits {
    total = i128(1) << bits
    if not largest < total <= i128(largest) * totals.max_requests(reach) { continue }
    name = traffic.name("requests that add up to 2^{bits}")
    for tail in [3, length] {
      rest = trickle_to_end(tail, 4 * length * traffic.sources(), traffic)
      moves = adding_up_to(total, largest) + rest
      comparisons.push(Comparison.new(:sum(total, ordinary_total(total)), name, moves, largest))
    }
  }

  comparisons
}

// This has all its bits set, so that a narrower count doesn't wrap it to zero too.
fn ordinary_total(total: i128) -> Amount { Int(min(total / 2 - 1, ample)) }

// A stage may act on each request, so this keeps as many as the smaller total allows. The large
// ones come first, so that the stage is never short of demand.
fn with_smaller_requests(moves: [Move], total: Amount, largest: LargestRequest) -> List<Move> {
  claim are_within(result, largest) and without_requests(result) == without_requests(moves)
  claim request_count(result) == min(request_count(moves), total_of(result))

  var control = List<Move>(), left = total
  var requests_left = moves.count(move => move is :request(_))
  for at, move in moves {
    invariant without_requests(control) == without_requests(moves[..at])
    invariant left >= 0 and total_of(control) == total - left
    invariant if total >= request_count(moves) {
      request_count(control) == request_count(moves[..at])
        and requests_left == request_count(moves) - request_count(control)
        and left >= requests_left
        and total_of(control) >= request_count(control)
    } else {
      request_count(control) == total_of(control)
        and (left == 0
          or (left < requests_left
            and requests_left == request_count(moves) - request_count(moves[..at])))
    }

    if move is not :request(_) {
      control.push(move)
    } else if left > 0 {
      requests_left -= 1
      amount = (left - requests_left).clamp(1, largest)
      control.push(:request(amount))
      left -= amount
    }
  }

  control
}

// A count that's capped doesn't wrap around, so it only shows once that many items have gone by.
// These draw on one large request for `reach` items, where the control requests each item by
// itself. A stage may have a separate path for its largest request. Where that's too small, they
// draw on several that were made at once.
pub fn long_draws(
  reach: Size,
  traffic: Traffic,
  largest: LargestRequest = unbounded,
) -> List<LongDraw> {
  claim every pair in result {
    are_within(pair.scenario.moves, largest) and are_within(pair.control.moves, largest)
  }

  // The ending is spread by itself, so no silent source sends what the control hadn't requested.
  ending = traffic.spread([pause, :end(:complete), pause])
  round = repeated([:request(1)], traffic.busy.size) + [pause, :send(1)]
  control = traffic.spread(repeated(round, reach)) + [:request(1)] + ending
  needed = reach * traffic.busy.size + 1
  name = traffic.name(
    "a long draw on {if needed <= largest { "one request" } else { "several requests" }}"
  )
  amounts: List<Amount> = if largest > ample { [ample, largest] } else { [largest] }
  amounts.map(amount => {
    moves = [Move.request(max(amount, needed))] + traffic.spread(trickle(reach)) + copy ending
    LongDraw {
      scenario: Scenario { name, moves: split(moves, largest) },
      control: Scenario { name: "the control for {name}", moves: control },
    }
  })
}

// The first sign that a stage has lost count of its demand. Each is a breach by itself, since a
// long draw's control is requested at another pace, and so may fairly deliver other items.
pub fn shortfall(events: [Event], contract: Contract) -> Finding {
  claim if result is :broken(at, _) {
    falls_short(events, contract, at)
  } else {
    every at in 0..events.size { not falls_short(events, contract, at) }
  }

  stall = liveness.no_stall(events)
  if stall is :broken(_, _) or not contract.promises.no_loss { return stall }
  items.no_loss(events, contract)
}

// The counts are what tell an author where the cap is.
pub fn cap_reason(shortfall_reason: Str, before: [Event]) -> Text {
  delivered = items_in(before).with_commas()
  sent = before.count(event => event is :received(_)).with_commas()
  senders = if is_join(before) { "sources" } else { "source" }
  "{shortfall_reason}, but kept up when each item was requested by itself. "
    + "It had delivered {delivered}, and its {senders} had sent {sent}"
}

fn Comparison.new(oddity: Oddity, name: Str, moves: [Move], largest: LargestRequest) -> Comparison {
  require oddity != :zeros or moves.has(:request(0))
  require oddity is not :sum(_, _) or (largest < unbounded and total_requested(moves) > largest)
  proved require are_within(moves, largest)

  ordinary = ordinary_request(largest)
  (control, shared_demand): (List<Move>, Amount?) = match oddity {
    :zeros => (moves.filter(move => move != :request(0)), none)
    :enormous(_) => (with_ordinary_requests(moves, ordinary), ordinary)
    :sum(_, total) => (with_smaller_requests(moves, total, largest), total)
  }

  Comparison {
    oddity,
    obligation: if oddity == :zeros { :zero_request } else { :no_overflow },
    scenario: Scenario { name, moves },
    control: Scenario { name: "the control for {name}", moves: control },
    shared_demand,
    largest,
  }
}

// The stage has to keep going if the control does, end as it does, and make as many items from the
// same input. It may read its source at another pace, and then the counts say nothing, unless it
// took less because it ended the stream. The input is only the same if the sources took the same
// turns.
pub fn compare(
  events: [Event],
  control: [Event],
  completes_after: CompletesAfter = :all,
) -> Finding {
  require not events.is_empty()

  claim result.is_exact(
    events.size,
    at => at == events.size - 1 and departs(events, control, completes_after),
    keeps_pace(events, control),
  )

  // A stage that does just what it does in the control, and survives, is never blamed.
  claim if events == control and not has_crashed(events) { result is not :broken(_, _) }

  // There's no credit where one run is over, with fewer items than the other has delivered.
  claim if result is :kept {
    not stops_short(events, control) and not stops_short(control, events)
  }

  // A run that ended for want of an item shows nothing about the other.
  claim if not are_comparable(events, control) { result is :unexercised }

  // A stage that walks away from its source can't hide behind the input that it didn't take.
  claim if are_comparable(events, control)
      and stops_short(events, control)
      and quits(events, completes_after)
      and senders(events).is_prefix_of(senders(control)) {
    result is :broken(_, _)
  }

  if lacks_an_item(events) or lacks_an_item(control) { return :unexercised }
  actual = summarize(events, completes_after)
  expected = summarize(control, completes_after)
  agrees = match (actual, expected) {
    (:crashed, _) => false
    // The fault is somewhere else.
    (_, :stalled | :overdelivered | :crashed) => return :unexercised
    (:steady(one), :steady(other)) => one.agrees_with(other) else return :unexercised
    else => false
  }

  if agrees { return kept_if(Standing.after(events).has_delivered) }
  :broken(events.size - 1, "{actual}, but with ordinary requests it {expected}")
}

fn lacks_an_item(events: [Event]) -> Bool { events.last() is some(:make_item_panicked(_)) }

type Summary = steady(Totals) | stalled | overdelivered | crashed

data Totals {
  senders: List<Int>,  // The source of each item that arrived.
  delivered: Size,
  ending: Ending?,
  is_settled: Bool,  // Otherwise it was still delivering when the scenario ran out.
  has_quit: Bool,    // It ended before its sources let it.
}

fn summarize(events: [Event], completes_after: CompletesAfter) -> Summary {
  if events.last() is some(:crashed(_)) { return :crashed }
  if safety.within_demand(events) is :broken(_, _) { return :overdelivered }
  if liveness.no_stall(events) is :broken(_, _) { return :stalled }
  :steady(Totals {
    senders: events.filter_map(event => if event is :received(item) { item.source } else { none }),
    delivered: items_in(events),
    ending: Standing.after(events).ending,
    is_settled: events.last() == :deadline,
    has_quit: ends_before_sources(events, completes_after),
  })
}

fn ends_before_sources(events: [Event], completes_after: CompletesAfter) -> Bool {
  claim result == quits(events, completes_after)

  end = events.find_where(event => event is :ended(_)) else return false
  standing = Standing.after(events[..end])
  match completes_after {
    :all => standing.any_source(source => source.ending is none)
    :any => not standing.any_source(source => source.ending is not none)
  }
}

// This is none if a difference in their input could explain the counts.
fn Totals.agrees_with(self, control: Totals) -> Bool? {
  are_settled = @is_settled and control.is_settled
  if are_settled and @ending != control.ending { return false }

  is_short = @is_short_of(control)
  counts_differ = is_short or control.is_short_of(self)
  if @senders == control.senders { return not counts_differ }
  if is_short and @has_quit and control.senders.first_items(@senders.size) == @senders {
    return false
  }

  if are_settled or counts_differ { none } else { true }
}

fn Totals.is_short_of(self, other: Totals) -> Bool { @is_settled and @delivered < other.delivered }

Summary is Shown {
  fn text(self) -> Text {
    match self {
      :steady(totals) if totals.is_settled => {
        end = if totals.ending is some(ending) { "then `{ending.name}`" } else { "didn't end" }
        "delivered {totals.delivered} and {end}"
      }
      :steady(_) => "kept delivering"
      :stalled => "stalled"
      :overdelivered => "delivered more than was requested"
      :crashed => "crashed"
    }
  }
}

// The scenario has the odd requests that the obligation is about, and the control only differs
// there. A sum's control makes as many requests, unless even requests for 1 would be too much.
pub spec fn is_control_for(
  obligation: Obligation,
  moves: [Move],
  control: [Move],
  largest: LargestRequest,
) -> Bool {
  ordinary = if largest == unbounded { ample } else { ordinary_request(largest) }
  match obligation {
    :zero_request => moves.has(:request(0)) and control == moves.filter(move => move != :request(0))
    :no_overflow => (has_enormous_request(moves, ordinary)
        and differs_only_in_ordinary_requests(moves, control, ordinary))
      or (largest < unbounded
        and total_of(moves) > largest
        and without_requests(moves) == without_requests(control)
        and request_count(control) == min(request_count(moves), total_of(control)))
    else => false
  }
}

pub spec fn departs(events: [Event], control: [Event], completes_after: CompletesAfter) -> Bool {
  are_comparable(events, control)
    and (has_crashed(events)
      or (is_steady(control) and not is_steady(events))
      or (is_settled(events)
        and is_settled(control)
        and stage_ending(events) != stage_ending(control))
      or (senders(events) == senders(control)
        and (stops_short(events, control) or stops_short(control, events)))
      or (senders(events).is_prefix_of(senders(control))
        and stops_short(events, control)
        and quits(events, completes_after)))
}

pub spec fn keeps_pace(events: [Event], control: [Event]) -> Bool {
  are_comparable(events, control)
    and is_steady(events)
    and is_steady(control)
    and deliveries(events) > 0
    and not stops_short(events, control)
    and not stops_short(control, events)
    and if is_settled(events) and is_settled(control) {
      stage_ending(events) == stage_ending(control)
        and senders(events) == senders(control)
        and deliveries(events) == deliveries(control)
    }
}

pub spec fn falls_short(events: [Event], contract: Contract, at: Int) -> Bool {
  liveness.stalls(events, at)
    or (contract.promises.no_loss and items.ends_short(events, contract, at))
}

spec fn are_comparable(events: [Event], control: [Event]) -> Bool {
  not runs_out_of_items(events) and not runs_out_of_items(control)
}

// One run is over, with fewer items than the other has delivered so far.
spec fn stops_short(one: [Event], other: [Event]) -> Bool {
  is_settled(one) and is_steady(other) and deliveries(one) < deliveries(other)
}

// The stage ends its stream before all its sources have ended, or before any has.
spec fn quits(events: [Event], completes_after: CompletesAfter) -> Bool {
  end = events.find_where(event => event is :ended(_)) else return false
  before = events[..end]
  match completes_after {
    :all => any source in 1..=source_count(before) { source_ending(before, source) is none }
    :any => every source in 1..=source_count(before) { source_ending(before, source) is none }
  }
}

spec fn senders(events: [Event]) -> [Int] {
  events.filter_map(event => if event is :received(item) { item.source } else { none })
}

spec fn has_enormous_request(moves: [Move], ordinary: Amount) -> Bool {
  any move in moves { move is :request(amount) and amount > ordinary }
}

spec fn differs_only_in_ordinary_requests(
  moves: [Move],
  control: [Move],
  ordinary: Amount,
) -> Bool {
  moves.size == control.size and every at, move in moves {
    control[at] == move or (move is :request(_) and control[at] == :request(ordinary))
  }
}

spec fn without_requests(moves: [Move]) -> [Move] { moves.filter(move => move is not :request(_)) }

spec fn request_count(moves: [Move]) -> Int { moves.count(move => move is :request(_)) }

pub spec fn is_steady(events: [Event]) -> Bool {
  not has_crashed(events) and every at in 0..events.size {
    not safety.is_excess(events, at) and not liveness.stalls(events, at)
  }
}

spec fn is_settled(events: [Event]) -> Bool { is_steady(events) and events.last() == :deadline }

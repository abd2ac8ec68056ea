// Whether a run with odd requests behaves as its control does with ordinary ones.
import ../contract { CompletesAfter }
import ../terms {
  deliveries, has_crashed, runs_out_of_items, source_count, source_ending, stage_ending,
}
import ../timeline { Ending, Event, Standing, items_in }
import ./finding { Finding, kept_if }
import ./liveness
import ./safety

// The stage has to keep going if the control does, end as it does, and make as many items from the
// same input. It may read its source at another pace, and then the counts say nothing, unless it
// took less because it ended the stream. The input is only the same if the sources took the same
// turns.
pub fn compare(events: [Event], control: [Event], completes_after: CompletesAfter) -> Finding {
  require not events.is_empty()

  claim result.is_exact(
    events.size,
    at => at == events.size - 1 and departs(events, control, completes_after),
    keeps_pace(events, control),
  )

  // A stage that does just what it does in the control, and survives, is never blamed.
  claim if events == control and not has_crashed(events) { result is not :broken(_, _) }

  // There's no credit where one run is over, with fewer items than the other has delivered.
  claim if result is :kept {
    not stops_short(events, control) and not stops_short(control, events)
  }

  // A run that ended for want of an item shows nothing about the other.
  claim if not are_comparable(events, control) { result is :unexercised }

  // A stage that walks away from its source can't hide behind the input that it didn't take.
  claim if are_comparable(events, control)
      and stops_short(events, control)
      and quits(events, completes_after)
      and senders(events).is_prefix_of(senders(control)) {
    result is :broken(_, _)
  }

  if lacks_an_item(events) or lacks_an_item(control) { return :unexercised }
  actual = summarize(events, completes_after)
  expected = summarize(control, completes_after)
  agrees = match (actual, expected) {
    (:crashed, _) => false
    // The fault is somewhere else.
    (_, :stalled | :overdelivered | :crashed) => return :unexercised
    (:steady(one), :steady(other)) => one.agrees_with(other) else return :unexercised
    else => false
  }

  if agrees { return kept_if(Standing.after(events).has_delivered) }
  :broken(events.size - 1, "{actual}, but with ordinary requests it {expected}")
}

// A run that crashed, stalled or delivered too much is at fault whatever its timing was.
pub fn runs_steadily(events: [Event]) -> Bool {
  claim result == is_steady(events)

  summarize(events, :all) is :steady(_)
}

fn lacks_an_item(events: [Event]) -> Bool { events.last() is some(:make_item_panicked(_)) }

type Summary = steady(Flow) | stalled | overdelivered | crashed

// What went into and came out of a steady run.
data Flow {
  senders: List<Int>,  // The source of each item that arrived.
  delivered: Size,
  ending: Ending?,
  is_settled: Bool,  // Otherwise it was still delivering when the scenario ran out.
  has_quit: Bool,    // It ended before its sources let it.
}

fn summarize(events: [Event], completes_after: CompletesAfter) -> Summary {
  if events.last() is some(:crashed(_)) { return :crashed }
  if safety.within_demand(events) is :broken(_, _) { return :overdelivered }
  if liveness.no_stall(events) is :broken(_, _) { return :stalled }
  :steady(Flow {
    senders: events.filter_map(event => if event is :received(item) { item.source } else { none }),
    delivered: items_in(events),
    ending: Standing.after(events).ending,
    is_settled: events.last() == :deadline,
    has_quit: ends_before_sources(events, completes_after),
  })
}

fn ends_before_sources(events: [Event], completes_after: CompletesAfter) -> Bool {
  claim result == quits(events, completes_after)

  end = events.find_where(event => event is :ended(_)) else return false
  standing = Standing.after(events[..end])
  match completes_after {
    :all => standing.any_source(source => source.ending is none)
    :any => not standing.any_source(source => source.ending is not none)
  }
}

// This is none if a difference in their input could explain the counts.
fn Flow.agrees_with(self, control: Flow) -> Bool? {
  are_settled = @is_settled and control.is_settled
  if are_settled and @ending != control.ending { return false }

  is_short = @is_short_of(control)
  counts_differ = is_short or control.is_short_of(self)
  if @senders == control.senders { return not counts_differ }
  if is_short and @has_quit and control.senders.first_items(@senders.size) == @senders {
    return false
  }

  if are_settled or counts_differ { none } else { true }
}

fn Flow.is_short_of(self, other: Flow) -> Bool { @is_settled and @delivered < other.delivered }

Summary is Shown {
  fn text(self) -> Text {
    match self {
      :steady(flow) if flow.is_settled => {
        end = if flow.ending is some(ending) { "then `{ending.name}`" } else { "didn't end" }
        "delivered {flow.delivered} and {end}"
      }
      :steady(_) => "kept delivering"
      :stalled => "stalled"
      :overdelivered => "delivered more than was requested"
      :crashed => "crashed"
    }
  }
}

// What breaks and exercises the rule.

pub spec fn departs(events: [Event], control: [Event], completes_after: CompletesAfter) -> Bool {
  are_comparable(events, control)
    and (has_crashed(events)
      or (is_steady(control) and not is_steady(events))
      or (is_settled(events)
        and is_settled(control)
        and stage_ending(events) != stage_ending(control))
      or (senders(events) == senders(control)
        and (stops_short(events, control) or stops_short(control, events)))
      or (senders(events).is_prefix_of(senders(control))
        and stops_short(events, control)
        and quits(events, completes_after)))
}

pub spec fn keeps_pace(events: [Event], control: [Event]) -> Bool {
  are_comparable(events, control)
    and is_steady(events)
    and is_steady(control)
    and deliveries(events) > 0
    and not stops_short(events, control)
    and not stops_short(control, events)
    and if is_settled(events) and is_settled(control) {
      stage_ending(events) == stage_ending(control)
        and senders(events) == senders(control)
        and deliveries(events) == deliveries(control)
    }
}

spec fn are_comparable(events: [Event], control: [Event]) -> Bool {
  not runs_out_of_items(events) and not runs_out_of_items(control)
}

// One run is over, with fewer items than the other has delivered so far.
spec fn stops_short(one: [Event], other: [Event]) -> Bool {
  is_settled(one) and is_steady(other) and deliveries(one) < deliveries(other)
}

// The stage ends its stream before all its sources have ended, or before any has.
spec fn quits(events: [Event], completes_after: CompletesAfter) -> Bool {
  end = events.find_where(event => event is :ended(_)) else return false
  before = events[..end]
  match completes_after {
    :all => any source in 1..=source_count(before) { source_ending(before, source) is none }
    :any => every source in 1..=source_count(before) { source_ending(before, source) is none }
  }
}

spec fn senders(events: [Event]) -> [Int] {
  events.filter_map(event => if event is :received(item) { item.source } else { none })
}

pub spec fn is_steady(events: [Event]) -> Bool {
  not has_crashed(events) and every at in 0..events.size {
    not safety.is_excess(events, at) and not liveness.stalls(events, at)
  }
}

spec fn is_settled(events: [Event]) -> Bool { is_steady(events) and events.last() == :deadline }

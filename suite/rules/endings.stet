// Which ending a stage owes its subscriber, once its sources have begun to end.
import ../contract { CompletesAfter, Contract, is_stream_owed }
import ../terms {
  completes_stream, is_any_awaited, is_any_running, is_owed, is_running, source_count, sums_up,
  timely_ending, unmet_demand,
}
import ../timeline { Ending, Event, Origin, SourceStanding, Standing }
import ../wording { source_name }
import ./finding { Finding }

// If the sources bring an open stream to `ending`, the stage passes that on. It may wait for demand
// first, since it may have items to deliver, and it may hold an error while it awaits a source.
pub fn forwards(events: [Event], ending: Ending, contract: Contract) -> Finding {
  claim result.is_exact(
    events.size,
    at => withholds_ending(events, ending, contract, at),
    passes_ending_on(events, ending, contract),
  )

  // A stage gets neither blame nor credit for the ending of a source that it had let go.
  claim if result is not :unexercised { ends_uncanceled(events, ending) }

  // A stream that needed a source which failed is never passed off as complete, whatever was
  // requested.
  claim every at in 0..events.size {
    if ending == :error
        and completes_stream(events, at)
        and has_failed(events[..at])
        and (contract.completes_after == :all or not completes_before(events, at)) {
      result is :broken(_, _)
    }
  }

  var progress = Progress { completes_after: contract.completes_after }, either_will_do = false
  for at, event in events {
    invariant progress.completes_after == contract.completes_after and progress.seen == events[..at]
    invariant either_will_do == will_either_do(events, contract.completes_after, at)
    invariant every earlier in 0..at {
      not withholds_ending(events, ending, contract, earlier)
        and not (events[earlier] == :ended(ending)
          and owes_ending(events, ending, contract, earlier))
    }

    if (event is :ended(_) or (event is :deadline and progress.standing.demand > 0))
        and is_stream_owed(progress.standing, event, contract.zero_request)
        and progress.source_owed(ending) is some(source) {
      proof owed_ending_was_uncanceled(events, at, ending, contract.completes_after)
      if event is :ended(actual) {
        if either_will_do { return :unexercised }
        if actual == ending { return :kept }
        return :broken(at, "turned {signal_name(events, source, ending)} into `{actual.name}`")
      }

      if ending == :complete or not progress.standing.awaits_a_source() {
        return :broken(at, "didn't pass on {signal_name(events, source, ending)}")
      }
    }

    if event is :source_ended(source, :error) and progress.is_error_too_late(source) {
      either_will_do = true
    }

    progress.apply(event)
  }

  :unexercised
}

fn signal_name(events: [Event], source: Int, ending: Ending) -> Text {
  "{source_name(events, source)}'s `{ending.name}`"
}

type Progress {
  completes_after: CompletesAfter,
  standing: Standing = Standing {},
  // The items that have arrived and not been delivered since. Only `:any` needs them.
  undelivered: Set<Origin> = Set(),
  are_items_known: Bool = true,
  seen: ProofOnly<List<Event>> = proof_only([]),
}
  claim sums_up(@standing, @seen)
  claim @are_items_known == (@completes_after == :all or not @seen.has(:origins_panicked))
  claim if @completes_after == :any {
    every item: Origin { @undelivered.has(item) == is_undelivered(@seen, item) }
  }

fn Progress.apply(edit self, event: Event) {
  claim @seen == old @seen + [event]

  @standing.apply(event)
  @seen = proof_only(@seen + [event])
  if @completes_after == :all { return }
  match event {
    :received(item) => @undelivered.add(item)
    :delivered(items) => remove_all(edit @undelivered, items)
    :origins_panicked => @are_items_known = false
    else => {}
  }
}

fn remove_all(edit set: Set<Origin>, items: [Origin]) {
  claim every item: Origin {
    set.has(item) == ((old set).has(item) and not items.has(item))
  }

  for item in items { _ = set.swap_remove(item) }
}

// A source whose `ending` the stage owes.
fn Progress.source_owed(self, ending: Ending) -> Int? {
  claim (result is not none) == brings_about(@seen, ending, @completes_after)

  failed = @standing.find_source(source => source.timely_ending == :error)
  if ending == :error { return failed }
  if failed is not none { return none }
  for source in 1..@standing.source_count + 1 {
    if @standing.source(source).timely_ending != :complete { continue }
    is_owed = match @completes_after {
      :all => not @standing.any_source(SourceStanding.is_running)
      :any => not @standing.awaits_a_source() or not @undelivered.any(item => item.source == source)
    }

    if is_owed { return source }
  }

  none
}

// The source fails when completion is already owed, or may be, since its items aren't known.
fn Progress.is_error_too_late(self, source: Int) -> Bool {
  claim result == fails_too_late(@seen, @completes_after, source)

  1 <= source <= @standing.source_count
    and @standing.source(source).is_running()
    and (@source_owed(:complete) is not none
      or (not @are_items_known
        and @source_owed(:error) is none
        and @standing.any_source(other => other.timely_ending == :complete)))
}

// What breaks the rule.

pub spec fn withholds_ending(events: [Event], ending: Ending, contract: Contract, at: Int) -> Bool {
  owes_ending(events, ending, contract, at) and match events[at] {
    :ended(actual) => actual != ending and not will_either_do(events, contract.completes_after, at)
    :deadline =>
      unmet_demand(events[..at]) > 0 and not (ending == :error and is_any_awaited(events[..at]))
    else => false
  }
}

// What exercises it.

pub spec fn passes_ending_on(events: [Event], ending: Ending, contract: Contract) -> Bool {
  any at in 0..events.size {
    owes_ending(events, ending, contract, at)
      and events[at] == :ended(ending)
      and not will_either_do(events, contract.completes_after, at)
  }
}

// The words that those use.

spec fn owes_ending(events: [Event], ending: Ending, contract: Contract, at: Int) -> Bool {
  is_owed(events, contract.zero_request, at)
    and brings_about(events[..at], ending, contract.completes_after)
}

spec fn brings_about(events: [Event], ending: Ending, completes_after: CompletesAfter) -> Bool {
  opaque
  match ending {
    :complete => owes_completion(events, completes_after)
    :error => has_failed(events)
  }
}

spec fn has_failed(events: [Event]) -> Bool {
  any source in 1..=source_count(events) { timely_ending(events, source) == :error }
}

spec fn has_completed(events: [Event]) -> Bool {
  any source in 1..=source_count(events) { timely_ending(events, source) == :complete }
}

spec fn owes_completion(events: [Event], completes_after: CompletesAfter) -> Bool {
  not has_failed(events) and any source in 1..=source_count(events) {
    timely_ending(events, source) == :complete and match completes_after {
      :all => not is_any_running(events)
      :any => not is_any_awaited(events) or every item: Origin {
        if item.source == source { not is_undelivered(events, item) }
      }
    }
  }
}

// Before `end`, a running source failed when completion was already owed, or may have been.
spec fn will_either_do(events: [Event], completes_after: CompletesAfter, end: Int) -> Bool {
  any at in 0..min(end, events.size) {
    events[at] is :source_ended(source, :error)
      and fails_too_late(events[..at], completes_after, source)
  }
}

spec fn fails_too_late(before: [Event], completes_after: CompletesAfter, source: Int) -> Bool {
  opaque
  1 <= source <= source_count(before)
    and is_running(before, source)
    and (owes_completion(before, completes_after)
      or (completes_after == :any
        and before.has(:origins_panicked)
        and has_completed(before)
        and not has_failed(before)))
}

spec fn is_undelivered(events: [Event], item: Origin) -> Bool {
  last = events.last() else return false
  if last is :delivered(items) and items.has(item) { return false }
  last == :received(item) or is_undelivered(events[..events.size - 1], item)
}

spec fn completes_before(events: [Event], end: Int) -> Bool {
  any at in 0..min(end, events.size) {
    has_completed(events[..at]) and not has_failed(events[..at])
  }
}

// A source ended this way before the stage had canceled it.
spec fn ends_uncanceled(events: [Event], ending: Ending) -> Bool {
  any at, event in events {
    event is :source_ended(source, how)
      and how == ending
      and not events[..at].has(:canceled_source(source))
  }
}

proof fn owed_ending_was_uncanceled(
  events: [Event],
  end: Int,
  ending: Ending,
  completes_after: CompletesAfter,
) {
  require 0 <= end <= events.size and brings_about(events[..end], ending, completes_after)

  claim ends_uncanceled(events, ending)
}

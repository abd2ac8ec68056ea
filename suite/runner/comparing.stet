// Plays a scenario beside its control, and scores the difference.
part of runner

pub fn Runner.compare_all(edit self, take pairs: List<Comparison>, reach: Size) {
  proved require every pair in pairs { pair.largest == @card.contract.largest_request }

  claim if succeeds { follows_evidence(old @card, @card) }

  for pair in take pairs {
    invariant follows_evidence(old @card, @card)

    @compare(pair, reach)
  }
}

// Plays a comparison, and tops it up until the stage's unmet demand gets to its total.
fn Runner.compare(edit self, take first: Comparison, reach: Size) {
  proved require first.largest == @card.contract.largest_request

  claim if succeeds { follows_evidence(old @card, @card) }

  var pair = first
  loop {
    invariant pair.largest == @card.contract.largest_request
    invariant follows_evidence(old @card, @card)

    events = @compare_once(pair) else return
    pair = pair.topped_up(events, reach) else return
  }
}

// Returns the scenario's timeline, if both runs were played.
fn Runner.compare_once(edit self, pair: Comparison) -> List<Event>? {
  proved require pair.largest == @card.contract.largest_request

  claim if succeeds { follows_evidence(old @card, @card) }

  // A sum may take more requests than the limits were set for.
  (events, control) = try if pair.is_sum() {
    @play_pair_within_limits(pair)
  } else {
    @play_ordinary_pair(pair)
  }

  finding = pair.judge(events, control, @card.contract.completes_after)

  // A stage may choose when to deliver, and the suite's waits and races can turn that into a
  // different count. So once it's been seen to, it's only judged with fixed ticks.
  if finding is :broken(_, _) and runs_steadily(events) {
    replays = @replay_with_fixed_ticks(pair)
    if differ_in_timing(events, control) or replays.any(Replay.differs_in_timing) {
      [brisk, slow] = replays else return events
      (pace, paced_finding) = judge_replays(brisk, slow, @card.contract)
      shown = if pace == :brisk { brisk } else { slow }
      prove follows_evidence(old @card, @card)
      prove was_pair_played(shown.pair, shown.events, shown.control)
      prove owes_nothing_to_waits(shown.pair.scenario.moves, shown.events, shown.control)
      prove is_backed(paced_finding, shown.pair, shown.events, @card.contract)
      @card.note(shown.pair.obligation, paced_finding, shown.pair.scenario, shown.events)
      prove follows_evidence(old @card, @card)
      return events
    }
  }

  prove follows_evidence(old @card, @card)
  prove if finding is :broken(_, _) { owes_nothing_to_waits(pair.scenario.moves, events, control) }
  prove is_backed(finding, pair, events, @card.contract)
  @card.note(pair.obligation, finding, pair.scenario, events)
  prove follows_evidence(old @card, @card)
  events
}

// Returns a brisk replay and then a slow one, or as many as could be played. None is needed once
// the obligation has failed.
fn Runner.replay_with_fixed_ticks(edit self, original: Comparison) -> List<Replay> {
  proved require original.largest == @card.contract.largest_request

  claim if succeeds { follows_evidence(old @card, @card) }
  claim if succeeds {
    every replay in result {
      replay.pair.largest == original.largest
        and has_fixed_ticks(replay.pair.scenario.moves)
        and was_pair_played(replay.pair, replay.events, replay.control)
    }
  }

  var replays = List<Replay>()
  if @card.was_broken(original.obligation) { return replays }
  for pace in Pace.all {
    invariant follows_evidence(old @card, @card)

    pair = original.paced(pace, @card.contract.max_delay)
    (events, control) = @play_pair_within_limits(pair) else break
    replays.push(Replay { pair, events, control })
  }

  replays
}

// Returns the scenario's timeline and then its control's.
fn Runner.play_ordinary_pair(edit self, pair: Comparison) -> (List<Event>, List<Event>)? {
  proved require pair.largest == @card.contract.largest_request

  claim if succeeds { follows_evidence(old @card, @card) }
  claim if succeeds and result is some((events, control)) { was_pair_played(pair, events, control) }

  control = @play(pair.control, :ordinary)
  events = @play(pair.scenario, :ordinary)
  (try events, try control)
}

// The same, but going over a limit isn't a breach. It's none if the scenario does, or a sum's
// control.
fn Runner.play_pair_within_limits(edit self, pair: Comparison) -> (List<Event>, List<Event>)? {
  proved require pair.largest == @card.contract.largest_request

  claim if succeeds { follows_evidence(old @card, @card) }
  claim if succeeds and result is some((events, control)) { was_pair_played(pair, events, control) }

  control = try @play(pair.control, if pair.is_sum() { :sum_control } else { :probe })
  if pair.is_sum() and is_over_a_limit(control) { return none }
  events = try @play(pair.scenario, :probe)
  if is_over_a_limit(events) { none } else { (events, control) }
}

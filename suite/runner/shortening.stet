// Leaves a breach's needless moves out.
part of runner

// Shortening replays a scenario for each of its moves, so longer ones only lose their tails.
const max_moves_to_shorten = 300

// An attempt at one breach may turn up another, so this goes round until none gets shorter.
pub fn Runner.shorten_breaches(edit self) {
  claim if succeeds { follows_evidence(old @card, @card) }

  loop {
    invariant follows_evidence(old @card, @card)

    lengths = @card.breach_lengths()
    for obligation in Obligation.all {
      @halve_breach(obligation)
      @shorten_breach(obligation)
    }

    if @card.breach_lengths() == lengths { return }
  }
}

// Tries a long breach without its second half, since it may have come early in its run.
fn Runner.halve_breach(edit self, obligation: Obligation) {
  claim if succeeds { follows_evidence(old @card, @card) }

  :failed(breach) = @card.verdict(obligation) else return
  moves = breach.scenario.moves
  if moves.size <= max_moves_to_shorten { return }
  _ = @play(Scenario { name: breach.scenario.name, moves: moves[..moves.size / 2] }, :probe)
}

// Tries a breach without each of its moves in turn. It's the scorecard that keeps the shortest one.
fn Runner.shorten_breach(edit self, obligation: Obligation) {
  claim if succeeds { follows_evidence(old @card, @card) }

  var at = 0
  while @card.verdict(obligation) is :failed(breach)
      and at < breach.scenario.moves.size <= max_moves_to_shorten {
    var attempt = copy breach.scenario
    _ = attempt.moves.remove(at)
    _ = @play(attempt, :probe)
    if @card.verdict(obligation) == :failed(breach) { at += 1 }
  }
}

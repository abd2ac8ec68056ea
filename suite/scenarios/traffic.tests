const script: List<Move> = [:request(9), :send(2), :end(:error), :cancel]

test "one source's moves are left as they are" (moves: List<Move>) {
  expect Traffic.all(1).map(traffic => (traffic.name("a run"), traffic.spread(moves)))
    == [("a run", moves)]
}

test "busy sources take turns, and each has its own ending" {
  round: List<Move> = [:send_from(1, 1), :send_from(2, 1)]
  expect Traffic.together(2).spread(script)
    == [Move.request(9)]
      + round
      + round
      + [:end_source(1, :error), pause, :end_source(2, :error), :cancel]
}

test "a silent source catches up on both sides of the busy one's ending" {
  traffic = Traffic.all(2)[3]
  expect traffic.name("a run") == "a run, with source 2 busy and the rest silent"
  expect traffic.spread(script).filter(move => move != pause) == [
    :request(9),
    :send_from(2, 2),
    :send_from(1, 1),
    :end_source(2, :error),
    :send_from(1, 1),
    :end_source(1, :complete),
    :cancel,
  ]
}

test "a finished source completes after the opening requests, and before the first item" {
  expect Traffic.all(2)[4].spread(script[..2])
    == [:request(9), :end_source(1, :complete), pause, :send_from(2, 2)]
}

test "every source is ended, and none is offered more than the one source was" {
  sources = each(2..=4)
  for traffic in Traffic.all(sources) + Traffic.with_one_silent(sources) {
    moves = traffic.spread(script)
    for source in 1..=sources {
      expect moves.any(move => move is :end_source(ended, _) and ended == source)
      expect moves.sum(move => if move is :send_from(from, count) and from == source {
        count
      } else {
        0
      }) == if traffic.finished.has(source) { 0 } else { 2 }
    }
  }
}

import ./timeline { Origin }

test "each signal is drawn on its own side, and points to its receiver" {
  events: List<Event> = [
    :started(1),
    :requested(2),
    :requested_source(1, unbounded),
    :received(Origin(1, 1)),
    :delivered([Origin(1, 1)]),
    :ticked(3),
    :delivered([Origin(1, 2), Origin(1, 3)]),
    :canceled,
    :canceled_source(1),
    :source_ended(1, :error),
    :ended(:complete),
    :deadline,
    :ticked(1),
    :crashed(:out_of_time),
  ]

  expect draw(events) == """
                             SOURCE   STAGE   SUBSCRIBER             DEMAND
           1                          start
           2                            |     <-- request 2          2
           3  <-- request unbounded     |
           4             item 1 -->     |
           5                            |     item 1 -->             1
           6                         3 ticks
           7                            |     item [2, 3] -->        0
           8                            |     <-- cancel
           9             <-- cancel     |
          10              error -->     |
          11                            |     complete -->
          12                        deadline
          13                         1 tick
          14                        out of time
    """
}

test "a long timeline shows its opening and its breach, and counts what it leaves out" {
  events = List.filled(1000, Event.requested(unbounded))
  drawing = draw_breach(events, 499)
  lines = drawing.lines()
  expect lines.size == 42
  expect lines[9].trim() == "(467 more)" and lines[41].trim() == "(494 more)"
  expect lines[34].trim().starts_with(">> 500") and lines[34].ends_with(" 4611686018427387903500")
  expect drawing.count(">>") == 1
}

type Position = Int where 0 <= it < 120

// The positions of the events that a drawing shows.
fn positions_in(drawing: Str) -> List<Int> {
  drawing.lines().filter_map(row => {
    number = try row.first_bytes(8).trim().trim_prefix(">> ").to_int()
    number - 1
  })
}

test "the last delivery before a breach is shown too, with three events on each side" (
  deliveries: List<Position>,
  breach: Position,
) {
  var events = List.filled(120, Event.deadline)
  for at in deliveries { events[at] = :delivered([Origin(1, at)]) }

  last = deliveries.filter(at => at < breach).max()
  expected = List.filled_by(120, at => at).filter(at => {
    at < 8 or -24 <= at - breach <= 6 or (last is some(delivery) and -3 <= at - delivery <= 3)
  })

  expect positions_in(draw_breach(events, breach)) == expected
}

test "a join's drawing says which source each signal belongs to" {
  events: List<Event> = [
    :started(2),
    :requested_source(2, unbounded),
    :requested(2),
    :received(Origin(2, 1)),
    :delivered([Origin(2, 1)]),
    :delivered([Origin(1, 1), Origin(2, 2)]),
    :source_ended(1, :complete),
    :canceled_source(3),
    :crashed(:no_such_source),
  ]

  expect draw(events) == """
                                       SOURCE   STAGE   SUBSCRIBER                              DEMAND
           1                                    start
           2  source 2  <-- request unbounded     |
           3                                      |     <-- request 2                           2
           4  source 2             item 1 -->     |
           5                                      |     item 1 of source 2 -->                  1
           6                                      |     item [1 of source 1, 2 of source 2] --> 0
           7  source 1           complete -->     |
           8  source 3             <-- cancel     |
           9                                  no such source
    """
}

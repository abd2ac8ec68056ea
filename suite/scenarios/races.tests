import ../timeline { unbounded }

test "every order of three moves is raced, from each opening" {
  races = Races(1, unbounded)
  played = Set.of(List.filled_by(races.count(3), index => races.race(3, index).moves))
  expect played.size == 2 * 11 * 11 * 11
}

test "each of a join's sources races by itself" {
  (sources, racers) = each((2, 15), (3, 16), (4, 19))
  races = Races(sources, unbounded)
  played = Set.of(List.filled_by(races.count(2), index => races.race(2, index).moves))
  expect played.size == 2 * racers * racers
  expect played.any(moves => moves[..2] == [:end_source(sources, :error), :send_from(1, 1)])
}

test "a random race is decided by its seed and its index" {
  races = Races(each(1, 2), unbounded)
  expect races.random_race(7, 1) == races.random_race(7, 1)
  expect races.random_race(7, 1) != races.random_race(7, 2)
  expect races.random_race(7, 1) != races.random_race(8, 1)
}

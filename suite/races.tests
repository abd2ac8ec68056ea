test "every order of three moves is raced, from each opening" {
  played = Set.of(List.filled_by(count(3), index => race(3, index).moves))
  expect played.size == 2 * 11 * 11 * 11
}

test "a random race is decided by its seed and its index" {
  expect random_race(7, 1) == random_race(7, 1)
  expect random_race(7, 1) != random_race(7, 2)
  expect random_race(7, 1) != random_race(8, 1)
}

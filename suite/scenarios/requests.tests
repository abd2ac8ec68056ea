test "only a request that's too large is split, and its total stays the same" {
  expect split([:request(0), :request(3), :tick, :request(7), :request(6)], 3) == [
    :request(0),
    :request(3),
    :tick,
    :request(3),
    :request(3),
    :request(1),
    :request(3),
    :request(3),
  ]
}

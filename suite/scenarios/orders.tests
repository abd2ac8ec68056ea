test "each source ends once, either way and in any order, with a cancel before any one or none" {
  (sources, count) = each(([1, 2][..], 2 * 4 * 3), ([1, 2, 3, 4][..], 24 * 16 * 5))
  found = orders(sources)
  expect found.size == count and Set.of(found).size == count
  for order in found {
    ended = order.filter_map(move => if move is :end_source(source, _) { source } else { none })
    expect ended.sorted() == sources and order.size <= sources.size + 1
  }
}

expect all(1).is_empty()

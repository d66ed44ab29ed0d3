fn offer(rank: Int, id: Id, links: Size, via: Id, expires: Millis) -> Offer {
  Offer { route: Route { clock: Clock { rank, id }, links, via }, expires }
}

test "quality comes first, then identity, then distance, then the neighbor" {
  best_first = [
    offer(1, 9, 9, 9, 100),
    offer(2, 1, 9, 9, 100),
    offer(2, 2, 1, 9, 100),
    offer(2, 2, 2, 1, 100),
    offer(2, 2, 2, 2, 100),
  ]
  for first in 0..best_first.size {
    expect shortlist(best_first[first..].reversed(), 0) == [best_first[first]]
  }
}

test "a worse offer is kept only if it outlasts the better ones" {
  best = offer(1, 1, 1, 1, 100)
  fallback = offer(2, 2, 1, 2, 101)
  useless = offer(3, 3, 1, 3, 101)
  expect shortlist([useless, fallback, best], 0) == [best, fallback]
}

test "only the longest lasting copy of an offer is kept" {
  copies = [100, 300, 200].map(expires => offer(1, 1, 1, 1, expires))
  expect shortlist(copies, 0) == [offer(1, 1, 1, 1, 300)]
}

test "an offer is gone at the very moment that it expires" {
  only = offer(1, 1, 1, 1, 100)
  expect shortlist([only], 99) == [only]
  expect shortlist([only], 100).is_empty()
}

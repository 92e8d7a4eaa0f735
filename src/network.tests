test "a link to an item that isn't there is refused" {
  link = Link { a: 0, b: each(-1, 3), weight: 1 }
  expect Network.new(3, [link]) fails UnknownItem { item_count: 3, .. }
}

test "the lightest link joins two pieces, but one with no weight doesn't" {
  network = Network.new(5, [
    Link { a: 4, b: 0, weight: 1 },
    Link { a: 1, b: 2, weight: 0 },
    Link { a: 3, b: 3, weight: 9 },
    Link { a: 2, b: 4, weight: 4_000_000_000 },
  ])

  expect network.links.size == 2
  expect network.volumes() == [1, 0, 4_000_000_000, 0, 4_000_000_001]
  expect network.pieces().sets() == [[0, 2, 4], [1], [3]]
}

import ../test/support/samples { chain }

test "a region keeps the links among its members, and their first numbers" {
  regions = Region.whole(chain([1, 2, 3, 4, 5])).divide(Partition.by_key([0, 0, 1, 1, 0, 0]))
  expect regions.map(region => region.members) == [[0, 1, 4, 5], [2, 3]]
  expect regions[0].network.links
    == [Link { a: 0, b: 1, weight: 1 }, Link { a: 2, b: 3, weight: 5 }]
  expect regions[1].network.links == [Link { a: 0, b: 1, weight: 3 }]

  inner = regions[0].divide(Partition.by_key([0, 1, 1, 1]))[1]
  expect inner.members == [1, 4, 5] and inner.network.links == [Link { a: 1, b: 2, weight: 5 }]
}

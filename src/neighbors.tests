import ./linking { full_weight }
import ./network { Link }
import ../test/support/links { link_numbers, pairs }

test "duplicates don't crowd out other neighbors" {
  network = link_numbers(List.filled_by(60, item => F64(item / 20)), 2)
  expect network.pieces().count == 1
  expect network.links.has(Link { a: 20, b: 39, weight: full_weight })
}

test "a duplicate has its original's neighbors, even those that come after it" {
  network = link_numbers([0.0, 1.0, 50.0, 50.0, 51.0], 1)
  expect pairs(network) == [(0, 1), (2, 3), (2, 4), (3, 4)]
  expect network.links[2].weight == network.links[3].weight
}

expect pairs(link_numbers([5.0, 5.0, 5.0], 4)) == [(0, 1), (0, 2)]
expect link_numbers([], 3).item_count == 0
expect pairs(link_numbers([1.0, 2.0], Int.max_value())) == [(0, 1)]

test "the links are those that sorting each item's distances gives" (spots: [u8], extra: u8) {
  places = Set.of(spots).keys().map(spot => F64(spot))
  limit = 1 + Int(extra) % 5
  var expected = Set<(Int, Int)>()
  for a, place in places {
    others = List.filled_by(places.size, b => b).filter(b => b != a)
    for b in others.sorted_by(other => (places[other] - place).abs()).first_items(limit) {
      expected.add((min(a, b), max(a, b)))
    }
  }

  expect pairs(link_numbers(places, limit)) == expected.keys().sorted()
}

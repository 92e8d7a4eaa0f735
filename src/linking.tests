import random
import ./measure { link_by_distance }
import ./partition { Partition }
import ../test/support/links { link_numbers, pairs }
import ../test/support/plain_links { Table }
import ../test/support/samples { SmallCount }

test "a weight is exp(-distance² / the product of the two spacings)" {
  // The spacings are 1, 1 and 2.
  expect link_numbers([0.0, 1.0, 3.0], 1).links
    == [Link { a: 0, b: 1, weight: 367_879_441 }, Link { a: 1, b: 2, weight: 135_335_283 }]
}

test "the unit of distance doesn't matter" {
  unit = each(1e-300, 1e-3, 1e300)
  places = [0.0, 1.0, 3.0, 7.5, 8.0]
  expect link_numbers(places.map(place => place * unit), 2).links == link_numbers(places, 2).links
}

test "a remote item keeps a link, with the least weight" {
  expect link_numbers([0.0, 1e-300, 1e300], 1).links[1] == Link { a: 0, b: 2, weight: 1 }
}

test "a link of full weight doesn't make its items duplicates" {
  network = link_numbers([0.0, 1e-9, 1.0, 2.0, 3.0], 4)
  expect network.links[0].weight == full_weight and network.duplicates().count == 5
}

test "links, weights and copies are those that the rules give" (limit: SmallCount, seed: Int) {
  var rng = random.new(seed), asked = Set<(Size, Size)>()
  measure = Table.drawn(edit rng)
  items = List<Size>.filled_by(measure.size, item => item)
  network = link_by_distance(items, (a, b) => {
    expect a < b and not asked.has((a, b))
    asked.add((a, b))
    measure.distance(a, b)
  }, limit)

  expect network.links == measure.plain_links(limit)
  expect network.duplicates().labels == Partition.by_key(measure.originals()).labels
}

test "distances needn't obey any geometry" (distances: [F64; 36]) {
  network = link_by_distance([0, 1, 2, 3, 4, 5], (a, b) => {
    distance = distances[6 * a + b].abs()
    if distance.is_nan() { F64.infinity() } else { distance }
  }, 3)

  expect network.links.all(link => 1 <= link.weight <= full_weight)
  expect Set.of(pairs(network)).size == network.links.size
}

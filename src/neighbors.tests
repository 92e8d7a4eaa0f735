import random
import ./partition { Partition }
import ../test/support/links { link_numbers }
import ../test/support/plain_links { Similarities, Table }
import ../test/support/samples { SmallCount }

fn pairs(network: Network) -> List<(Int, Int)> { network.links.map(link => (link.a, link.b)) }

test "a weight is exp(-distance² / the product of the two spacings)" {
  // The spacings are 1, 1 and 2.
  expect link_numbers([0.0, 1.0, 3.0], 1).links
    == [Link { a: 0, b: 1, weight: 367_879_441 }, Link { a: 1, b: 2, weight: 135_335_283 }]
}

test "the unit of distance doesn't matter" {
  unit = each(1e-300, 1e-3, 1e300)
  places = [0.0, 1.0, 3.0, 7.5, 8.0]
  expect link_numbers(places.map(place => place * unit), 2).links == link_numbers(places, 2).links
}

test "a remote item keeps a link, with the least weight" {
  expect link_numbers([0.0, 1e-300, 1e300], 1).links[1] == Link { a: 0, b: 2, weight: 1 }
}

test "duplicates don't crowd out other neighbors" {
  network = link_numbers(List.filled_by(60, item => F64(item / 20)), 2)
  expect network.pieces().count == 1
  expect network.links.has(Link { a: 20, b: 39, weight: full_weight })
}

test "a duplicate has its original's neighbors, even those that come after it" {
  network = link_numbers([0.0, 1.0, 50.0, 50.0, 51.0], 1)
  expect pairs(network) == [(0, 1), (2, 3), (2, 4), (3, 4)]
  expect network.links[2].weight == network.links[3].weight
}

test "a link of full weight doesn't make its items duplicates" {
  network = link_numbers([0.0, 1e-9, 1.0, 2.0, 3.0], 4)
  expect network.links[0].weight == full_weight and network.duplicates().count == 5
}

expect pairs(link_numbers([5.0, 5.0, 5.0], 4)) == [(0, 1), (0, 2)]
expect link_numbers([], 3).item_count == 0
expect pairs(link_numbers([1.0, 2.0], Int.max_value())) == [(0, 1)]

test "items at an infinite distance, or with no similarity, aren't linked" {
  expect link_by_distance([1, 2], (_, _) => F64.infinity(), 3).links == []
  similarity = each(0.0, -0.5)
  expect link_by_similarity([1, 2], (_, _) => similarity, 3).links == []
}

test "a similarity gives the links of the distance that it stands for" {
  places = [0.0, 1.0, 3.0, 3.0, 7.5, 8.0]
  expect link_by_similarity(places, (a, b) => (-(a - b) * (a - b)).exp(), 2).links
    == link_numbers(places, 2).links
}

test "a similarity that was rounded away from 1 counts as 1" {
  similarity = each(1.0000001, 0.9999999999999998)
  expect link_by_similarity([1, 2], (_, _) => similarity, 3).links[0].weight == full_weight
}

// Links two items by their similarity, and those that each has with itself.
fn link_pair(similarity: F64, own: [F64; 2]) -> Network {
  link_by_similarity([0, 1], (a, b) => if a == b { own[a] } else { similarity }, 3)
}

test "a similarity that's further under 1 than rounding leaves it doesn't count as 1" {
  expect link_pair(1.0 - 1e-12, [1.0, 1.0]).distinct_count() == 1
  expect link_pair(1.0 - 1.001e-12, [1.0, 1.0]).distinct_count() == 2
}

test "items are only measured with themselves from 0.99999 up to what counts as 1" {
  (similarity, distinct, calls) = each((0.99999, 1, 3), (0.99998, 2, 1), (1.0, 1, 1))
  var asked = 0
  network = link_by_similarity([1, 2], (_, _) => {
    asked += 1
    similarity
  }, 3)

  expect network.distinct_count() == distinct and asked == calls
}

test "items stay distinct if either gets anything else with itself" {
  nan = F64.nan()
  own = each([1.0, 1.0], [0.0, 0.0], [nan, nan], [7.0, 7.0], [0.999999, 1.0], [1.0, 0.999999])
  expect link_pair(0.999999, own).distinct_count() == 2
}

test "a similarity may be over 1 by 0.00001, and no more" {
  expect link_by_similarity([1, 2], (_, _) => 1.00001, 3).distinct_count() == 1
  expect link_by_similarity([1, 2], (_, _) => 1.000011, 3) fails BadSimilarity { .. }
}

test "a measure that's out of range is refused" {
  (distance, similarity) = each((-1.0, 1.5), (F64.nan(), F64.nan()))
  expect link_by_distance([1, 2], (_, _) => distance, 3) fails BadDistance { a: 0, b: 1, .. }
  expect link_by_similarity([1, 2], (_, _) => similarity, 3) fails BadSimilarity { a: 0, b: 1, .. }
}

data Unmeasurable {}

fn unmeasurable(_a: Int, _b: Int) -> F64 { fail Unmeasurable {} }

expect link_by_distance([1, 2], unmeasurable, 3) fails Unmeasurable {}

// Links three items by a measure that fails if it's given one item twice.
fn link_different(highest: F64) -> Network {
  link_by_similarity([0, 1, 2], (a, b) => {
    if a == b { fail Unmeasurable {} }
    [0.5, 0.9, highest][a + b - 1]
  }, 3)
}

test "a measure's failure for an item with itself is passed on, if it has to be asked" {
  expect pairs(link_different(0.9999)) == [(0, 1), (0, 2), (1, 2)]
  expect link_different(0.999999) fails Unmeasurable {}
}

test "the links are those that sorting each item's distances gives" (spots: [u8], extra: u8) {
  places = Set.of(spots).keys().map(spot => F64(spot))
  limit = 1 + Int(extra) % 5
  var expected = Set<(Int, Int)>()
  for a, place in places {
    others = List.filled_by(places.size, b => b).filter(b => b != a)
    for b in others.sorted_by(other => (places[other] - place).abs()).first_items(limit) {
      expected.add((min(a, b), max(a, b)))
    }
  }

  expect pairs(link_numbers(places, limit)) == expected.keys().sorted()
}

test "links, weights and copies are those that the rules give" (limit: SmallCount, seed: Int) {
  var rng = random.new(seed), asked = Set<(Size, Size)>()
  measure = Table.drawn(edit rng)
  items = List<Size>.filled_by(measure.size, item => item)
  network = link_by_distance(items, (a, b) => {
    expect a < b and not asked.has((a, b))
    asked.add((a, b))
    measure.distance(a, b)
  }, limit)

  expect network.links == measure.plain_links(limit)
  expect network.duplicates().labels == Partition.by_key(measure.originals()).labels
}

test "similarities give the links and copies that the rules do, and are only asked for as promised" (
  size: SmallCount,
  limit: SmallCount,
  seed: Int,
) {
  var rng = random.new(seed), asked = Set<(Size, Size)>()
  measure = Similarities.drawn(size, edit rng)
  items = List<Size>.filled_by(size, item => item)
  network = link_by_similarity(items, (a, b) => {
    if a == b {
      expect asked.any(((x, y)) => (x == a or y == a) and measure.is_nearly_one(x, y))
    } else {
      expect a < b and not asked.has((a, b))
      asked.add((a, b))
    }

    measure.between(a, b)
  }, limit)

  plain = Table {
    size,
    distances: items.flat_map(a => items.map(b => measure.plain_distance(a, b))),
  }

  expect network.duplicates().labels == Partition.by_key(plain.originals()).labels
  expect network.links == plain.plain_links(limit)
}

test "distances needn't obey any geometry" (distances: [F64; 36]) {
  network = link_by_distance([0, 1, 2, 3, 4, 5], (a, b) => {
    distance = distances[6 * a + b].abs()
    if distance.is_nan() { F64.infinity() } else { distance }
  }, 3)

  expect network.links.all(link => 1 <= link.weight <= full_weight)
  expect Set.of(pairs(network)).size == network.links.size
}

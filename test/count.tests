// The suggested count of linked items, and its limit.
import random
import spectral { cluster, link_by_distance, link_by_similarity, suggest_count }
import ./support/links { link_numbers, link_points }
import ./support/samples { RawLink, SmallCount, Spot, range, runs, small_network }

test "a few values are only counted as a group each if they aren't linked" {
  numbers = runs([90, 10], [0.0, 100.0])
  expect suggest_count(link_numbers(numbers)).count == 1
  expect suggest_count(link_by_similarity(numbers, (a, b) => F64(Int(a == b)))).count == 2

  found = suggest_count(link_numbers(runs([30, 30, 30], [0.0, 1.0, 100.0])))
  expect found.count == 2 and found.eigenvalues.size == 3
}

test "tight groups of four are only told apart with fewer neighbors" {
  points = List.filled_by(12, item => (10.0 * F64(item / 4) + 0.001 * F64(item % 4), 0.0))
  expect suggest_count(link_points(points)).count == 1

  network = link_points(points, neighbors: 6)
  expect suggest_count(network).count == 3
  expect cluster(network, 3).groups == [range(0, 3), range(4, 7), range(8, 11)]
}

test "large groups with three values each are counted and found" {
  values = [0.0, 1.0, 2.0, 100.0, 101.0, 102.0, 200.0, 201.0, 202.0]
  network = link_numbers(values[..].flat_map(value => List.filled(100, value)))
  expect suggest_count(network).count == 3
  expect cluster(network, 3).labels == runs<Size>([300, 300, 300], [0, 1, 2])
}

test "groups with few values and no jump between them need fewer neighbors" {
  values = [0.0, 1.0, 2.0, 7.0, 8.0, 9.0, 14.0, 15.0, 16.0]
  (neighbors, count) = each((10, 1), (4, 3))
  numbers = values[..].flat_map(value => List.filled(100, value))
  expect suggest_count(link_numbers(numbers, neighbors)).count == count
}

test "large groups are counted and found, however few values each has" (seed: Int) {
  set_time_limit(120s)
  var rng = random.new(seed), numbers = List<F64>(), labels = List<Size>()
  count = 2 + rng.below(6)
  for group in 0..count {
    for value in 0..2 + rng.below(1 + rng.below(8)) {
      copies = 5 + rng.below(10)
      numbers.grow_by(copies, F64(100 * group + value))
      labels.grow_by(copies, group)
    }
  }

  network = link_numbers(numbers)
  expect suggest_count(network).count == count and cluster(network, count).labels == labels
}

test "copies leave no more counts to consider" {
  found = suggest_count(link_numbers(List.filled_by(33, item => F64(item / 3))))
  expect found.eigenvalues.size == 11
  expect found.stopped_at is none and not "{found}".contains("considered")
}

test "a suggestion tells of its limit just when a higher one would consider more" (
  size: SmallCount,
  links: [RawLink],
  spots: [Spot],
  neighbors: SmallCount,
) {
  set_time_limit(120s)
  with_copies = link_by_distance(spots.first_items(20), (a, b) => a.distance(b), neighbors)
  for network in [small_network(size, links), with_copies] {
    unlimited = suggest_count(network, network.item_count + 1)
    for max_groups in 1..=network.item_count + 1 {
      found = suggest_count(network, max_groups)
      highest = found.gaps.last()?.count else found.piece_count
      if unlimited.gaps.size > found.gaps.size {
        expect found.stopped_at == highest
        expect "{found}".ends_with(" (counts over {highest} weren't considered)")
      } else {
        expect found.stopped_at is none and not "{found}".contains("considered")
      }
    }
  }
}

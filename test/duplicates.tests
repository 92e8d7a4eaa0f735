// Copies share a group, until there are more groups than distinct items.
import random
import spectral {
  BadGroupCount, Boundary, Cut, Network, cluster, full_weight, link_by_distance, link_by_similarity,
  suggest_count,
}
import ./support/expectations { decides, expect_rules_kept, expect_true_spectra }
import ./support/links { link_numbers, link_points }
import ./support/samples { LargerCount, SmallCount, Spot, runs }

test "two values make two groups, however many copies each has" {
  expect cluster(link_numbers(runs([90, 10], [0.0, 100.0])), 2).labels
    == runs<Size>([90, 10], [0, 1])
}

expect cluster(link_numbers(runs([1, 4], [0.01, 0.08]), 1), 2).labels == [0, 1, 1, 1, 1]

test "duplicates share a group when they aren't next to each other" {
  numbers = List.filled_by(100, item => if item % 10 == 0 { 100.0 } else { 0.0 })
  expect cluster(link_numbers(numbers), 2).labels == numbers.map(each => Size(Int(each == 0.0)))
}

test "duplicates by similarity share a group" {
  letters = runs<Char>([40, 3, 2], ['A', 'B', 'C'])
  network = link_by_similarity(letters, (a, b) => if a == b { 1.0 } else { 0.2 })
  expect cluster(network, 3).labels == runs<Size>([40, 3, 2], [0, 1, 2])
}

// Each of a row's bits is a yes or a no.
fn link_answers(rows: [Int]) -> Network {
  link_by_distance(rows, (a, b) => F64(u8(a ^ b).count_ones()).sqrt())
}

test "equal rows share a group, up to a group for each distinct row" {
  sizes: List<Size> = [200, 5, 5, 5, 5, 60]
  rows = runs(sizes, [0b0000, 0b0001, 0b0010, 0b0100, 0b1000, 0b1111])
  count = each(1..=6)
  found = cluster(link_answers(rows), count)
  expect found.groups.size == count and decides(rows, found.labels)
  if count == 6 { expect found.groups.map(group => group.size) == sizes }
}

test "a survey's equal rows share a group" {
  var rng = random.new(each(0..20))
  rows = List<Int>.filled_by(500, _ => rng.below(16))
  found = cluster(link_answers(rows), 3)
  expect found.groups.size == 3 and decides(rows, found.labels)
}

test "copies of an unlinked item are a group with no boundary" {
  numbers = runs([90, 10, 20], [0.0, 100.0, F64.infinity()])
  network = link_by_distance(numbers, (a, b) => if a == b { 0.0 } else { (a - b).abs() })
  (two, three) = (cluster(network, 2), cluster(network, 3))
  expect two.labels == runs<Size>([100, 20], [0, 1]) and two.boundaries == []
  expect three.labels == runs<Size>([90, 10, 20], [0, 1, 2])
  expect three.boundaries.map(border => border.groups) == [(0, 1)]
}

test "with more groups than distinct items, copies are divided and never mixed" {
  network = link_numbers(runs([9, 1], [0.0, 100.0]))
  count = each(2..=10)
  groups = cluster(network, count).groups
  expect groups.size == count and groups[count - 1] == [9]
  expect cluster(network, 11) fails BadGroupCount { count: 11, item_count: 10 }
}

test "copies of one item are counted as one group, but can be divided" {
  network = link_numbers(List.filled(200, 7.0))
  expect suggest_count(network).count == 1
  groups = cluster(network, 2).groups
  expect groups.size == 2 and groups.all(group => group.size > 0)
}

test "every copy counts in the costs and volumes" {
  found = cluster(link_numbers(runs([90, 10], [0.0, 100.0])), 2)
  across = 99 * 367_879_441
  volumes = (2 * 89 * full_weight + across, 2 * 9 * full_weight + across)
  expect found.boundaries == [Boundary { groups: (0, 1), cut: Cut { weight: across, volumes } }]
  expect found.splits[0].members.size == 100 and found.splits[0].cut.weight == across
}

test "a measure that disagrees with itself is settled by the order of the items" {
  (items, labels) = each(([1, 2, 3], [0, 0, 1]), ([1, 3, 2], [0, 1, 1]), ([2, 1, 3], [0, 0, 0]))
  network = link_by_distance(items[..] + [9], (a, b) => F64(max((a - b).abs() - 1, 0)))
  found = cluster(network, Set.of(labels).size + 1)
  expect found.labels[..3].map(label => Int(label)) == labels and found.groups.has([3])
}

test "the overlap coefficient can part equal sets" {
  sets: List<List<Int>> = [[1, 2], [1, 2, 3, 4], [3, 4], [1, 2, 3, 4]]
  network = link_by_similarity(sets, (a, b) => {
    F64(a.count(member => b.has(member))) / F64(min(a.size, b.size))
  })

  expect network.duplicates().count == 2 and network.pieces().count == 2
  expect cluster(network, 2).labels == [0, 0, 1, 1]
}

test "a distance that skips what's missing can make all rows copies of an empty one" {
  rows: List<F64?> = [none, 0.0, 50.0, 100.0]
  network = link_by_distance(rows, (a, b) => {
    if a is some(x) and b is some(y) { (x - y).abs() } else { 0.0 }
  })

  expect network.duplicates().count == 1
}

test "a network from my own links has no duplicates" {
  links = link_numbers(runs([9, 1], [0.0, 100.0])).links
  expect suggest_count(Network.new(10, links)).eigenvalues.size == 10
}

test "groups divide copies only once each distinct item has its own" (
  drawn: [(Spot, SmallCount)],
  neighbors: SmallCount,
  is_by_similarity: Bool,
  seed: Int,
) {
  set_time_limit(120s)
  var rng = random.new(seed)
  var spots = drawn.first_items(12).flat_map(((spot, copies)) => List.filled(copies, spot))
  if spots.is_empty() { return }
  rng.shuffle(edit spots)
  network = if is_by_similarity {
    link_by_similarity(spots, (a, b) => 1.0 / (1.0 + a.distance(b)), neighbors)
  } else {
    link_by_distance(spots, (a, b) => a.distance(b), neighbors)
  }

  expect_copies_kept(network, spots, 1 + rng.below(min(2 * Set.of(spots).size, spots.size)))
}

test "many distinct points with copies keep the rules" (
  size: LargerCount,
  neighbors: SmallCount,
  seed: Int,
) {
  set_time_limit(120s)
  var rng = random.new(seed)
  places = List.filled_by(size, i => (i % 3 * 30 + rng.below(25), rng.below(25)))
  var points = places + List.filled_by(size, _ => places[rng.below(1 + rng.below(size))])
  rng.shuffle(edit points)
  network = link_points(points.map(((x, y)) => (F64(x), F64(y))), neighbors)

  // The count is either a usual one, or next to the one at which copies start to be divided.
  step = rng.below(8)
  expect_copies_kept(
    network,
    points,
    if step < 5 { 2 + step } else { Set.of(points).size + step - 6 },
  )
}

fn expect_copies_kept<T: Key + Copy + Owned>(network: Network, items: [T], count: Int) {
  distinct = Set.of(items).size
  expect network.pieces().count <= suggest_count(network).count <= distinct

  found = cluster(network, count)
  if count <= distinct { expect decides(items, found.labels) }
  if count >= distinct { expect decides(found.labels, items) }
  expect_rules_kept(network, count, found)
  expect_true_spectra(network, items, found)
}

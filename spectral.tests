import random
import ./test/support/expectations { decides, expect_rules_kept, expect_true_spectra, matrix_among }
import ./test/support/links { clumps_of, link, link_numbers, link_points }
import ./test/support/plain_groups { network_among, pieces_among, plain_pieces, share_lost }
import ./test/support/plain_spectrum { Matrix }
import ./test/support/samples {
  LargerCount, Layout, RawLink, SmallCount, Spot, chain, ring, runs, small_network,
}

test "the weakest links are cut first" {
  network = chain([90, 90, 3, 90, 90, 1, 90, 90])
  expect cluster(network, 2).groups == [[0, 1, 2, 3, 4, 5], [6, 7, 8]]
  found = cluster(network, 3)
  expect found.labels == [0, 0, 0, 1, 1, 1, 2, 2, 2]
  expect found.splits.map(made => made.cut.weight) == [1, 3]
}

test "with too few groups, the smallest pieces share one" {
  expect cluster(chain([0, 1, 1, 0, 1]), 2).groups == [[0, 4, 5], [1, 2, 3]]
}

test "a count that can't be met is refused" {
  expect cluster(ring(3), each(-1, 0, 4)) fails BadGroupCount { item_count: 3, .. }
}

test "no items make no groups" {
  expect cluster(Network.new(0, []), 0).groups == []
  expect cluster(Network.new(0, []), 1) fails BadGroupCount { .. }
}

expect cluster(ring(200), 2, Accuracy { max_rounds: 1 }) fails NotConverged { rounds: 1, .. }
expect suggest_count(ring(200), accuracy: Accuracy { max_rounds: 1 }) fails NotConverged { .. }

test "a failure says what went wrong" {
  expect "{BadGroupCount { count: 4, item_count: 1 }}" == "can't divide 1 item into 4 groups"
  expect "{UnknownItem { link: Link { a: 0, b: 7, weight: 1 }, item_count: 3 }}"
    == "can't link items 0 and 7: there are 3, numbered from 0"
  expect "{BadDistance { a: 1, b: 2, value: -0.5 }}"
    == "the distance between items 1 and 2 is -0.5, but has to be 0 or more"
  expect "{BadSimilarity { a: 1, b: 2, value: 1.5 }}"
    == "the similarity of items 1 and 2 is 1.5, but has to be 1 or less"
  expect "{NotConverged { item_count: 9, rounds: 2, residual: 0.5, allowed: 0.25 }}"
    == "a pattern over 9 items didn't converge in max_rounds (2): "
      + "its residual is 0.5, and 0.25 is allowed"
}

test "any clustering keeps the rules" (size: SmallCount, links: [RawLink], wanted: u8) {
  network = small_network(size, links)
  count = 1 + Int(wanted) % size
  found = cluster(network, count)
  expect_rules_kept(network, count, found)
  expect_true_spectra(network, List.filled_by(size, item => item), found)
}

test "with few rounds, I get answers that converged or am told that they didn't" (
  layout: Layout,
  size: LargerCount,
  seed: Int,
) {
  set_time_limit(120s)
  var rng = random.new(seed)
  network = layout.network(size, edit rng)
  items = List.filled_by(size, item => item)
  accuracy = Accuracy { tolerance: [0.0, 1e-9, 1e-6][rng.below(3)], max_rounds: rng.below(16) }

  {
    exact = Matrix(network.links, items).eigenvalues()
    for i, value in suggest_count(network, 3, accuracy).eigenvalues {
      expect value.is_near(exact[i], accuracy.tolerance * value + 1e-12)
    }
  } catch e {
    expect e.rounds == accuracy.max_rounds and e.residual > e.allowed
  }

  {
    for made in cluster(network, min(network.pieces().count + 2, size), accuracy).splits {
      matrix_among(network, items, made.members).expect_converged(made.mode, accuracy)
    }
  } catch NotConverged(e) {
    expect e.rounds == accuracy.max_rounds and e.residual > e.allowed
  }
}

test "a loose tolerance with few rounds finds the groups, or says that it didn't converge" {
  accuracy = Accuracy { tolerance: each(0.01, 0.1, 0.999), max_rounds: each(0..=12) }
  found = cluster(two_hubs(300), 2, accuracy) catch NotConverged(e) {
    expect e.rounds == accuracy.max_rounds < 10 and e.residual > e.allowed
    return
  }

  expect found.labels == List<Size>.filled_by(300, item => item % 2)
}

test "one piece that doesn't converge is reported, though the others do" {
  // The pieces are pairs, which need no rounds, and a chain of 200, which needs several.
  (before, after) = each((0, 5), (5, 0), (5, 5))
  weights = List<u32>.filled_by(2 * before, i => u32(1 - i % 2))
    + List.filled(199, u32(1))
    + List<u32>.filled_by(2 * after, i => u32(i % 2))
  (network, accuracy) = (chain(weights), Accuracy { max_rounds: 1 })
  expect suggest_count(network, 20, accuracy) fails NotConverged { item_count: 200, .. }
  expect cluster(network, before + after + 2, accuracy) fails NotConverged { item_count: 200, .. }
}

test "a tree with many leaves can be taken apart" {
  var rng = random.new(60)
  expect cluster(Layout.tree.network(30, edit rng), 30).groups.size == 30
}

// The even items hang from item 0, and the odd ones from item 1.
fn two_hubs(size: Size) -> Network {
  leaves = List.filled_by(size - 2, i => Link { a: i % 2, b: i + 2, weight: 1 })
  samples.network_of(size, leaves + [Link { a: 0, b: 1, weight: 1 }])
}

test "two linked hubs with many leaves make a group each" {
  expect suggest_count(two_hubs(1000)).count == 2
  expect cluster(two_hubs(1000), 2).labels == List<Size>.filled_by(1000, item => item % 2)
}

test "a loose tolerance doesn't pass noise off as a pattern" {
  (network, accuracy) = (two_hubs(1000), Accuracy { tolerance: 0.1 })
  expect suggest_count(network, accuracy: accuracy).count == 2
  expect cluster(network, 2, accuracy).labels == List<Size>.filled_by(1000, item => item % 2)
}

// The groups are too large to be solved whole, which would hide a search that stalls.
test "clear groups are found in few rounds, with any hubs and any tolerance" (seed: Int) {
  set_time_limit(120s)
  var rng = random.new(seed), links = List<Link>()
  (count, size) = (2 + rng.below(3), 450 + rng.below(450))
  (links_per_item, lopsidedness) = (1 + rng.below(3), 1 << rng.below(7))

  // Items are dealt out to the groups in turn. Each links to earlier ones in its group, and the
  // higher `lopsidedness` is, the more it favors the first few.
  for b in 1..count { links.push(Link { a: b - 1, b, weight: 1 }) }
  for b in count..size {
    for _ in 0..links_per_item {
      place = (rng.float().powi(lopsidedness) * F64(b / count)).to_int_clamped(0, b / count - 1)
      links.push(Link { a: place * count + b % count, b, weight: u32(1000 * (1 + rng.below(100))) })
    }
  }

  tolerance = if rng.below(2) == 0 { 1e-6 } else { rng.float() }
  found = cluster(Network.new(size, links), count, Accuracy { tolerance, max_rounds: 300 })
  expect found.labels == List<Size>.filled_by(size, item => item % count)
}

test "each split is the weakest that any group offers" (
  layout: Layout,
  size: LargerCount,
  seed: Int,
) {
  set_time_limit(120s)
  var rng = random.new(seed)
  network = layout.network(size, edit rng)

  // With a group for each item, every split that's ever offered is made in the end.
  splits = cluster(network, size).splits
  weaknesses = splits.map(made => weakness_of(made, network))
  var groups = plain_pieces(network)
  for at, made in splits {
    for later in at..splits.size {
      if groups.has(splits[later].members) { expect weaknesses[at] <= weaknesses[later] }
    }

    groups += [made.low_side(), made.high_side()]
  }

  fewer = rng.below(splits.size + 1)
  expect cluster(network, size - fewer).splits == splits[..splits.size - fewer]
}

// What README.md says that a split is judged by. It also expects that a group that's in pieces had
// nothing weaker to offer.
fn weakness_of(made: Split, network: Network) -> F64 {
  pieces = pieces_among(network, made.members)
  if pieces.size == 1 { return made.cut.conductance() }

  within = pieces
      .filter(piece => piece.size > 1)
      .map(piece => cluster(network_among(network, piece), 2).splits[0].cut.conductance())
      .min()
    else F64.infinity()
  between = pieces.map(piece => share_lost(piece, network)).sorted_by(share => share)[1]
  expect (made.cut.weight == 0) == (between <= within)
  if made.cut.weight == 0 {
    for side in [made.low_side(), made.high_side()] {
      expect pieces.any(piece => side.has(piece[0]) and share_lost(piece, network) <= between)
    }
  }

  min(between, within)
}

test "while clumps are still merged, no group is only light leaves" (seed: Int) {
  set_time_limit(120s)
  var rng = random.new(seed)
  clump_count = 3 + rng.below(3)
  (clumped, bridges) = (5 * clump_count, 2 * clump_count)
  var links = clumps_of(5, clumped, 100)

  // Each bridge joins two clumps, so cuts pass close by it, and by the leaf that hangs from it.
  for i in 0..bridges {
    for clump in [i % clump_count, (i + 1 + rng.below(2)) % clump_count] {
      links.push(Link {
        a: 5 * clump + rng.below(5),
        b: clumped + i,
        weight: u32(30 + rng.below(40)),
      })
    }

    links.push(Link { a: clumped + i, b: clumped + bridges + i, weight: 1 })
  }

  for group in cluster(Network.new(clumped + 2 * bridges, links), clump_count).groups {
    expect group[0] < clumped + bridges
  }
}

test "an item that a cut leaves with no link doesn't take a group ahead of a weak boundary" {
  joins = [link(4, 7, 100), link(7, 14, 30)]
  bridges = [link(4, 15, 40), link(12, 15, 70), link(5, 16, 60), link(12, 16, 50)]
  leaves = [link(15, 17, 1), link(16, 18, 1)]
  network = Network.new(19, joins[..] + bridges + leaves + clumps_of(5, 15, 100))
  expect suggest_count(network).count == 3
  expect cluster(network, 3).labels[..15] == runs<Size>([5, 5, 5], [0, 1, 2])
  expect cluster(network, 19).labels == List<Size>.filled_by(19, item => item)
}

test "three groups are found, though a cut parts one of their leaves from its only neighbor" {
  var rng = random.new(8), links = List<Link>()
  for a in 0..300 {
    for _ in 0..4 {
      links.push(Link { a, b: a / 100 * 100 + rng.below(100), weight: 1000 })
    }
  }

  for _ in 0..150 {
    links.push(Link { a: rng.below(300), b: rng.below(300), weight: 1000 })
  }

  for a in 300..600 { links.push(Link { a, b: rng.below(300), weight: 1 }) }
  labels = cluster(Network.new(600, links), 3).labels
  for group in 0..3 {
    expect labels[100 * group..][..100].count(label => label == group) >= 95
  }
}

test "a link that's repeated many times only adds rounding to a residual" {
  network = small_network(5, List<RawLink>.filled(189, (0, 2, 11)))
  expect_true_spectra(network, [0, 1, 2, 3, 4], cluster(network, 5))
}

test "a larger network's clustering keeps the rules" (
  layout: Layout,
  size: LargerCount,
  seed: Int,
) {
  set_time_limit(120s)
  var rng = random.new(seed)
  network = layout.network(size, edit rng)
  count = 1 + rng.below(min(size, network.pieces().count + 8))
  found = cluster(network, count)
  expect_rules_kept(network, count, found)
  expect_true_spectra(network, List.filled_by(size, item => item), found)
}

// Each of a row's bits is a yes or a no.
fn link_answers(rows: [Int]) -> Network {
  link_by_distance(rows, (a, b) => F64(u8(a ^ b).count_ones()).sqrt())
}

test "two values make two groups, however many copies each has" {
  expect cluster(link_numbers(runs([90, 10], [0.0, 100.0])), 2).labels
    == runs<Size>([90, 10], [0, 1])
}

expect cluster(link_numbers(runs([1, 4], [0.01, 0.08]), 1), 2).labels == [0, 1, 1, 1, 1]

test "duplicates share a group when they aren't next to each other" {
  numbers = List.filled_by(100, item => if item % 10 == 0 { 100.0 } else { 0.0 })
  expect cluster(link_numbers(numbers), 2).labels == numbers.map(each => Size(Int(each == 0.0)))
}

test "duplicates by similarity share a group" {
  letters = runs<Char>([40, 3, 2], ['A', 'B', 'C'])
  network = link_by_similarity(letters, (a, b) => if a == b { 1.0 } else { 0.2 })
  expect cluster(network, 3).labels == runs<Size>([40, 3, 2], [0, 1, 2])
}

fn dot(a: [F64], b: [F64]) -> F64 {
  var total = 0.0
  for i, entry in a { total += entry * b[i] }
  total
}

fn unit(vector: [F64]) -> List<F64> {
  length = dot(vector, vector).sqrt()
  vector.map(entry => entry / length)
}

test "copies of long unit vectors are duplicates by their cosine" {
  var rng = random.new(1)
  vectors = List.filled_by(60, i => {
    unit(List.filled_by(768, axis => rng.normal() + if axis % 3 == i % 3 { 1.0 } else { 0.0 }))
  })

  items = vectors + vectors[..20].flat_map(vector => List.filled(15, vector))
  network = link_by_similarity(items, (a, b) => dot(a, b))
  expect suggest_count(network).count == 3
  expect network.duplicates().count == 60
}

// Rounding builds up fastest when the entries are all alike, as they are in counts of words.
test "a vector of up to 4096 entries is a duplicate of itself by its cosine" (seed: Int) {
  var rng = random.new(seed)
  (levels, scale) = (1 << rng.below(20), (20.0 * rng.normal()).exp())
  vector = List.filled_by(1 + rng.below(4096), _ => scale * F64(1 + rng.below(levels)))
  length = dot(vector, vector).sqrt()
  cosine = each(dot(unit(vector), unit(vector)), dot(vector, vector) / (length * length))
  expect link_by_similarity([1, 2], (_, _) => cosine).duplicates().count == 1
}

fn dot32(a: [F32], b: [F32]) -> F32 {
  var total: F32 = 0.0
  for i, entry in a { total += entry * b[i] }
  total
}

fn unit32(vector: [F64]) -> List<F32> { unit(vector).map(entry => F32(entry)) }

test "equal 32-bit vectors share a group, though their dot product is under 1" {
  h = F32(0.5).sqrt()
  items: List<List<F32>> = [[h, h], [1.0, 0.0], [h, h], [0.0, 1.0], [h, h]]
  network = link_by_similarity(items, (a, b) => dot32(a, b))
  expect dot32(items[0], items[0]) < 1.0
  expect network.duplicates().count == 3
  expect cluster(network, 3).groups == [[0, 2, 4], [1], [3]]
}

test "repeated 32-bit vectors are grouped as if their dot product were 1" {
  var rng = random.new(1)
  vectors = List.filled_by(240, i => {
    unit32(List.filled_by(32, axis => rng.normal() + if axis % 3 == i % 3 { 2.0 } else { 0.0 }))
  })

  var items = vectors + vectors[..20].flat_map(vector => List.filled(15, vector))
  rng.shuffle(edit items)
  network = link_by_similarity(items, (a, b) => dot32(a, b))
  exact = link_by_similarity(items, (a, b) => if a == b { 1.0 } else { dot32(a, b) })
  expect network.duplicates().count == 240 and network.links == exact.links
  expect suggest_count(network) == suggest_count(exact) and suggest_count(network).count == 3

  found = cluster(network, 3)
  expect found == cluster(exact, 3)
  expect found.groups.map(group => group.size).sorted() == [170, 185, 185]
}

test "equal vectors share a group, however their 32-bit cosine is rounded" (
  distinct: SmallCount,
  is_normalized_first: Bool,
  seed: Int,
) {
  var rng = random.new(seed)
  size = 8 + rng.below(400)
  vectors = List.filled_by(distinct, _ => {
    vector = List.filled_by(size, _ => rng.normal())
    if is_normalized_first { unit32(vector) } else { vector.map(entry => F32(entry)) }
  })

  var items = vectors.flat_map(vector => List.filled(1 + rng.below(4), vector))
  rng.shuffle(edit items)
  network = link_by_similarity(items, (a, b) => {
    if is_normalized_first { return dot32(a, b) }
    dot32(a, b) / (dot32(a, a).sqrt() * dot32(b, b).sqrt())
  })

  copies = network.duplicates().labels
  expect decides(items, copies) and decides(copies, items)
  expect decides(items, cluster(network, 1 + rng.below(distinct)).labels)
}

test "equal rows share a group, up to a group for each distinct row" {
  sizes: List<Size> = [200, 5, 5, 5, 5, 60]
  rows = runs(sizes, [0b0000, 0b0001, 0b0010, 0b0100, 0b1000, 0b1111])
  count = each(1..=6)
  found = cluster(link_answers(rows), count)
  expect found.groups.size == count and decides(rows, found.labels)
  if count == 6 { expect found.groups.map(group => group.size) == sizes }
}

test "a survey's equal rows share a group" {
  var rng = random.new(each(0..20))
  rows = List<Int>.filled_by(500, _ => rng.below(16))
  found = cluster(link_answers(rows), 3)
  expect found.groups.size == 3 and decides(rows, found.labels)
}

test "copies of an unlinked item are a group with no boundary" {
  numbers = runs([90, 10, 20], [0.0, 100.0, F64.infinity()])
  network = link_by_distance(numbers, (a, b) => if a == b { 0.0 } else { (a - b).abs() })
  (two, three) = (cluster(network, 2), cluster(network, 3))
  expect two.labels == runs<Size>([100, 20], [0, 1]) and two.boundaries == []
  expect three.labels == runs<Size>([90, 10, 20], [0, 1, 2])
  expect three.boundaries.map(border => border.groups) == [(0, 1)]
}

test "with more groups than distinct items, copies are divided and never mixed" {
  network = link_numbers(runs([9, 1], [0.0, 100.0]))
  count = each(2..=10)
  groups = cluster(network, count).groups
  expect groups.size == count and groups[count - 1] == [9]
  expect cluster(network, 11) fails BadGroupCount { count: 11, item_count: 10 }
}

test "copies of one item are counted as one group, but can be divided" {
  network = link_numbers(List.filled(200, 7.0))
  expect suggest_count(network).count == 1
  groups = cluster(network, 2).groups
  expect groups.size == 2 and groups.all(group => group.size > 0)
}

test "every copy counts in the costs and volumes" {
  found = cluster(link_numbers(runs([90, 10], [0.0, 100.0])), 2)
  across = 99 * 367_879_441
  volumes = (2 * 89 * full_weight + across, 2 * 9 * full_weight + across)
  expect found.boundaries == [Boundary { groups: (0, 1), cut: Cut { weight: across, volumes } }]
  expect found.splits[0].members.size == 100 and found.splits[0].cut.weight == across
}

test "a measure that disagrees with itself is settled by the order of the items" {
  (items, labels) = each(([1, 2, 3], [0, 0, 1]), ([1, 3, 2], [0, 1, 1]), ([2, 1, 3], [0, 0, 0]))
  network = link_by_distance(items[..] + [9], (a, b) => F64(max((a - b).abs() - 1, 0)))
  found = cluster(network, Set.of(labels).size + 1)
  expect found.labels[..3].map(label => Int(label)) == labels and found.groups.has([3])
}

test "a few values are only counted as a group each if they aren't linked" {
  numbers = runs([90, 10], [0.0, 100.0])
  expect suggest_count(link_numbers(numbers)).count == 1
  expect suggest_count(link_by_similarity(numbers, (a, b) => F64(Int(a == b)))).count == 2

  found = suggest_count(link_numbers(runs([30, 30, 30], [0.0, 1.0, 100.0])))
  expect found.count == 2 and found.eigenvalues.size == 3
}

test "large groups with three values each are counted and found" {
  values = [0.0, 1.0, 2.0, 100.0, 101.0, 102.0, 200.0, 201.0, 202.0]
  network = link_numbers(values[..].flat_map(value => List.filled(100, value)))
  expect suggest_count(network).count == 3
  expect cluster(network, 3).labels == runs<Size>([300, 300, 300], [0, 1, 2])
}

test "groups with few values and no jump between them need fewer neighbors" {
  values = [0.0, 1.0, 2.0, 7.0, 8.0, 9.0, 14.0, 15.0, 16.0]
  (neighbors, count) = each((10, 1), (4, 3))
  numbers = values[..].flat_map(value => List.filled(100, value))
  expect suggest_count(link_numbers(numbers, neighbors)).count == count
}

test "large groups are counted and found, however few values each has" (seed: Int) {
  set_time_limit(120s)
  var rng = random.new(seed), numbers = List<F64>(), labels = List<Size>()
  count = 2 + rng.below(6)
  for group in 0..count {
    for value in 0..2 + rng.below(1 + rng.below(8)) {
      copies = 5 + rng.below(10)
      numbers.grow_by(copies, F64(100 * group + value))
      labels.grow_by(copies, group)
    }
  }

  network = link_numbers(numbers)
  expect suggest_count(network).count == count and cluster(network, count).labels == labels
}

test "copies leave no more counts to consider" {
  found = suggest_count(link_numbers(List.filled_by(33, item => F64(item / 3))))
  expect found.eigenvalues.size == 11
  expect found.stopped_at is none and not "{found}".contains("considered")
}

test "a network from my own links has no duplicates" {
  links = link_numbers(runs([9, 1], [0.0, 100.0])).links
  expect suggest_count(Network.new(10, links)).eigenvalues.size == 10
}

test "groups divide copies only once each distinct item has its own" (
  drawn: [(Spot, SmallCount)],
  neighbors: SmallCount,
  is_by_similarity: Bool,
  seed: Int,
) {
  set_time_limit(120s)
  var rng = random.new(seed)
  var spots = drawn.first_items(12).flat_map(((spot, copies)) => List.filled(copies, spot))
  if spots.is_empty() { return }
  rng.shuffle(edit spots)
  network = if is_by_similarity {
    link_by_similarity(spots, (a, b) => 1.0 / (1.0 + a.distance(b)), neighbors)
  } else {
    link_by_distance(spots, (a, b) => a.distance(b), neighbors)
  }

  expect_copies_kept(network, spots, 1 + rng.below(min(2 * Set.of(spots).size, spots.size)))
}

test "many distinct points with copies keep the rules" (
  size: LargerCount,
  neighbors: SmallCount,
  seed: Int,
) {
  set_time_limit(120s)
  var rng = random.new(seed)
  places = List.filled_by(size, i => (i % 3 * 30 + rng.below(25), rng.below(25)))
  var points = places + List.filled_by(size, _ => places[rng.below(1 + rng.below(size))])
  rng.shuffle(edit points)
  network = link_points(points.map(((x, y)) => (F64(x), F64(y))), neighbors)

  // The count is either a usual one, or next to the one at which copies start to be divided.
  step = rng.below(8)
  expect_copies_kept(
    network,
    points,
    if step < 5 { 2 + step } else { Set.of(points).size + step - 6 },
  )
}

fn expect_copies_kept<T: Key + Copy + Owned>(network: Network, items: [T], count: Int) {
  distinct = Set.of(items).size
  expect network.pieces().count <= suggest_count(network).count <= distinct

  found = cluster(network, count)
  if count <= distinct { expect decides(items, found.labels) }
  if count >= distinct { expect decides(found.labels, items) }
  expect_rules_kept(network, count, found)
  expect_true_spectra(network, items, found)
}

test "a suggestion tells of its limit just when a higher one would consider more" (
  size: SmallCount,
  links: [RawLink],
  spots: [Spot],
  neighbors: SmallCount,
) {
  set_time_limit(120s)
  with_copies = link_by_distance(spots.first_items(20), (a, b) => a.distance(b), neighbors)
  for network in [small_network(size, links), with_copies] {
    unlimited = suggest_count(network, network.item_count + 1)
    for max_groups in 1..=network.item_count + 1 {
      found = suggest_count(network, max_groups)
      highest = found.gaps.last()?.count else found.piece_count
      if unlimited.gaps.size > found.gaps.size {
        expect found.stopped_at == highest
        expect "{found}".ends_with(" (counts over {highest} weren't considered)")
      } else {
        expect found.stopped_at is none and not "{found}".contains("considered")
      }
    }
  }
}

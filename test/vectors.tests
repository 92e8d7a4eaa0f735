// Equal vectors are duplicates, though rounding takes their cosine away from 1.
import random
import spectral { BadSimilarity, cluster, link_by_similarity, suggest_count }
import ./support/expectations { decides }
import ./support/samples { SmallCount }

fn dot(a: [F64], b: [F64]) -> F64 {
  var total = 0.0
  for i, entry in a { total += entry * b[i] }
  total
}

fn unit(vector: [F64]) -> List<F64> {
  length = dot(vector, vector).sqrt()
  vector.map(entry => entry / length)
}

test "copies of long unit vectors are duplicates by their cosine" {
  var rng = random.new(1)
  vectors = List.filled_by(60, i => {
    unit(List.filled_by(768, axis => rng.normal() + if axis % 3 == i % 3 { 1.0 } else { 0.0 }))
  })

  items = vectors + vectors[..20].flat_map(vector => List.filled(15, vector))
  network = link_by_similarity(items, (a, b) => dot(a, b))
  expect suggest_count(network).count == 3
  expect network.duplicates().count == 60
}

// Rounding builds up fastest when the entries are all alike, as they are in counts of words.
test "a vector of up to 4096 entries is a duplicate of itself by its cosine" (seed: Int) {
  var rng = random.new(seed)
  (levels, scale) = (1 << rng.below(20), (20.0 * rng.normal()).exp())
  vector = List.filled_by(1 + rng.below(4096), _ => scale * F64(1 + rng.below(levels)))
  length = dot(vector, vector).sqrt()
  cosine = each(dot(unit(vector), unit(vector)), dot(vector, vector) / (length * length))
  expect link_by_similarity([1, 2], (_, _) => cosine).duplicates().count == 1
}

fn dot32(a: [F32], b: [F32]) -> F32 {
  var total: F32 = 0.0
  for i, entry in a { total += entry * b[i] }
  total
}

fn unit32(vector: [F64]) -> List<F32> { unit(vector).map(entry => F32(entry)) }

test "equal 32-bit vectors share a group, though their dot product is under 1" {
  h = F32(0.5).sqrt()
  items: List<List<F32>> = [[h, h], [1.0, 0.0], [h, h], [0.0, 1.0], [h, h]]
  network = link_by_similarity(items, (a, b) => dot32(a, b))
  expect dot32(items[0], items[0]) < 1.0
  expect network.duplicates().count == 3
  expect cluster(network, 3).groups == [[0, 2, 4], [1], [3]]
}

test "long 32-bit vectors of equal entries can round too far to be duplicates" {
  (over, under) = (unit32(List.filled(2000, 1.0)), unit32(List.filled(3000, 1.0)))
  expect link_by_similarity([over, over], (a, b) => dot32(a, b)) fails BadSimilarity { .. }
  expect link_by_similarity([under, under], (a, b) => dot32(a, b)).duplicates().count == 2
}

test "repeated 32-bit vectors are grouped as if their dot product were 1" {
  var rng = random.new(1)
  vectors = List.filled_by(240, i => {
    unit32(List.filled_by(32, axis => rng.normal() + if axis % 3 == i % 3 { 2.0 } else { 0.0 }))
  })

  var items = vectors + vectors[..20].flat_map(vector => List.filled(15, vector))
  rng.shuffle(edit items)
  network = link_by_similarity(items, (a, b) => dot32(a, b))
  exact = link_by_similarity(items, (a, b) => if a == b { 1.0 } else { dot32(a, b) })
  expect network.duplicates().count == 240 and network.links == exact.links
  expect suggest_count(network) == suggest_count(exact) and suggest_count(network).count == 3

  found = cluster(network, 3)
  expect found == cluster(exact, 3)
  expect found.groups.map(group => group.size).sorted() == [170, 185, 185]
}

test "equal vectors share a group, however their 32-bit cosine is rounded" (
  distinct: SmallCount,
  is_normalized_first: Bool,
  seed: Int,
) {
  var rng = random.new(seed)
  size = 8 + rng.below(400)
  vectors = List.filled_by(distinct, _ => {
    vector = List.filled_by(size, _ => rng.normal())
    if is_normalized_first { unit32(vector) } else { vector.map(entry => F32(entry)) }
  })

  var items = vectors.flat_map(vector => List.filled(1 + rng.below(4), vector))
  rng.shuffle(edit items)
  network = link_by_similarity(items, (a, b) => {
    if is_normalized_first { return dot32(a, b) }
    dot32(a, b) / (dot32(a, a).sqrt() * dot32(b, b).sqrt())
  })

  copies = network.duplicates().labels
  expect decides(items, copies) and decides(copies, items)
  expect decides(items, cluster(network, 1 + rng.below(distinct)).labels)
}

import random
import spectral

test "each shape's groups are counted and found" {
  set_time_limit(120s)
  shape = each(Shape.all)
  points = shape.points(900, seed: each(0..4))
  network = spectral.link_by_distance(points, distance)
  expect spectral.suggest_count(network).count == shape.group_count
  for item, label in spectral.cluster(network, shape.group_count).labels {
    expect label == points[item].group or has_drifted_into(label, points[item], points)
  }
}

// Noise can carry a point into another group, so that most of its neighbors belong to that one.
fn has_drifted_into(group: Size, point: Point, points: [Point]) -> Bool {
  nearest = points.sorted_by(other => distance(point, other))
  nearest[1..=10].count(other => other.group == group) >= 8
}

test "rings and spirals are cut apart when links join them into one piece" {
  set_time_limit(120s)
  (shape, neighbors, misplaced) = each(
    (Shape.spirals, 16, 0),
    (Shape.rings, 20, 0),  // The pattern between the outer two rings is their slowest.
    // It nearly ties with the two that run around them, and blends with those.
    (Shape.rings, 24, 2),
    (Shape.rings, 28, 0),  // It's faster than those.
  )

  points = shape.points(600, seed: 1)
  network = spectral.link_by_distance(points, distance, neighbors)
  expect network.pieces().count == 1
  labels = spectral.cluster(network, shape.group_count).labels
  expect List.filled_by(600, item => Int(labels[item] != points[item].group)).sum() == misplaced
}

fn expect_found(shape: Shape, points: [Point]) {
  network = spectral.link_by_distance(points, distance)
  expect spectral.suggest_count(network).count == shape.group_count
  expect spectral.cluster(network, shape.group_count).labels == points.map(point => point.group)
}

test "a shape that's listed five times over is still counted and found" {
  set_time_limit(120s)
  (shape, size) =
    each((Shape.uneven_blobs, 900), (Shape.rings, 500), (Shape.spirals, 1000), (Shape.cloud, 1000))
  once = shape.points(size, seed: 1)
  expect_found(shape, once + once + once + once + once)
}

test "blobs whose points are each listed 1 to 10 times are still counted and found" {
  set_time_limit(120s)
  var points = List<Point>()
  for at, point in Shape.uneven_blobs.points(900, seed: 1) { points.grow_by(1 + at % 10, point) }
  expect_found(Shape.uneven_blobs, points)
}

test "repeating a shape's points at random changes neither its count nor its groups" {
  set_time_limit(120s)
  (shape, seed) = (each(Shape.all), each(0..3))
  var rng = random.new(seed)
  once = shape.points(900, seed)
  sources = List.filled_by(900, at => at).flat_map(at => List.filled(1 + rng.below(10), at))
  plain = spectral.link_by_distance(once, distance)
  repeated = spectral.link_by_distance(sources.map(at => once[at]), distance)
  expect spectral.suggest_count(repeated).count == spectral.suggest_count(plain).count

  labels = spectral.cluster(plain, shape.group_count).labels
  expect spectral.cluster(repeated, shape.group_count).labels == sources.map(at => labels[at])
}

// Times each stage on as many points as the one argument says, and shows how well they're grouped.
import random
import spectral
import ../demo/shapes { Shape, distance }

fn main() -> u8 {
  size = Env.args().first()?.to_int() else 0
  if size < 10 {
    Log.line("usage: bench POINTS, with at least 10")
    return 2
  }

  for shape in Shape.all {
    points = shape.points(size, seed: 1)
    measure(shape.name, points, distance, points.map(point => point.group))
  }

  // Here the eigenvalues after the gap are crowded together, which is the solver's slowest case.
  var rng = random.new(1)
  truth = List<Size>.filled_by(size, item => item % 5)
  vectors = truth.map(
    group => List.filled_by(16, axis => rng.normal() + if axis == group { 5.0 } else { 0.0 })
  )
  measure("blobs in 16 dimensions", vectors, euclidean, truth)
  0
}

fn euclidean(a: List<F64>, b: List<F64>) -> F64 {
  var total = 0.0
  for axis, x in a { total += (x - b[axis]) * (x - b[axis]) }
  total.sqrt()
}

fn measure<T: Any>(name: Str, items: [T], between: fn(T, T) -> F64, truth: [Size]) {
  start = Clock.monotonic()
  network = spectral.link_by_distance(items, between)
  linked = Clock.monotonic()
  suggestion = spectral.suggest_count(network)
  suggested = Clock.monotonic()
  found = spectral.cluster(network, Set.of(truth).size)
  clustered = Clock.monotonic()

  misplaced = found.groups.sum(group => outside_majority(group.map(item => truth[item])))
  Console.print(
    "{name}: link {linked - start}, suggest {suggested - linked}, cluster {clustered - suggested}"
  )
  Console.print("  {suggestion}; {misplaced} misplaced")
}

fn outside_majority(labels: [Size]) -> Int {
  labels.size - (labels.sorted().chunks_by(label => label).map(run => run.size).max() else 0)
}

// The slowest patterns of diffusion over a connected network, which are the lowest eigenvectors of
// its normalized Laplacian.
//
// The solver is Knyazev's LOBPCG. It improves several vectors at once, so it finds each copy of a
// repeated eigenvalue, as rings and evenly separated groups have.
import parallel
import random
import ./dense { Vector }
import ./elimination { Elimination }
import ./network { Network }
import ./partition { Partition }

// Rounding hides eigenvalues and residuals that are much smaller than this.
pub const resolution = 1e-12

// Searching for more vectors than are wanted keeps a close next eigenvalue from slowing the last.
const spare_vectors = 2

// A network this small is as quick to solve whole, and then no near tie can hide a slower pattern.
const max_started_whole = 16

// A search stalls if more eigenvalues lie close together than it has vectors, as they do around an
// item with many leaves. So after this many rounds, a small network is searched whole, which takes
// one round, and time that grows with the cube of its size.
const stalled_rounds = 100
const max_searched_whole = 200

// Noise hides the slow patterns so well that its residual can meet a loose tolerance. So for this
// many rounds, which bring those patterns out, the default tolerance has to be met too.
const strict_rounds = 10

// It's fixed, so that the same input always gives the same answer.
const seed = 1

pub type Tolerance = F64 where 0.0 <= it < 1.0

// A pattern has converged when its residual is at most `tolerance` times its eigenvalue, plus
// 1e-12.
pub data Accuracy { tolerance: Tolerance = 1e-6, max_rounds: Size = 1000 }

// A pattern has a value for each item. Each step of diffusion shrinks it by the share `eigenvalue`,
// and the network, with its duplicates merged, has a true eigenvalue within `residual` of that.
pub data Mode { pattern: List<F64>, eigenvalue: F64, residual: F64 }

// A pattern's residual was still over what's allowed, when the last round had been used.
pub data NotConverged { item_count: Size, rounds: Size, residual: F64, allowed: F64 }

pub NotConverged is Shown {
  fn text(self) -> Text {
    "a pattern over {@item_count} items didn't converge in max_rounds ({@rounds}): "
      + "its residual is {@residual}, and {@allowed} is allowed"
  }
}

pub fn Accuracy.allowed_residual(self, eigenvalue: F64) -> F64 {
  @tolerance * eigenvalue + resolution
}

fn Accuracy.allowed_after(self, rounds: Size, eigenvalue: F64) -> F64 {
  (own, strict) = (@allowed_residual(eigenvalue), Accuracy {}.allowed_residual(eigenvalue))
  if rounds < strict_rounds and strict < own { strict } else { own }
}

pub spec fn Mode.has_converged(self, accuracy: Accuracy) -> Bool {
  @residual <= accuracy.tolerance * @eigenvalue + 1e-12
}

// Whether each item has a value, and its copies have the same one.
pub spec fn Mode.keeps_duplicates(self, network: Network) -> Bool {
  @pattern.size == network.item_count
    and every link in network.duplicate_links { identical(@pattern[link.a], @pattern[link.b]) }
}

// The slowest modes of a connected network, slowest first. The constant one, which never fades,
// is left out. An item and its copies diffuse as one, so that no threshold can come between them.
pub fn slowest_modes(network: Network, count: Size, accuracy: Accuracy) -> List<Mode>
    fails NotConverged {
  require 1 <= count < network.distinct_count()

  claim if succeeds {
    result.size == count and result.all(mode => mode.has_converged(accuracy))
  }

  claim if succeeds {
    every mode in result { mode.keeps_duplicates(network) }
  }

  var rng = random.new(seed), rounds: Size = 0
  duplicates = network.duplicates()
  laplacian = Laplacian.new(network, duplicates, edit rng)
  var search = Search.start(laplacian, first_width(count, duplicates.count), edit rng)
  while search.estimates[..count].first_where(each => not each.is_settled(accuracy, rounds))
      is some(late) {
    decreases accuracy.max_rounds - rounds

    if rounds >= accuracy.max_rounds {
      allowed = accuracy.allowed_after(rounds, late.value)
      fail NotConverged { item_count: network.item_count, rounds, residual: late.residual, allowed }
    }

    if rounds == stalled_rounds and duplicates.count <= max_searched_whole {
      search = Search.start(laplacian, duplicates.count - 1, edit rng)
    } else {
      search.improve(laplacian, accuracy, rounds)
    }

    rounds += 1
  }

  search.estimates[..count].map(estimate => Mode {
    pattern: duplicates.labels.map(set => estimate.vector[set] * laplacian.inverse_roots[set]),
    eigenvalue: estimate.value,
    residual: estimate.residual,
  })
}

// How many vectors a search starts with. A round doubles them, so if that would span every pattern,
// it starts with them all.
fn first_width(count: Size, distinct_count: Size) -> Size {
  require distinct_count >= 1

  (width, all) = (count + spare_vectors, distinct_count - 1)
  if distinct_count <= max_started_whole or all <= 2 * width { all } else { width }
}

// The normalized Laplacian. The vectors that it works on are patterns that have been multiplied by
// `roots`, the square roots of the items' volumes, which makes it symmetric.
type Laplacian { network: Network, roots: Vector, inverse_roots: Vector, inverse: Elimination }

// Each set of duplicates is one item here. It keeps their whole volume, with the links among them.
fn Laplacian.new(whole: Network, duplicates: Partition, edit rng: random.Rng) -> Laplacian {
  var volumes = List.filled(duplicates.count, 0)
  for item, volume in whole.volumes() { volumes[duplicates.labels[item]] += volume }

  network = whole.merged(duplicates)
  roots = volumes.map(volume => F64(volume).sqrt())
  inverse_roots = roots.map(root => 1.0 / root)
  Laplacian {
    network,
    roots,
    inverse_roots,
    inverse: Elimination.new(network, resolution, edit rng),
  }
}

// It sums each link's flow, and not its ends' values, which would cancel in a slow pattern.
fn Laplacian.apply(self, vector: [F64]) -> Vector {
  pattern = dense.product(vector, @inverse_roots)
  var outflows = List.filled(pattern.size, 0.0)
  for link in @network.links {
    flow = F64(link.weight) * (pattern[link.a] - pattern[link.b])
    outflows[link.a] += flow
    outflows[link.b] -= flow
  }

  dense.product(outflows, @inverse_roots)
}

fn Laplacian.roughly_undo(self, vector: [F64]) -> Vector {
  var solution = dense.product(vector, @roots)
  @inverse.solve(edit solution)
  dense.product(solution, @roots)
}

// Extends an orthonormal basis by some vectors, keeping the constant pattern out of it.
fn Laplacian.extended(self, take basis: List<Vector>, take vectors: List<Vector>) -> List<Vector> {
  constant_at = basis.size
  basis.push(dense.unit(@roots))
  for vector in take vectors { dense.extend_basis(edit basis, vector) }
  _ = basis.remove(constant_at)
  basis
}

// The Laplacian as a small matrix, in the coordinates of an orthonormal basis.
fn Laplacian.within(self, basis: [Vector]) -> List<Vector> {
  triangle = parallel.filled_by(basis.size, i => {
    image = @apply(basis[i])
    basis[..=i].map(axis => dense.dot(axis, image))
  })

  List.filled_by(basis.size, i => List.filled_by(basis.size, j => triangle[max(i, j)][min(i, j)]))
}

// A unit vector, and how near it is to an eigenvector.
data Estimate { vector: Vector, value: F64, error: Vector, residual: F64 }

// It starts from the vector alone, so that no drift in the search can make a residual look small.
fn Laplacian.measure(self, direction: [F64]) -> Estimate {
  vector = dense.unit(direction)
  var error = @apply(vector)
  value = dense.dot(vector, error)
  dense.add_scaled(edit error, -value, vector)
  residual = dense.length(error)
  Estimate { vector, value, error, residual }
}

fn Estimate.is_settled(self, accuracy: Accuracy, rounds: Size) -> Bool {
  @residual <= accuracy.allowed_after(rounds, @value)
}

// `moves` are the directions in which the unsettled estimates last changed.
type Search { estimates: List<Estimate>, moves: List<Vector> }

// It starts with the slowest mixtures of some noise, so that the estimates are always in order.
fn Search.start(laplacian: Laplacian, width: Size, edit rng: random.Rng) -> Search {
  noise = List.filled_by(width, _ => List.filled_by(laplacian.roots.size, _ => rng.float() - 0.5))
  basis = laplacian.extended([], noise)
  mixtures = dense.eigenpairs(laplacian.within(basis))
  estimates = parallel.map(mixtures, each => laplacian.measure(dense.combine(basis, each.vector)))
  Search { estimates, moves: [] }
}

// Replaces the estimates with the slowest mixtures of themselves, their corrections and their
// moves. `rounds` is how many times that's been done before.
fn Search.improve(edit self, laplacian: Laplacian, accuracy: Accuracy, rounds: Size) {
  width = @estimates.size
  corrections =
    parallel.map(@unsettled(accuracy, rounds), i => laplacian.roughly_undo(@estimates[i].error))
  basis = laplacian.extended(@estimates.map(estimate => estimate.vector), corrections + @moves)
  mixtures = dense.eigenpairs(laplacian.within(basis))
  @estimates =
    parallel.filled_by(width, i => laplacian.measure(dense.combine(basis, mixtures[i].vector)))
  if basis.size > width {
    @moves = parallel.map(
      @unsettled(accuracy, rounds + 1),
      i => dense.combine(basis[width..], mixtures[i].vector[width..]),
    )
  }
}

fn Search.unsettled(self, accuracy: Accuracy, rounds: Size) -> List<Int> {
  List
    .filled_by(@estimates.size, i => i)
    .filter(i => not @estimates[i].is_settled(accuracy, rounds))
}

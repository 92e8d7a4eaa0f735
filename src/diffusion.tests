import math { pi, tau }
import ./network { Link }
import ../test/support/plain_spectrum { Matrix, is_accurate }
import ../test/support/samples {
  LargerCount, Layout, RawLink, SmallCount, chain, clique, network_of, ring, small_network,
}

fn expect_eigenvalues(network: Network, expected: [F64]) {
  for i, mode in slowest_modes(network, expected.size, Accuracy {}) {
    expect mode.eigenvalue.is_near(expected[i], 1e-6 * expected[i] + 1e-12)
  }
}

test "a chain has its known eigenvalues" {
  size = each(2, 3, 7, 300)
  expected = List.filled_by(min(size - 1, 4), i => 1.0 - (pi * F64(i + 1) / F64(size - 1)).cos())
  expect_eigenvalues(chain(List.filled(size - 1, u32(5))), expected)
}

test "each copy of a repeated eigenvalue is found" {
  expect_eigenvalues(ring(200), [1.0, 1.0, 2.0, 2.0, 3.0].map(k => 1.0 - (tau * k / 200.0).cos()))
  expect_eigenvalues(clique(21), [1.05; 6])
}

test "a long chain takes only a few rounds, and its pattern runs from one end to the other" {
  pattern =
    slowest_modes(chain(List.filled(5000, u32(1))), 1, Accuracy { max_rounds: 12 })[0].pattern
  for i in 1..pattern.size { expect (pattern[i] - pattern[i - 1]) * pattern[0] < 0.0 }
}

test "it converges when many eigenvalues are too small to tell apart" {
  stretch = each(3, 10, 50)
  weights = List<u32>.filled_by(1000, i => if i % stretch == 0 { 1 } else { u32.max_value() })
  expect slowest_modes(chain(weights), 4, Accuracy {}).all(mode => mode.eigenvalue < 1e-11)
}

// Its lowest eigenvalues differ by a few parts in a million.
test "a large wheel can run out of rounds, and converges when it's given more" {
  set_time_limit(120s)
  size = each(3000, 5000)
  spokes = List.filled_by(size, b => Link { a: size, b, weight: 1 })
  wheel = network_of(size + 1, ring(size).links + spokes)
  if size == 5000 {
    expect slowest_modes(wheel, 1, Accuracy {}) fails NotConverged { rounds: 1000, .. }
  }

  mode = slowest_modes(wheel, 1, Accuracy { max_rounds: 5000 })[0]
  expect mode.eigenvalue.is_near(1.0 - 2.0 / 3.0 * (tau / F64(size)).cos(), mode.residual)
}

// Item i + 1 hangs from `parents[i]`, by a weight of `bits[i]` ones.
fn tree_of(parents: [Int], bits: [Int]) -> Network {
  network_of(parents.size + 1, List.filled_by(parents.size, i => {
    Link { a: parents[i], b: i + 1, weight: u32.max_value() >> (32 - bits[i]) }
  }))
}

fn expect_true_eigenvalues(network: Network, count: Size) {
  exact = Matrix(network.links, List.filled_by(network.item_count, item => item)).eigenvalues()
  expect_eigenvalues(network, exact[1..=count])
}

// The first one's fourth eigenvalue is 0.99991, and is followed by seven of 1 and one of 1.00009.
test "a small tree with many nearly equal eigenvalues converges" {
  (parents, bits) = each(
    (
      [0, 0, 1, 3, 4, 2, 5, 4, 4, 5, 3, 0, 2, 2, 2, 2],
      [28, 25, 26, 30, 15, 17, 2, 10, 12, 13, 4, 25, 31, 19, 24, 25],
    ),
    (
      [0, 1, 1, 0, 1, 1, 0, 0, 4, 2, 0, 0, 0, 0, 3, 0],
      [21, 26, 30, 5, 4, 31, 19, 27, 16, 2, 2, 5, 28, 2, 30, 31],
    ),
  )

  expect_true_eigenvalues(tree_of(parents, bits), 5)
}

// After 100 rounds its residual is still dozens of times too large, so rounding doesn't decide it.
test "a small tree on which the search stalls still converges" {
  tree = tree_of(
    [0, 0, 2, 0, 0, 1, 0, 4, 1, 0, 3, 3, 2, 5, 0, 0, 1, 0, 0],
    [21, 29, 23, 31, 8, 31, 11, 25, 5, 9, 5, 5, 12, 17, 26, 12, 25, 18, 11],
  )

  expect_true_eigenvalues(tree, 5)
  expect slowest_modes(tree, 5, Accuracy { max_rounds: 100 }) fails NotConverged { .. }
}

test "a triangle whose faster pattern is the search's random start gets its slower one" {
  links = chain([3_187_507, 3_344_422]).links + [Link { a: 0, b: 2, weight: 3_257_392 }]
  expect_true_eigenvalues(network_of(3, links), 1)
}

// They're 0.9999965 and 1, so a mixture of their patterns has a small residual.
test "a tiny network's nearly equal eigenvalues are told apart" {
  raw: List<RawLink> = [(4, 1, 1), (0, 3, 1), (3, 1, 95_781), (0, 1, 1)]
  network = network_of(5, small_network(5, raw).links + chain([1, 1, 1, 2]).links)
  expect_true_eigenvalues(network, 1)
}

// The search can stop at any round, and then returns its first estimates.
test "a search's estimates are always slowest first, and true if they span everything" (
  layout: Layout,
  size: LargerCount,
  seed: Int,
) {
  set_time_limit(120s)
  var rng = random.new(seed)
  network = layout.network(size, edit rng)
  if network.pieces().count > 1 { return }
  laplacian = Laplacian.new(network, network.duplicates(), edit rng)
  var search = Search.start(laplacian, 2 + rng.below(6), edit rng)
  for rounds in 0..3 {
    values = search.estimates.map(estimate => estimate.value)
    for i in 1..values.size { expect values[i - 1] <= values[i] + resolution }
    search.improve(laplacian, Accuracy {}, rounds)
  }

  exact = Matrix(network.links, List.filled_by(size, item => item)).eigenvalues()
  for i, estimate in Search.start(laplacian, size - 1, edit rng).estimates {
    expect is_accurate(estimate.value, exact[i + 1])
  }
}

test "running out of rounds is a failure" {
  max_rounds = each(0, 1)
  _ = slowest_modes(ring(200), 1, Accuracy { max_rounds }) catch e {
    expect e.rounds == max_rounds and e.item_count == 200 and e.residual > e.allowed
    return
  }

  expect false
}

test "duplicates diffuse as one item that has all their volume" {
  heavy = u32.max_value()
  copies: List<Link> = [Link { a: 0, b: 2, weight: heavy }]
  var network = network_of(3, copies + chain([heavy, heavy]).links)
  network.mark_duplicates(copies)

  // In units of `heavy`, a weight of 2 joins volumes of 4 and 2.
  expect_eigenvalues(network, [2.0 / 4.0 + 2.0 / 2.0])
  pattern = slowest_modes(network, 1, Accuracy {})[0].pattern
  expect pattern[0] == pattern[2] and (pattern[1] / pattern[0]).is_near(-2.0, 1e-12)
}

// The links of a chain are added, so that the network is connected.
test "the modes are the slowest that the whole matrix has" (
  size: SmallCount,
  links: [RawLink],
  spine: [u32; 11],
  wanted: u8,
) {
  if size == 1 { return }
  joining = chain(spine[..size - 1].map(weight => max(weight, 1)))
  network = network_of(size, small_network(size, links).links + joining.links)
  matrix = Matrix(network.links, List.filled_by(size, item => item))
  expected = matrix.eigenvalues()
  for i, mode in slowest_modes(network, 1 + Int(wanted) % (size - 1), Accuracy {}) {
    expect is_accurate(mode.eigenvalue, expected[i + 1])
    matrix.expect_converged(mode, Accuracy {})
  }
}

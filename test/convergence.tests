// Searches that settle, and the failure of those that don't.
import random
import spectral { Accuracy, Link, Network, NotConverged, cluster, suggest_count }
import ./support/expectations { expect_true_spectra, matrix_among }
import ./support/plain_spectrum { Matrix }
import ./support/samples { LargerCount, Layout, RawLink, chain, network_of, ring, small_network }

expect cluster(ring(200), 2, Accuracy { max_rounds: 1 }) fails NotConverged { rounds: 1, .. }
expect suggest_count(ring(200), accuracy: Accuracy { max_rounds: 1 }) fails NotConverged { .. }

test "with few rounds, I get answers that converged or am told that they didn't" (
  layout: Layout,
  size: LargerCount,
  seed: Int,
) {
  set_time_limit(120s)
  var rng = random.new(seed)
  network = layout.network(size, edit rng)
  items = List.filled_by(size, item => item)
  accuracy = Accuracy { tolerance: [0.0, 1e-9, 1e-6][rng.below(3)], max_rounds: rng.below(16) }

  {
    exact = Matrix(network.links, items).eigenvalues()
    for i, value in suggest_count(network, 3, accuracy).eigenvalues {
      expect value.is_near(exact[i], accuracy.tolerance * value + 1e-12)
    }
  } catch e {
    expect e.rounds == accuracy.max_rounds and e.residual > e.allowed
  }

  {
    for made in cluster(network, min(network.pieces().count + 2, size), accuracy).splits {
      matrix_among(network, items, made.members).expect_converged(made.mode, accuracy)
    }
  } catch NotConverged(e) {
    expect e.rounds == accuracy.max_rounds and e.residual > e.allowed
  }
}

// The even items hang from item 0, and the odd ones from item 1.
fn two_hubs(size: Size) -> Network {
  leaves = List.filled_by(size - 2, i => Link { a: i % 2, b: i + 2, weight: 1 })
  network_of(size, leaves + [Link { a: 0, b: 1, weight: 1 }])
}

test "two linked hubs with many leaves make a group each" {
  expect suggest_count(two_hubs(1000)).count == 2
  expect cluster(two_hubs(1000), 2).labels == List<Size>.filled_by(1000, item => item % 2)
}

test "a loose tolerance with few rounds finds the groups, or says that it didn't converge" {
  accuracy = Accuracy { tolerance: each(0.01, 0.1, 0.999), max_rounds: each(0..=12) }
  found = cluster(two_hubs(300), 2, accuracy) catch NotConverged(e) {
    expect e.rounds == accuracy.max_rounds < 10 and e.residual > e.allowed
    return
  }

  expect found.labels == List<Size>.filled_by(300, item => item % 2)
}

test "a loose tolerance doesn't pass noise off as a pattern" {
  (network, accuracy) = (two_hubs(1000), Accuracy { tolerance: 0.1 })
  expect suggest_count(network, accuracy: accuracy).count == 2
  expect cluster(network, 2, accuracy).labels == List<Size>.filled_by(1000, item => item % 2)
}

test "one piece that doesn't converge is reported, though the others do" {
  // The pieces are pairs, which need no rounds, and a chain of 200, which needs several.
  (before, after) = each((0, 5), (5, 0), (5, 5))
  weights = List<u32>.filled_by(2 * before, i => u32(1 - i % 2))
    + List.filled(199, u32(1))
    + List<u32>.filled_by(2 * after, i => u32(i % 2))
  (network, accuracy) = (chain(weights), Accuracy { max_rounds: 1 })
  expect suggest_count(network, 20, accuracy) fails NotConverged { item_count: 200, .. }
  expect cluster(network, before + after + 2, accuracy) fails NotConverged { item_count: 200, .. }
}

test "a tree with many leaves can be taken apart" {
  var rng = random.new(60)
  expect cluster(Layout.tree.network(30, edit rng), 30).groups.size == 30
}

// The groups are too large to be solved whole, which would hide a search that stalls.
test "clear groups are found in few rounds, with any hubs and any tolerance" (seed: Int) {
  set_time_limit(120s)
  var rng = random.new(seed), links = List<Link>()
  (count, size) = (2 + rng.below(3), 450 + rng.below(450))
  (links_per_item, lopsidedness) = (1 + rng.below(3), 1 << rng.below(7))

  // Items are dealt out to the groups in turn. Each links to earlier ones in its group, and the
  // higher `lopsidedness` is, the more it favors the first few.
  for b in 1..count { links.push(Link { a: b - 1, b, weight: 1 }) }
  for b in count..size {
    for _ in 0..links_per_item {
      place = (rng.float().powi(lopsidedness) * F64(b / count)).to_int_clamped(0, b / count - 1)
      links.push(Link { a: place * count + b % count, b, weight: u32(1000 * (1 + rng.below(100))) })
    }
  }

  tolerance = if rng.below(2) == 0 { 1e-6 } else { rng.float() }
  found = cluster(Network.new(size, links), count, Accuracy { tolerance, max_rounds: 300 })
  expect found.labels == List<Size>.filled_by(size, item => item % count)
}

test "a link that's repeated many times only adds rounding to a residual" {
  network = small_network(5, List<RawLink>.filled(189, (0, 2, 11)))
  expect_true_spectra(network, [0, 1, 2, 3, 4], cluster(network, 5))
}

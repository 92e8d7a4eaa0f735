import ../test/support/samples { LargerCount, chain, clique, network_of }
import ./network { Link }

// Taking each weight as a conductor, the resistance between the first item and the last.
fn resistance(network: Network, seed: Int) -> F64 {
  var rng = random.new(seed), vector = List.filled(network.item_count, 0.0)
  last = network.item_count - 1
  (vector[0], vector[last]) = (1.0, -1.0)
  Elimination.new(network, 1e-12, edit rng).solve(edit vector)
  vector[0] - vector[last]
}

test "it's exact on a chain, where there's nothing to leave out" (seed: Int) {
  expect resistance(chain([1, 2, 4, 8, 1]), seed).is_near(2.875, 1e-8)
}

test "it's exact on any tree, however many links an item has" (size: LargerCount, seed: Int) {
  var rng = random.new(seed)
  tree = network_of(size, List.filled_by(size - 1, i => {
    Link { a: rng.below(1 + rng.below(i + 1)), b: i + 1, weight: u32(1 + rng.below(9)) }
  }))

  // Resistances add up along the one path from the last item to the first.
  var item = size - 1, expected = 0.0
  while item > 0 {
    link = tree.links[item - 1]
    expected += 1.0 / F64(link.weight)
    item = link.a
  }

  expect resistance(tree, seed).is_near(expected, 1e-6)
}

test "it's close on a clique, where it leaves out most couplings" {
  expect resistance(clique(40), each(0..10)).is_near(2.0 / 40.0, 0.02)
}

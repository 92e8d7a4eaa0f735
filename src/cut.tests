import ../test/support/samples { RawLink, SmallCount, chain, small_network }

test "a balanced cut beats a lighter one that only shaves off an item" {
  best = best_threshold(chain([1, 9, 2, 9, 9]), [0.0, 1.0, 2.0, 3.0, 4.0, 5.0])
  expect best == Threshold { value: 2.0, cut: Cut { weight: 2, volumes: (22, 38) } }
}

test "items with equal values stay on the same side" {
  best = best_threshold(chain([9, 1, 9]), [-1.0, -0.0, 0.0, 1.0])
  expect best == Threshold { value: -1.0, cut: Cut { weight: 9, volumes: (9, 29) } }
}

test "conductances that floats can't tell apart are still in order" {
  huge = 1 << 60
  weaker = Cut { weight: huge, volumes: (2 * huge + 1, 3 * huge) }
  stronger = Cut { weight: huge, volumes: (3 * huge, 2 * huge) }
  expect weaker.conductance() == 0.5 and stronger.conductance() == 0.5
  expect weaker.is_weaker_than(stronger) and not stronger.is_weaker_than(weaker)
}

expect best_threshold(chain([1, 1]), [0.5, 0.5, 0.5]) is none
expect Cut { weight: 0, volumes: (0, 8) }.conductance() == 0.0

test "no threshold is weaker than the best" (size: SmallCount, links: [RawLink], values: [u8; 12]) {
  network = small_network(size, links)
  pattern = values[..size].map(value => F64(value % 8))
  best = best_threshold(network, pattern) else {
    expect pattern.all(value => value == pattern[0])
    return
  }

  expect best.cut == plain_cut_at(network, pattern, best.value)
  for value in pattern.filter(low => pattern.any(high => high > low)) {
    expect best.cut.conductance() <= plain_cut_at(network, pattern, value).conductance()
  }
}

fn plain_cut_at(network: Network, pattern: [F64], threshold: F64) -> Cut {
  var weight = 0, low = 0, high = 0
  for link in network.links {
    if (pattern[link.a] <= threshold) != (pattern[link.b] <= threshold) { weight += link.weight }
    for item in [link.a, link.b] {
      if pattern[item] <= threshold { low += link.weight } else { high += link.weight }
    }
  }

  Cut { weight, volumes: (low, high) }
}

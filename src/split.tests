import random
import ./network { Link }
import ./offer { best_offer }
import ../test/support/samples {
  LargerCount, Layout, RawLink, SmallCount, chain, network_of, ring, small_network,
}

fn split_of(network: Network) -> Split {
  best_offer(Region.whole(network), network.volumes(), Accuracy {}).split
}

fn Split.sides(self) -> List<List<Size>> { [@low_side(), @high_side()].sorted() }

test "a chain is split at its weak link" {
  region = Region.whole(chain([9, 1, 9, 9, 9]))
  split = best_split(region, Accuracy {})
  expect split.sides() == [[0, 1], [2, 3, 4, 5]]
  expect split.cut.weight == 1 and split.cut.conductance() == 1.0 / 19.0
  expect halves(region, split).map(half => half.members) == split.sides()
}

expect split_of(ring(40)).cut == Cut { weight: 2, volumes: (40, 40) }

test "a ladder with light rungs is split lengthwise, though its slowest pattern runs along it" {
  rails = chain(List<u32>.filled_by(39, i => if i == 19 { 0 } else { 100 }))
  rungs = List.filled_by(20, a => Link { a, b: a + 20, weight: 2 })
  ladder = network_of(40, rails.links + rungs)
  split = split_of(ladder)
  expect split.cut.weight == 40 and split.sides()[0] == List<Size>.filled_by(20, item => item)
  expect split.mode.eigenvalue > 1.5 * slowest_modes(ladder, 1, Accuracy {})[0].eigenvalue
}

test "the fifth slowest pattern is tried too" {
  rails = chain(List<u32>.filled_by(139, i => if i == 69 { 0 } else { 100 }))
  rungs = List.filled_by(70, a => Link { a, b: a + 70, weight: 2 })
  ladder = network_of(140, rails.links + rungs)
  split = split_of(ladder)
  expect split.sides()[0] == List<Size>.filled_by(70, item => item)
  expect split.mode.eigenvalue > 1.1 * slowest_modes(ladder, 4, Accuracy {})[3].eigenvalue
}

test "a split is the weakest along any of the five slowest patterns" (
  layout: Layout,
  size: LargerCount,
  seed: Int,
) {
  set_time_limit(120s)
  var rng = random.new(seed)
  network = layout.network(size, edit rng)
  if network.pieces().count > 1 { return }
  offered = slowest_modes(network, 5, Accuracy {})
    .filter_map(mode => { best_threshold(network, mode.pattern)?.cut.conductance() })

  expect split_of(network).cut.conductance() == offered.min()
}

// This ties the solver to the sweep, by a theorem that neither of them uses.
test "a split obeys Cheeger's inequality" (size: SmallCount, links: [RawLink]) {
  if size == 1 { return }
  network = small_network(size, links)
  split = split_of(network)
  slowest = if network.pieces().count > 1 {
    split.mode
  } else {
    slowest_modes(network, min(patterns_tried, size - 1), Accuracy {})[0]
  }

  conductance = split.cut.conductance()
  expect (slowest.eigenvalue - slowest.residual) / 2.0 <= conductance + 1e-12
  expect conductance <= (2.0 * slowest.eigenvalue).sqrt()
}

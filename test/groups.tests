// The groups that `cluster` makes of any network, and the counts that it refuses.
import random
import spectral {
  BadDistance, BadGroupCount, BadSimilarity, Cut, Link, Network, NotConverged, UnknownItem, cluster,
  suggest_count,
}
import ./support/expectations { expect_rules_kept, expect_true_spectra }
import ./support/links { link }
import ./support/samples { LargerCount, Layout, RawLink, SmallCount, chain, ring, small_network }

test "with too few groups, the smallest pieces share one" {
  expect cluster(chain([0, 1, 1, 0, 1]), 2).groups == [[0, 4, 5], [1, 2, 3]]
}

test "a count that can't be met is refused" {
  expect cluster(ring(3), each(-1, 0, 4)) fails BadGroupCount { item_count: 3, .. }
}

test "no items make no groups" {
  expect cluster(Network.new(0, []), 0).groups == []
  expect cluster(Network.new(0, []), 1) fails BadGroupCount { .. }
}

test "repeated links add up, beyond what one link can weigh" {
  network = Network.new(2, [link(0, 1, 4_294_967_295), link(1, 0, 4_294_967_295)])
  expect suggest_count(network).count == 1

  found = cluster(network, 2)
  cut = Cut { weight: 8_589_934_590, volumes: (8_589_934_590, 8_589_934_590) }
  expect found.splits.map(made => made.cut) == [cut]
  expect found.boundaries.map(border => border.cut) == [cut]
  expect cut.conductance() == 1.0
}

test "a failure says what went wrong" {
  expect "{BadGroupCount { count: 4, item_count: 1 }}" == "can't divide 1 item into 4 groups"
  expect "{UnknownItem { link: Link { a: 0, b: 7, weight: 1 }, item_count: 3 }}"
    == "can't link items 0 and 7: there are 3, numbered from 0"
  expect "{BadDistance { a: 1, b: 2, value: -0.5 }}"
    == "the distance between items 1 and 2 is -0.5, but has to be 0 or more"
  expect "{BadSimilarity { a: 1, b: 2, value: 1.5 }}"
    == "the similarity of items 1 and 2 is 1.5, but has to be 1 or less"
  expect "{NotConverged { item_count: 9, rounds: 2, residual: 0.5, allowed: 0.25 }}"
    == "a pattern over 9 items didn't converge in max_rounds (2): "
      + "its residual is 0.5, and 0.25 is allowed"
}

test "any clustering keeps the rules" (size: SmallCount, links: [RawLink], wanted: u8) {
  network = small_network(size, links)
  count = 1 + Int(wanted) % size
  found = cluster(network, count)
  expect_rules_kept(network, count, found)
  expect_true_spectra(network, List.filled_by(size, item => item), found)
}

test "a larger network's clustering keeps the rules" (
  layout: Layout,
  size: LargerCount,
  seed: Int,
) {
  set_time_limit(120s)
  var rng = random.new(seed)
  network = layout.network(size, edit rng)
  count = 1 + rng.below(min(size, network.pieces().count + 8))
  found = cluster(network, count)
  expect_rules_kept(network, count, found)
  expect_true_spectra(network, List.filled_by(size, item => item), found)
}

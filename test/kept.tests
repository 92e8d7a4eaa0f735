// Counting and grouping the items that are kept, once strays are set aside.
import random
import spectral { Accuracy, Cut, Link, Network, cluster_kept, set_aside_strays, suggest_kept_count }
import ./support/checks { refusal }
import ./support/links { clump, link, link_numbers, link_points }
import ./support/plain_groups { network_among, plain_pools }
import ./support/samples {
  FewItems, LargerCount, Layout, RawLink, SmallCount, bridge, chain, noisy_points, range, ring,
  small_network, two_clumps,
}

test "the kept items are counted and grouped by their own positions" {
  sifted = set_aside_strays(two_clumps(bridge(30, 30)))
  expect "{suggest_kept_count(sifted)}"
    == "2 groups: the links form 2 pieces, and no clear gap follows"

  found = cluster_kept(sifted, 2)
  expect found.groups == [range(0, 4), range(6, 10)]
  expect found.splits == [] and found.boundaries == []
  expect found.labels == [0, 0, 0, 0, 0, none, 1, 1, 1, 1, 1, none]
  expect refusal(() => cluster_kept(sifted, 11)) == "can't divide 10 items into 11 groups"
}

test "a stray is in no split, and its links are in no cost" {
  sifted = set_aside_strays(two_clumps(bridge(30, 30) + [link(3, 7, 7)]))
  found = cluster_kept(sifted, 2)
  expect sifted.strays == [5, 11] and found.groups == [range(0, 4), range(6, 10)]

  cut = Cut { weight: 7, volumes: (2007, 2007) }
  expect found.splits.map(made => made.cut) == [cut]
  expect found.boundaries.map(border => border.cut) == [cut]

  made = found.splits[0]
  expect made.members == range(0, 4) + range(6, 10)
  expect [made.low_side(), made.high_side()].sorted() == found.groups
}

test "two pieces of my network get a group each, though a stray breaks one in two" {
  clumps = clump(0, 6, 100) + clump(8, 13, 100) + clump(14, 18, 100)
  sifted = set_aside_strays(Network.new(19, clumps + [link(7, 6, 30), link(7, 8, 30)]))
  expect sifted.strays == [7] and suggest_kept_count(sifted).count == 3

  found = cluster_kept(sifted, 2)
  expect found.groups == [range(0, 6) + range(8, 13), range(14, 18)]
  expect found.splits == [] and found.boundaries == []
  expect spectral.cluster_and_place(sifted, 2).groups == [range(0, 13), range(14, 18)]
}

test "each piece with a kept item starts as a group, and then the largest kept pieces leave" {
  clumps = clump(0, 7, 100) + clump(9, 15, 100) + clump(17, 22, 100) + clump(23, 27, 100)
  bridges = [link(8, 7, 30), link(8, 9, 30), link(16, 15, 30), link(16, 17, 30)]
  sifted = set_aside_strays(Network.new(29, clumps + bridges))
  expect sifted.strays == [8, 16, 28]

  (a, b, c, d) = (range(0, 7), range(9, 15), range(17, 22), range(23, 27))
  expect cluster_kept(sifted, 1).groups == [a + b + c + d]
  expect cluster_kept(sifted, 2).groups == [a + b + c, d]
  expect cluster_kept(sifted, 3).groups == [a, b + c, d]
  expect cluster_kept(sifted, 4).groups == [a, b, c, d]
}

test "the largest kept piece is passed over if it's already alone" {
  clumps = clump(0, 7, 100) + clump(8, 13, 100) + clump(15, 19, 100) + clump(21, 25, 100)
  bridges = [link(14, 13, 30), link(14, 15, 30), link(20, 19, 30), link(20, 21, 30)]
  sifted = set_aside_strays(Network.new(26, clumps + bridges))
  expect sifted.bar == 200 and sifted.strays == [14, 20]

  found = cluster_kept(sifted, 3)
  expect found.groups == [range(0, 7), range(8, 13), range(15, 19) + range(21, 25)]
  expect found.splits == [] and found.boundaries == []

  labels = spectral.cluster_and_place(sifted, 3).labels
  expect labels[14] == 1 and labels[20] == 2
}

test "keeping none is like having no items" {
  network = chain(List<u32>.filled(199, 1))
  (half, more) = (set_aside_strays(network, 50), set_aside_strays(network, 51))
  expect half.bar == 1 and half.strays == []
  expect more.bar == 2 and more.strays == range(0, 199)
  expect "{suggest_kept_count(more)}"
    == "0 groups: the links form 0 pieces, and no clear gap follows"
  expect cluster_kept(more, 0).groups == []
  expect cluster_kept(more, 0).labels == List<Size?>.filled(200, none)
  expect refusal(() => cluster_kept(more, 1)) == "can't divide 0 items into 1 group"
}

test "a pattern over the kept items that doesn't converge is reported" {
  (sifted, accuracy) = (set_aside_strays(ring(200), 0, 1), Accuracy { max_rounds: 2 })
  expect cluster_kept(sifted, 2, accuracy) fails spectral.NotConverged {
    item_count: 200,
    rounds: 2,
    ..,
  }

  expect suggest_kept_count(sifted, accuracy: accuracy) fails spectral.NotConverged {
    rounds: 2,
    ..,
  }
}

test "with the loosest settings, the answers are the whole network's" (
  size: SmallCount,
  links: [RawLink],
  numbers: [SmallCount],
  count: SmallCount,
) {
  set_time_limit(120s)
  linked = link_numbers(numbers.first_items(20).map(number => F64(number)), 3)
  for network in [small_network(size, links), linked] {
    sifted = set_aside_strays(network, 0, 1)
    expect sifted.strays == []
    expect suggest_kept_count(sifted, count) == spectral.suggest_count(network, count)

    wanted = min(count, network.item_count)
    (found, whole) = (cluster_kept(sifted, wanted), spectral.cluster(network, wanted))
    expect found.labels == whole.labels.map(label => some(label)) and found.groups == whole.groups
    expect found.splits == whole.splits and found.boundaries == whole.boundaries
  }
}

test "the answers are those of a network that's made of only the kept items" (
  layout: Layout,
  size: LargerCount,
  seed: Int,
) {
  set_time_limit(120s)
  var rng = random.new(seed)
  network = layout.network(size, edit rng)
  sifted = set_aside_strays(network, rng.below(60), 1 + rng.below(5))
  kept = range(0, size - 1).filter(item => not sifted.strays.has(item))
  smaller = network_among(network, kept)
  expect suggest_kept_count(sifted, 4) == spectral.suggest_count(smaller, 4)

  count = min(1 + rng.below(6), kept.size)
  pieces = network.pieces().labels
  if Set.of(kept.map(item => pieces[item])).size <= count < smaller.pieces().count {
    kept_pieces = smaller.pieces().sets().map(piece => piece.map(at => kept[at]))
    expect cluster_kept(sifted, count).groups == plain_pools(kept_pieces, pieces, count)
    return
  }

  (found, plain) = (cluster_kept(sifted, count), spectral.cluster(smaller, count))
  expect found.labels == range(0, size - 1).map(item => kept.find(item).map(at => plain.labels[at]))
  expect found.groups == plain.groups.map(group => group.map(at => kept[at]))
  expect found.boundaries == plain.boundaries
  expect found.splits == plain.splits.map(made => spectral.Split {
    ..made,
    members: made.members.map(at => kept[at]),
  })
}

test "the whole network's pieces never share a group, if there are enough for those that are kept" (
  clump_count: FewItems,
  seed: Int,
) {
  set_time_limit(120s)

  // Each clump comes after a stray, which may join it to an earlier one.
  var rng = random.new(seed), clumps = List<List<Size>>(), links = List<Link>(), size: Size = 0
  for _ in 0..clump_count {
    (stray, last) = (size, size + 3 + rng.below(3))
    links += clump(stray + 1, last, 100)
    if rng.below(3) > 0 and rng.choice(clumps) is some(earlier) {
      links += [link(earlier[0], stray, 10), link(stray, last, 10)]
    }

    clumps.push(range(stray + 1, last))
    size = last + 1
  }

  network = Network.new(size, links)
  (sifted, pieces) = (set_aside_strays(network, least_size: 3), network.pieces().labels)
  expect sifted.strays == clumps.map(own => own[0] - 1)
  for count in Set.of(clumps.map(own => pieces[own[0]])).size..=clump_count + 1 {
    kept = cluster_kept(sifted, count)
    for group in kept.groups + spectral.cluster_and_place(sifted, count).groups {
      expect group.all(item => pieces[item] == pieces[group[0]])
    }

    if count > clump_count { continue }
    expect kept.groups == plain_pools(clumps, pieces, count)
    expect kept.splits == [] and kept.boundaries == []
  }
}

test "kept copies are still copies" (size: SmallCount, seed: Int) {
  set_time_limit(120s)
  var rng = random.new(seed)
  points = noisy_points(12 + size, edit rng)
  sifted = set_aside_strays(link_points(points, 1 + rng.below(10)), rng.below(80))
  kept = range(0, points.size - 1).filter(item => not sifted.strays.has(item))
  distinct = Set.of(kept.map(item => points.find(points[item]) else panic("a point was lost"))).size
  expect suggest_kept_count(sifted, 100).eigenvalues.size == distinct

  labels = cluster_kept(sifted, distinct).labels
  for a, point in points {
    for b in kept { expect (labels[a] == labels[b]) == (point == points[b]) }
  }
}

// Setting strays aside, as a program that imports the package sees it.
import random
import spectral { Accuracy, Cut, Link, Network, cluster_kept, set_aside_strays, suggest_kept_count }
import ./support/failures { refusal }
import ./support/links { clump, link, link_numbers, link_points }
import ./support/plain_groups { network_among }
import ./support/plain_strays { PlainRules }
import ./support/samples {
  LargerCount, Layout, RawLink, SmallCount, bridge, chain, noisy_points, range, ring,
  rings_after_three_strays, small_network, two_clumps,
}

test "a few remote points are strays, though they lie together" {
  network = rings_after_three_strays()
  expect spectral.cluster(network, 2).groups.map(group => group.size) == [3, 140]

  sifted = set_aside_strays(network)
  expect sifted.strays == [0, 1, 2]
  expect "{suggest_kept_count(sifted)}"
    == "2 groups: eigenvalue 3 is 18.0 times eigenvalue 2 (counts over 10 weren't considered)"
  expect cluster_kept(sifted, 2).groups == [range(3, 82), range(83, 142)]
}

test "a much-repeated remote row doesn't hide the strays" {
  copies = each(100, 1000)
  sifted = set_aside_strays(rings_after_three_strays(List.filled(copies, (-999.0, -999.0))))
  expect sifted.strays == [0, 1, 2] and sifted.bar == 1_709_612_687
  expect suggest_kept_count(sifted).count == 3
  expect spectral.cluster_and_place(sifted, 3).groups.map(group => group.size) == [80, 63, copies]
}

test "an item with weak links is a stray, and so is one with none" {
  sifted = set_aside_strays(two_clumps(bridge(30, 30)))
  expect sifted.bar == 160 and sifted.strays == [5, 11]
}

test "the kept items are counted and grouped by their own positions" {
  sifted = set_aside_strays(two_clumps(bridge(30, 30)))
  expect "{suggest_kept_count(sifted)}"
    == "2 groups: the links form 2 pieces, and no clear gap follows"

  found = cluster_kept(sifted, 2)
  expect found.groups == [range(0, 4), range(6, 10)]
  expect found.splits == [] and found.boundaries == []
  expect found.labels == [0, 0, 0, 0, 0, none, 1, 1, 1, 1, 1, none]
  expect refusal(() => cluster_kept(sifted, 11)) == "can't divide 10 items into 11 groups"
}

test "a stray is in no split, and its links are in no cost" {
  sifted = set_aside_strays(two_clumps(bridge(30, 30) + [link(3, 7, 7)]))
  found = cluster_kept(sifted, 2)
  expect sifted.strays == [5, 11] and found.groups == [range(0, 4), range(6, 10)]

  cut = Cut { weight: 7, volumes: (2007, 2007) }
  expect found.splits.map(made => made.cut) == [cut]
  expect found.boundaries.map(border => border.cut) == [cut]

  made = found.splits[0]
  expect made.members == range(0, 4) + range(6, 10)
  expect [made.low_side(), made.high_side()].sorted() == found.groups
}

test "two pieces of my network get a group each, though a stray breaks one in two" {
  clumps = clump(0, 6, 100) + clump(8, 13, 100) + clump(14, 18, 100)
  sifted = set_aside_strays(Network.new(19, clumps + [link(7, 6, 30), link(7, 8, 30)]))
  expect sifted.strays == [7] and suggest_kept_count(sifted).count == 3

  found = cluster_kept(sifted, 2)
  expect found.groups == [range(0, 6) + range(8, 13), range(14, 18)]
  expect found.splits == [] and found.boundaries == []
  expect spectral.cluster_and_place(sifted, 2).groups == [range(0, 13), range(14, 18)]
}

test "each piece with a kept item starts as a group, and then the largest kept pieces leave" {
  clumps = clump(0, 7, 100) + clump(9, 15, 100) + clump(17, 22, 100) + clump(23, 27, 100)
  bridges = [link(8, 7, 30), link(8, 9, 30), link(16, 15, 30), link(16, 17, 30)]
  sifted = set_aside_strays(Network.new(29, clumps + bridges))
  expect sifted.strays == [8, 16, 28]

  (a, b, c, d) = (range(0, 7), range(9, 15), range(17, 22), range(23, 27))
  expect cluster_kept(sifted, 1).groups == [a + b + c + d]
  expect cluster_kept(sifted, 2).groups == [a + b + c, d]
  expect cluster_kept(sifted, 3).groups == [a, b + c, d]
  expect cluster_kept(sifted, 4).groups == [a, b, c, d]
}

test "losing one item can make a stray of another" {
  weight: u32 = each(199, 200)
  sifted = set_aside_strays(Network.new(8, clump(0, 5, 100) + [link(0, 6, weight), link(6, 7, 50)]))
  expect sifted.bar == 200
  expect sifted.strays == if weight == 199 { range(6, 7) } else { range(7, 7) }
}

test "a small clump is set aside if only a faint link holds it" {
  clumps = clump(0, 5, 1000) + clump(6, 8, 2000)
  network = Network.new(9, clumps + [link(5, 6, 9)])
  expect set_aside_strays(network).bar == 2000 and set_aside_strays(network).strays == [6, 7, 8]
  expect set_aside_strays(network, least_size: 3).strays == []
  expect set_aside_strays(Network.new(9, clumps + [link(5, 6, 10)])).strays == []

  again = each(link(5, 6, 5), link(6, 5, 5))
  expect set_aside_strays(Network.new(9, clumps + [link(5, 6, 5), again])).strays == []
}

fn twenty_numbers_then_copies(copies: Size) -> Network {
  link_numbers(List.filled_by(20, i => F64(i)) + List.filled(copies, 1000.0))
}

test "copies each count toward the least size, and add up their strengths" {
  expect set_aside_strays(twenty_numbers_then_copies(4)).strays == [20, 21, 22, 23]

  network = twenty_numbers_then_copies(5)
  sifted = set_aside_strays(network)
  expect sifted.strays == [] and network.volumes()[24] < sifted.bar
  expect cluster_kept(sifted, 21).groups == range(0, 19).map(i => range(i, i)) + [range(20, 24)]
}

test "with no links the bar is 0, and only a least size of 1 keeps anything" {
  network = Network.new(each(0, 3), [])
  expect set_aside_strays(network).bar == 0
  expect set_aside_strays(network).strays.size == network.item_count
  expect set_aside_strays(network, 100, least_size: 1).strays == []
}

expect set_aside_strays(ring(6), least_size: each(7, Int.max_value())).strays == range(0, 5)

test "keeping none is like having no items" {
  network = chain(List<u32>.filled(199, 1))
  (half, more) = (set_aside_strays(network, 50), set_aside_strays(network, 51))
  expect half.bar == 1 and half.strays == []
  expect more.bar == 2 and more.strays == range(0, 199)
  expect "{suggest_kept_count(more)}"
    == "0 groups: the links form 0 pieces, and no clear gap follows"
  expect cluster_kept(more, 0).groups == []
  expect cluster_kept(more, 0).labels == List<Size?>.filled(200, none)
  expect refusal(() => cluster_kept(more, 1)) == "can't divide 0 items into 1 group"
}

test "a pattern over the kept items that doesn't converge is reported" {
  (sifted, accuracy) = (set_aside_strays(ring(200), 0, 1), Accuracy { max_rounds: 2 })
  expect cluster_kept(sifted, 2, accuracy) fails spectral.NotConverged {
    item_count: 200,
    rounds: 2,
    ..,
  }

  expect suggest_kept_count(sifted, accuracy: accuracy) fails spectral.NotConverged {
    rounds: 2,
    ..,
  }
}

test "a setting that's out of range is refused" {
  expect set_aside_strays(ring(6), 101) fails :percentage(101)
  expect set_aside_strays(ring(6), -1, each(0, 5)) fails :percentage(-1)
  expect set_aside_strays(ring(6), least_size: 0) fails :least_size(0)
  expect "{spectral.BadStraySetting.percentage(101)}"
    == "the percentage is 101, but has to be from 0 to 100"
  expect "{spectral.BadStraySetting.least_size(0)}"
    == "the least size is 0, but has to be 1 or more"
}

type FewItems = Int where 1 <= it <= 8
type Percentage = Int where 0 <= it <= 100

test "no set of items passes unless they're all kept" (
  size: FewItems,
  links: [RawLink],
  percentage: Percentage,
  least_size: FewItems,
) {
  network = small_network(size, links)
  items = range(0, size - 1)
  rules = PlainRules(network.links, items, percentage, least_size)
  sifted = set_aside_strays(network, percentage, least_size)
  kept = items.filter(item => not sifted.strays.has(item))
  expect sifted.bar == rules.bar and kept.all(item => rules.passes(item, kept))
  for bits in 0..1 << size {
    some_items = items.filter(item => ((bits >> item) & 1) == 1)
    if some_items.any(item => sifted.strays.has(item)) {
      expect some_items.any(item => not rules.passes(item, some_items))
    }
  }
}

test "the strays are those of a plain model" (layout: Layout, size: LargerCount, seed: Int) {
  set_time_limit(120s)
  var rng = random.new(seed)
  linked = link_points(noisy_points(size, edit rng), neighbors: 1 + rng.below(10))
  for network in [layout.network(size, edit rng), linked] {
    (percentage, least_size) = (rng.below(101), 1 + rng.below(1 + rng.below(size)))
    rules = PlainRules(network.links, network.duplicates().labels, percentage, least_size)
    sifted = set_aside_strays(network, percentage, least_size)
    expect sifted.bar == rules.bar and sifted.strays == rules.strays()
  }
}

test "later copies count in neither median" (size: LargerCount, percentage: Percentage, seed: Int) {
  set_time_limit(120s)
  var rng = random.new(seed)
  places = noisy_points(size, edit rng)
  points = places + List.filled(rng.below(100), places[0])
  network = link_points(points, neighbors: 1 + rng.below(10))
  is_first = List.filled_by(points.size, item => not points[..item].has(points[item]))
  firsts =
    Network.new(points.size, network.links.filter(each => is_first[each.a] and is_first[each.b]))
  expect set_aside_strays(network, percentage).bar == set_aside_strays(firsts, percentage).bar

  // With no bar and a least size of 2, an item with no copies is a stray if all its links are
  // faint.
  (with_copies, without) = (set_aside_strays(network, 0, 2), set_aside_strays(firsts, 0, 2))
  for item, point in points {
    if points.count(other => other == point) > 1 { continue }
    expect with_copies.strays.has(item) == without.strays.has(item)
  }
}

test "with the loosest settings, the answers are the whole network's" (
  size: SmallCount,
  links: [RawLink],
  numbers: [SmallCount],
  count: SmallCount,
) {
  set_time_limit(120s)
  linked = link_numbers(numbers.first_items(20).map(number => F64(number)), 3)
  for network in [small_network(size, links), linked] {
    sifted = set_aside_strays(network, 0, 1)
    expect sifted.strays == []
    expect suggest_kept_count(sifted, count) == spectral.suggest_count(network, count)

    wanted = min(count, network.item_count)
    (found, whole) = (cluster_kept(sifted, wanted), spectral.cluster(network, wanted))
    expect found.labels == whole.labels.map(label => some(label)) and found.groups == whole.groups
    expect found.splits == whole.splits and found.boundaries == whole.boundaries
  }
}

test "the answers are those of a network that's made of only the kept items" (
  layout: Layout,
  size: LargerCount,
  seed: Int,
) {
  set_time_limit(120s)
  var rng = random.new(seed)
  network = layout.network(size, edit rng)
  sifted = set_aside_strays(network, rng.below(60), 1 + rng.below(5))
  kept = range(0, size - 1).filter(item => not sifted.strays.has(item))
  smaller = network_among(network, kept)
  expect suggest_kept_count(sifted, 4) == spectral.suggest_count(smaller, 4)

  count = min(1 + rng.below(6), kept.size)
  pieces = network.pieces().labels
  if Set.of(kept.map(item => pieces[item])).size <= count < smaller.pieces().count {
    kept_pieces = smaller.pieces().sets().map(piece => piece.map(at => kept[at]))
    expect cluster_kept(sifted, count).groups == plain_pools(kept_pieces, pieces, count)
    return
  }

  (found, plain) = (cluster_kept(sifted, count), spectral.cluster(smaller, count))
  expect found.labels == range(0, size - 1).map(item => kept.find(item).map(at => plain.labels[at]))
  expect found.groups == plain.groups.map(group => group.map(at => kept[at]))
  expect found.boundaries == plain.boundaries
  expect found.splits == plain.splits.map(made => spectral.Split {
    ..made,
    members: made.members.map(at => kept[at]),
  })
}

// The groups, when there are enough for the whole network's pieces but not for the kept items'.
fn plain_pools(kept_pieces: [List<Size>], whole_pieces: [Size], count: Size) -> List<List<Size>> {
  var groups = kept_pieces
    .group_by(piece => whole_pieces[piece[0]])
    .map((_, own) => own.flat_map(piece => piece))
  for piece in kept_pieces.sorted_by(each => (-each.size, each[0])) {
    if groups.size == count or groups.has(piece) { continue }
    for edit group in groups { group.retain(item => not piece.has(item)) }
    groups.push(piece)
  }

  groups.map(group => group.sorted()).sorted()
}

test "the whole network's pieces never share a group, if there are enough for those that are kept" (
  clump_count: FewItems,
  seed: Int,
) {
  set_time_limit(120s)

  // Each clump comes after a stray, which may join it to an earlier one.
  var rng = random.new(seed), clumps = List<List<Size>>(), links = List<Link>(), size: Size = 0
  for _ in 0..clump_count {
    (stray, last) = (size, size + 3 + rng.below(3))
    links += clump(stray + 1, last, 100)
    if rng.below(3) > 0 and rng.choice(clumps) is some(earlier) {
      links += [link(earlier[0], stray, 10), link(stray, last, 10)]
    }

    clumps.push(range(stray + 1, last))
    size = last + 1
  }

  network = Network.new(size, links)
  (sifted, pieces) = (set_aside_strays(network, least_size: 3), network.pieces().labels)
  expect sifted.strays == clumps.map(own => own[0] - 1)
  for count in Set.of(clumps.map(own => pieces[own[0]])).size..=clump_count + 1 {
    kept = cluster_kept(sifted, count)
    for group in kept.groups + spectral.cluster_and_place(sifted, count).groups {
      expect group.all(item => pieces[item] == pieces[group[0]])
    }

    if count > clump_count { continue }
    expect kept.groups == plain_pools(clumps, pieces, count)
    expect kept.splits == [] and kept.boundaries == []
  }
}

test "kept copies are still copies" (size: SmallCount, seed: Int) {
  set_time_limit(120s)
  var rng = random.new(seed)
  points = noisy_points(12 + size, edit rng)
  sifted = set_aside_strays(link_points(points, 1 + rng.below(10)), rng.below(80))
  kept = range(0, points.size - 1).filter(item => not sifted.strays.has(item))
  distinct = Set.of(kept.map(item => points.find(points[item]) else panic("a point was lost"))).size
  expect suggest_kept_count(sifted, 100).eigenvalues.size == distinct

  labels = cluster_kept(sifted, distinct).labels
  for a, point in points {
    for b in kept { expect (labels[a] == labels[b]) == (point == points[b]) }
  }
}

// Which items are set aside as strays.
import random
import spectral {
  Network, cluster, cluster_kept, link_by_distance, set_aside_strays, suggest_count,
  suggest_kept_count,
}
import ./support/links { clump, link, link_numbers, link_points }
import ./support/plain_strays { PlainRules }
import ./support/samples {
  FewItems, LargerCount, Layout, RawLink, bridge, noisy_points, range, ring,
  rings_after_three_strays, small_network, two_clumps,
}

test "a few remote points are strays, though they lie together" {
  network = rings_after_three_strays()
  expect spectral.cluster(network, 2).groups.map(group => group.size) == [3, 140]

  sifted = set_aside_strays(network)
  expect sifted.strays == [0, 1, 2]
  expect "{suggest_kept_count(sifted)}"
    == "2 groups: eigenvalue 3 is 18.0 times eigenvalue 2 (counts over 10 weren't considered)"
  expect cluster_kept(sifted, 2).groups == [range(3, 82), range(83, 142)]
}

test "a much-repeated remote row doesn't hide the strays" {
  copies = each(100, 1000)
  sifted = set_aside_strays(rings_after_three_strays(List.filled(copies, (-999.0, -999.0))))
  expect sifted.strays == [0, 1, 2] and sifted.bar == 1_709_612_687
  expect suggest_kept_count(sifted).count == 3
  expect spectral.cluster_and_place(sifted, 3).groups.map(group => group.size) == [80, 63, copies]
}

test "an item with weak links is a stray, and so is one with none" {
  sifted = set_aside_strays(two_clumps(bridge(30, 30)))
  expect sifted.bar == 160 and sifted.strays == [5, 11]
}

test "losing one item can make a stray of another" {
  weight: u32 = each(199, 200)
  sifted = set_aside_strays(Network.new(8, clump(0, 5, 100) + [link(0, 6, weight), link(6, 7, 50)]))
  expect sifted.bar == 200
  expect sifted.strays == if weight == 199 { range(6, 7) } else { range(7, 7) }
}

test "a small clump is set aside if only a faint link holds it" {
  clumps = clump(0, 5, 1000) + clump(6, 8, 2000)
  network = Network.new(9, clumps + [link(5, 6, 9)])
  expect set_aside_strays(network).bar == 2000 and set_aside_strays(network).strays == [6, 7, 8]
  expect set_aside_strays(network, least_size: 3).strays == []
  expect set_aside_strays(Network.new(9, clumps + [link(5, 6, 10)])).strays == []

  again = each(link(5, 6, 5), link(6, 5, 5))
  expect set_aside_strays(Network.new(9, clumps + [link(5, 6, 5), again])).strays == []
}

test "a whole group is set aside if it's small beside the rest" {
  network = Network.new(40, clump(0, 29, 100) + clump(30, 39, 100) + [link(29, 30, 1)])
  expect suggest_count(network).count == 2
  expect cluster(network, 2).groups == [range(0, 29), range(30, 39)]

  sifted = set_aside_strays(network)
  expect sifted.bar == 1160 and sifted.strays == range(30, 39)
  expect suggest_kept_count(sifted).count == 1

  placed = spectral.cluster_and_place(sifted, 1)
  expect placed.groups == [range(0, 30)] and placed.labels[31..].all(label => label is none)
}

test "an item whose only link is to its copy doesn't count in the median strength" {
  values = [0, 1, 3, 10, 10, 11, 11, 12, 12, 13, 13]
  network = link_by_distance(values, (a, b) => {
    if a == b or max(a, b) < 10 { F64((a - b).abs()) } else { F64.infinity() }
  }, neighbors: 1)

  sifted = set_aside_strays(network, least_size: 2)
  expect sifted.bar == 147_151_777 and sifted.strays == [2]
}

fn twenty_numbers_then_copies(copies: Size) -> Network {
  link_numbers(List.filled_by(20, i => F64(i)) + List.filled(copies, 1000.0))
}

test "copies each count toward the least size, and add up their strengths" {
  expect set_aside_strays(twenty_numbers_then_copies(4)).strays == [20, 21, 22, 23]

  network = twenty_numbers_then_copies(5)
  sifted = set_aside_strays(network)
  expect sifted.strays == [] and network.volumes()[24] < sifted.bar
  expect cluster_kept(sifted, 21).groups == range(0, 19).map(i => range(i, i)) + [range(20, 24)]
}

test "with no links the bar is 0, and only a least size of 1 keeps anything" {
  network = Network.new(each(0, 3), [])
  expect set_aside_strays(network).bar == 0
  expect set_aside_strays(network).strays.size == network.item_count
  expect set_aside_strays(network, 100, least_size: 1).strays == []
}

expect set_aside_strays(ring(6), least_size: each(7, Int.max_value())).strays == range(0, 5)

test "a setting that's out of range is refused" {
  expect set_aside_strays(ring(6), 101) fails :percentage(101)
  expect set_aside_strays(ring(6), -1, each(0, 5)) fails :percentage(-1)
  expect set_aside_strays(ring(6), least_size: 0) fails :least_size(0)
  expect "{spectral.BadStraySetting.percentage(101)}"
    == "the percentage is 101, but has to be from 0 to 100"
  expect "{spectral.BadStraySetting.least_size(0)}"
    == "the least size is 0, but has to be 1 or more"
}

type Percentage = Int where 0 <= it <= 100

test "no set of items passes unless they're all kept" (
  size: FewItems,
  links: [RawLink],
  percentage: Percentage,
  least_size: FewItems,
) {
  network = small_network(size, links)
  items = range(0, size - 1)
  rules = PlainRules(network.links, items, percentage, least_size)
  sifted = set_aside_strays(network, percentage, least_size)
  kept = items.filter(item => not sifted.strays.has(item))
  expect sifted.bar == rules.bar and kept.all(item => rules.passes(item, kept))
  for bits in 0..1 << size {
    some_items = items.filter(item => ((bits >> item) & 1) == 1)
    if some_items.any(item => sifted.strays.has(item)) {
      expect some_items.any(item => not rules.passes(item, some_items))
    }
  }
}

test "the strays are those of a plain model" (layout: Layout, size: LargerCount, seed: Int) {
  set_time_limit(120s)
  var rng = random.new(seed)
  linked = link_points(noisy_points(size, edit rng), neighbors: 1 + rng.below(10))
  for network in [layout.network(size, edit rng), linked] {
    (percentage, least_size) = (rng.below(101), 1 + rng.below(1 + rng.below(size)))
    rules = PlainRules(network.links, network.duplicates().labels, percentage, least_size)
    sifted = set_aside_strays(network, percentage, least_size)
    expect sifted.bar == rules.bar and sifted.strays == rules.strays()
  }
}

test "later copies count in neither median" (size: LargerCount, percentage: Percentage, seed: Int) {
  set_time_limit(120s)
  var rng = random.new(seed)
  places = noisy_points(size, edit rng)
  points = places + List.filled(rng.below(100), places[0])
  network = link_points(points, neighbors: 1 + rng.below(10))
  is_first = List.filled_by(points.size, item => not points[..item].has(points[item]))
  firsts =
    Network.new(points.size, network.links.filter(each => is_first[each.a] and is_first[each.b]))
  expect set_aside_strays(network, percentage).bar == set_aside_strays(firsts, percentage).bar

  // With no bar and a least size of 2, an item with no copies is a stray if all its links are
  // faint.
  (with_copies, without) = (set_aside_strays(network, 0, 2), set_aside_strays(firsts, 0, 2))
  for item, point in points {
    if points.count(other => other == point) > 1 { continue }
    expect with_copies.strays.has(item) == without.strays.has(item)
  }
}

// Setting strays aside, as a program that imports the package sees it.
import math { tau }
import random
import spectral { Link, Network, set_aside_strays }
import ../src/plain_strays { PlainRules }
import ../src/samples { LargerCount, Layout, RawLink, SmallCount, chain, ring, small_network }

// A link between each pair of the items from `first` to `last`.
fn clump(first: Int, last: Int, weight: u32) -> List<Link> {
  var links = List<Link>()
  for b in first..=last {
    for a in first..b { links.push(Link { a, b, weight }) }
  }

  links
}

fn link(a: Int, b: Int, weight: u32) -> Link { Link { a, b, weight } }

fn range(first: Size, last: Size) -> List<Size> { List.filled_by(last + 1 - first, i => first + i) }

fn circle(radius: F64, size: Size) -> List<(F64, F64)> {
  List.filled_by(size, i => {
    angle = tau * F64(i) / F64(size)
    (radius * angle.cos(), radius * angle.sin())
  })
}

fn link_points(points: [(F64, F64)], neighbors: spectral.NeighborCount = 10) -> Network {
  spectral.link_by_distance(points, (a, b) => (a.0 - b.0).hypot(a.1 - b.1), neighbors)
}

fn rings_after_three_strays() -> Network {
  link_points([(50.0, 0.0), (50.0, 0.1), (50.1, 0.0)][..] + circle(1.0, 80) + circle(2.0, 60))
}

test "a few remote points are strays, though they lie together" {
  network = rings_after_three_strays()
  expect spectral.cluster(network, 2).groups.map(group => group.size) == [3, 140]
  expect set_aside_strays(network).strays == [0, 1, 2]
}

// Item 5 joins two clumps, and item 11 has no links.
fn bridged_clumps(more: [Link]) -> Network {
  Network.new(12, clump(0, 4, 100) + clump(6, 10, 100) + [link(4, 5, 30), link(5, 6, 30)] + more)
}

test "an item with weak links is a stray, and so is one with none" {
  sifted = set_aside_strays(bridged_clumps([]))
  expect sifted.bar == 160 and sifted.strays == [5, 11]
}

test "losing one item can make a stray of another" {
  weight: u32 = each(199, 200)
  sifted = set_aside_strays(Network.new(8, clump(0, 5, 100) + [link(0, 6, weight), link(6, 7, 50)]))
  expect sifted.bar == 200
  expect sifted.strays == if weight == 199 { range(6, 7) } else { range(7, 7) }
}

test "a small clump is set aside if only a faint link holds it" {
  clumps = clump(0, 5, 1000) + clump(6, 8, 2000)
  network = Network.new(9, clumps + [link(5, 6, 9)])
  expect set_aside_strays(network).bar == 2000 and set_aside_strays(network).strays == [6, 7, 8]
  expect set_aside_strays(network, least_size: 3).strays == []
  expect set_aside_strays(Network.new(9, clumps + [link(5, 6, 10)])).strays == []

  again = each(link(5, 6, 5), link(6, 5, 5))
  expect set_aside_strays(Network.new(9, clumps + [link(5, 6, 5), again])).strays == []
}

fn twenty_numbers_then_copies(copies: Size) -> Network {
  numbers = List.filled_by(20, i => F64(i)) + List.filled(copies, 1000.0)
  spectral.link_by_distance(numbers, (a, b) => (a - b).abs())
}

test "copies each count toward the least size, and add up their strengths" {
  expect set_aside_strays(twenty_numbers_then_copies(4)).strays == [20, 21, 22, 23]

  network = twenty_numbers_then_copies(5)
  sifted = set_aside_strays(network)
  expect sifted.strays == [] and network.volumes()[24] < sifted.bar
}

test "with no links the bar is 0, and only a least size of 1 keeps anything" {
  network = Network.new(each(0, 3), [])
  expect set_aside_strays(network).bar == 0
  expect set_aside_strays(network).strays.size == network.item_count
  expect set_aside_strays(network, 100, least_size: 1).strays == []
}

expect set_aside_strays(ring(6), least_size: each(7, Int.max_value())).strays == range(0, 5)

test "a setting that's out of range is refused" {
  expect set_aside_strays(ring(6), 101) fails :percentage(101)
  expect set_aside_strays(ring(6), -1, each(0, 5)) fails :percentage(-1)
  expect set_aside_strays(ring(6), least_size: 0) fails :least_size(0)
  expect "{spectral.BadStraySetting.percentage(101)}"
    == "the percentage is 101, but has to be from 0 to 100"
  expect "{spectral.BadStraySetting.least_size(0)}"
    == "the least size is 0, but has to be 1 or more"
}

type FewItems = Int where 1 <= it <= 8
type Percentage = Int where 0 <= it <= 100

test "no set of items passes unless they're all kept" (
  size: FewItems,
  links: [RawLink],
  percentage: Percentage,
  least_size: FewItems,
) {
  network = small_network(size, links)
  items = range(0, size - 1)
  rules = PlainRules(network.links, items, percentage, least_size)
  sifted = set_aside_strays(network, percentage, least_size)
  kept = items.filter(item => not sifted.strays.has(item))
  expect sifted.bar == rules.bar and kept.all(item => rules.passes(item, kept))
  for bits in 0..1 << size {
    some_items = items.filter(item => ((bits >> item) & 1) == 1)
    if some_items.any(item => sifted.strays.has(item)) {
      expect some_items.any(item => not rules.passes(item, some_items))
    }
  }
}

// Clumps of points, with scatter around them and some copies.
fn noisy_points(size: LargerCount, edit rng: random.Rng) -> List<(F64, F64)> {
  places = List.filled_by(size, i => {
    spread = if rng.below(5) == 0 { 40.0 } else { 1.0 }
    (30.0 * F64(i % 4) + spread * rng.normal(), spread * rng.normal())
  })

  var points = places + List.filled_by(rng.below(size), _ => places[rng.below(1 + rng.below(size))])
  rng.shuffle(edit points)
  points
}

test "the strays are those of a plain model" (layout: Layout, size: LargerCount, seed: Int) {
  set_time_limit(120s)
  var rng = random.new(seed)
  linked = link_points(noisy_points(size, edit rng), neighbors: 1 + rng.below(10))
  for network in [layout.network(size, edit rng), linked] {
    (percentage, least_size) = (rng.below(101), 1 + rng.below(1 + rng.below(size)))
    rules = PlainRules(network.links, network.duplicates().labels, percentage, least_size)
    sifted = set_aside_strays(network, percentage, least_size)
    expect sifted.bar == rules.bar and sifted.strays == rules.strays()
  }
}

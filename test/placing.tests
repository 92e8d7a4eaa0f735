// Which group each stray joins, when strays are placed.
import random
import spectral {
  Accuracy, Cut, Link, Network, Sifted, cluster_and_place, cluster_kept, set_aside_strays,
}
import ./support/checks { refusal }
import ./support/links { clump, link, link_numbers, link_points }
import ./support/plain_strays { PlainRules }
import ./support/samples {
  LargerCount, Layout, SmallCount, bridge, noisy_points, range, ring, rings_after_three_strays,
  two_clumps,
}

fn sifted_clumps(more: [Link]) -> Sifted {
  sifted = set_aside_strays(two_clumps(more))
  expect sifted.strays == [5, 11]
  sifted
}

test "a stray joins the group that it's most strongly linked to" {
  sifted = sifted_clumps(bridge(30, 40))
  found = cluster_and_place(sifted, 2)
  expect found.groups == [range(0, 4), range(5, 10)]
  expect found.splits == [] and found.boundaries == []
  expect found.labels == [0, 0, 0, 0, 0, 1, 1, 1, 1, 1, 1, none]
  expect cluster_and_place(sifted, 1).groups == [range(0, 10)]
  expect cluster_kept(sifted, 2).labels[5] is none
}

test "of groups that tie, a stray joins the lowest" {
  links = [link(5, 6, 30), link(4, 5, 30)]
  expect cluster_and_place(sifted_clumps(links), 2).labels[5] == 0
  expect cluster_and_place(sifted_clumps(links.reversed()), 2).labels[5] == 0
}

test "a stray's links to a group add up, even repeated ones" {
  sifted = sifted_clumps([link(5, each(3, 4), 25), link(5, 4, 25), link(5, 6, 40)])
  expect cluster_and_place(sifted, 2).labels[5] == 0
}

test "placing one stray doesn't help to place another, but a faint link does" {
  links = bridge(30, 40) + [link(5, 11, 50)]
  labels = cluster_and_place(sifted_clumps(links), 2).labels
  expect labels[5] == 1 and labels[11] is none
  expect cluster_and_place(sifted_clumps(links + [link(0, 11, 1)]), 2).groups
    == [range(0, 4) + [11], range(5, 10)]
}

test "groups keep their numbers, and the costs are still the kept items'" {
  links = clump(1, 5, 100) + clump(6, 10, 100) + [link(3, 7, 7), link(0, 1, 20), link(0, 6, 30)]
  sifted = set_aside_strays(Network.new(11, links))
  found = cluster_and_place(sifted, 2)
  expect sifted.strays == [0] and found.groups == [range(1, 5), range(0, 0) + range(6, 10)]

  cut = Cut { weight: 7, volumes: (2007, 2007) }
  expect found.splits.map(made => made.members) == [range(1, 10)]
  expect found.splits.map(made => made.cut) == [cut]
  expect found.boundaries.map(border => border.cut) == [cut]
}

test "remote strays are placed too" {
  sifted = set_aside_strays(rings_after_three_strays())
  expect sifted.strays == [0, 1, 2]
  expect cluster_and_place(sifted, 2).groups == [range(3, 82), range(0, 2) + range(83, 142)]
}

test "grouping fails as it does without placing" {
  sifted = sifted_clumps(bridge(30, 40))
  expect refusal(() => cluster_and_place(sifted, 11)) == "can't divide 10 items into 11 groups"
  expect cluster_and_place(set_aside_strays(ring(200), 0, 1), 2, Accuracy {
    max_rounds: 2,
  }) fails spectral.NotConverged { item_count: 200, rounds: 2, .. }
}

test "if nothing is kept, no item has a group" {
  found = cluster_and_place(set_aside_strays(two_clumps(bridge(30, 40)), least_size: 6), 0)
  expect found.groups == [] and found.labels == List<Size?>.filled(12, none)
}

test "with no strays, placing changes nothing" {
  sifted = set_aside_strays(two_clumps(bridge(30, 40)), 0, 1)
  found = cluster_and_place(sifted, 3)
  expect sifted.strays == [] and found.groups == [range(0, 4), range(5, 10), range(11, 11)]
  expect found.splits.size == 1 and found.boundaries.size == 1
  expect found == cluster_kept(sifted, 3)
}

fn sifted_numbers(numbers: [Int]) -> Sifted {
  set_aside_strays(link_numbers(numbers.map(number => F64(number)), neighbors: 2), least_size: 4)
}

test "a stray's copy joins its group, even with no link of its own to a kept item" {
  // 24 has the first 15 as a neighbor. The second is only linked to strays.
  sifted = sifted_numbers([8, 14, 15, 24, 28, 33, 38, 15])
  expect sifted.strays == [0, 1, 2, 7]
  expect cluster_and_place(sifted, 2).groups == [[2, 3, 4, 7], [5, 6]]
}

test "a stray's copy joins its group, even if its own links lead to another" {
  // Both 38s are linked faintly to 30, and only the first is linked to 49.
  sifted = sifted_numbers([8, 18, 28, 30, 37, 38, 49, 66, 82, 99, 38])
  expect sifted.strays == [4, 5, 10]
  expect cluster_and_place(sifted, 2).groups == [range(0, 3), range(4, 10)]
}

test "no stray is placed once copies are divided, since no group may hold two different items" {
  sifted = sifted_numbers([1, 1, 1, 2, 3, 4, 50, 90])
  expect sifted.strays == [6, 7]
  expect cluster_and_place(sifted, 4).groups == [[0, 1, 2], [3], [4], [5, 6, 7]]

  count = each(5, 6)
  expect cluster_and_place(sifted, count) == cluster_kept(sifted, count)
}

test "strays are placed as by a plain model, and nothing else changes" (
  layout: Layout,
  size: LargerCount,
  seed: Int,
) {
  set_time_limit(120s)
  var rng = random.new(seed)
  linked = link_points(noisy_points(size, edit rng), neighbors: 1 + rng.below(10))
  for network in [layout.network(size, edit rng), linked] {
    (percentage, least_size) = (rng.below(90), 1 + rng.below(8))
    rules = PlainRules(network.links, network.duplicates().labels, percentage, least_size)
    sifted = set_aside_strays(network, percentage, least_size)
    count = min(1 + rng.below(6), network.item_count - sifted.strays.size)
    (found, kept) = (cluster_and_place(sifted, count), cluster_kept(sifted, count))

    items = range(0, network.item_count - 1)
    labels = items.map(item => kept.labels[item] else rules.group_for(item, kept.groups))
    groups = List.filled_by(count, group => items.filter(item => labels[item] == group))
    expect found == spectral.KeptClustering { ..kept, labels, groups }
  }
}

test "placing never parts duplicates, or mixes items once they're parted" (
  size: SmallCount,
  seed: Int,
) {
  set_time_limit(120s)
  var rng = random.new(seed)
  values = List.filled_by(6 + size, _ => rng.below(100))
  numbers = values + List.filled_by(size, _ => values[rng.below(values.size)])
  sifted = sifted_numbers(numbers)
  kept = range(0, numbers.size - 1).filter(item => not sifted.strays.has(item))
  distinct = Set.of(kept.map(item => numbers[item])).size
  for count in 1..=kept.size {
    labels = cluster_and_place(sifted, count).labels
    for a, number in numbers {
      for b in 0..a {
        if count <= distinct {
          expect number != numbers[b] or labels[a] == labels[b]
        } else {
          expect number == numbers[b] or labels[a] != labels[b] or labels[a] is none
        }
      }
    }
  }
}

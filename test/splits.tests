// Which split is made next, also when a cut has left a group in pieces.
import random
import spectral { Link, Network, Split, cluster, suggest_count }
import ./support/links { clumps_of, link }
import ./support/plain_groups { network_among, pieces_among, plain_pieces, share_lost }
import ./support/samples { LargerCount, Layout, chain, ring, runs }

test "the weakest links are cut first" {
  network = chain([90, 90, 3, 90, 90, 1, 90, 90])
  expect cluster(network, 2).groups == [[0, 1, 2, 3, 4, 5], [6, 7, 8]]
  found = cluster(network, 3)
  expect found.labels == [0, 0, 0, 1, 1, 1, 2, 2, 2]
  expect found.splits.map(made => made.cut.weight) == [1, 3]
}

test "each split is the weakest that any group offers" (
  layout: Layout,
  size: LargerCount,
  seed: Int,
) {
  set_time_limit(120s)
  var rng = random.new(seed)
  network = layout.network(size, edit rng)

  // With a group for each item, every split that's ever offered is made in the end.
  splits = cluster(network, size).splits
  weaknesses = splits.map(made => weakness_of(made, network))
  var groups = plain_pieces(network)
  for at, made in splits {
    for later in at..splits.size {
      if groups.has(splits[later].members) { expect weaknesses[at] <= weaknesses[later] }
    }

    groups += [made.low_side(), made.high_side()]
  }

  fewer = rng.below(splits.size + 1)
  expect cluster(network, size - fewer).splits == splits[..splits.size - fewer]
}

// What README.md says that a split is judged by. It also expects that a group that's in pieces had
// nothing weaker to offer.
fn weakness_of(made: Split, network: Network) -> F64 {
  pieces = pieces_among(network, made.members)
  if pieces.size == 1 { return made.cut.conductance() }

  within = pieces
      .filter(piece => piece.size > 1)
      .map(piece => cluster(network_among(network, piece), 2).splits[0].cut.conductance())
      .min()
    else F64.infinity()
  between = pieces.map(piece => share_lost(piece, network)).sorted_by(share => share)[1]
  expect (made.cut.weight == 0) == (between <= within)
  if made.cut.weight == 0 {
    for side in [made.low_side(), made.high_side()] {
      expect pieces.any(piece => side.has(piece[0]) and share_lost(piece, network) <= between)
    }
  }

  min(between, within)
}

test "a long ring is halved ahead of a boundary in another piece" {
  (size, sizes) = each((100, [5, 5, 100]), (1000, [10, 500, 500]))
  around = ring(size).links.map(each => link(10 + each.a, 10 + each.b, 1))
  network = Network.new(10 + size, clumps_of(5, 10, 100) + [link(4, 5, 10)] + around)
  expect cluster(network, 3).groups.map(group => Int(group.size)) == sizes
}

test "while clumps are still merged, no group is only light leaves" (seed: Int) {
  set_time_limit(120s)
  var rng = random.new(seed)
  clump_count = 3 + rng.below(3)
  (clumped, bridges) = (5 * clump_count, 2 * clump_count)
  var links = clumps_of(5, clumped, 100)

  // Each bridge joins two clumps, so cuts pass close by it, and by the leaf that hangs from it.
  for i in 0..bridges {
    for clump in [i % clump_count, (i + 1 + rng.below(2)) % clump_count] {
      links.push(Link {
        a: 5 * clump + rng.below(5),
        b: clumped + i,
        weight: u32(30 + rng.below(40)),
      })
    }

    links.push(Link { a: clumped + i, b: clumped + bridges + i, weight: 1 })
  }

  for group in cluster(Network.new(clumped + 2 * bridges, links), clump_count).groups {
    expect group[0] < clumped + bridges
  }
}

test "an item that a cut leaves with no link doesn't take a group ahead of a weak boundary" {
  joins = [link(4, 7, 100), link(7, 14, 30)]
  bridges = [link(4, 15, 40), link(12, 15, 70), link(5, 16, 60), link(12, 16, 50)]
  leaves = [link(15, 17, 1), link(16, 18, 1)]
  network = Network.new(19, joins[..] + bridges + leaves + clumps_of(5, 15, 100))
  expect suggest_count(network).count == 3
  expect cluster(network, 3).labels[..15] == runs<Size>([5, 5, 5], [0, 1, 2])
  expect cluster(network, 19).labels == List<Size>.filled_by(19, item => item)
}

test "three groups are found, though a cut parts one of their leaves from its only neighbor" {
  var rng = random.new(8), links = List<Link>()
  for a in 0..300 {
    for _ in 0..4 {
      links.push(Link { a, b: a / 100 * 100 + rng.below(100), weight: 1000 })
    }
  }

  for _ in 0..150 {
    links.push(Link { a: rng.below(300), b: rng.below(300), weight: 1000 })
  }

  for a in 300..600 { links.push(Link { a, b: rng.below(300), weight: 1 }) }
  labels = cluster(Network.new(600, links), 3).labels
  for group in 0..3 {
    expect labels[100 * group..][..100].count(label => label == group) >= 95
  }
}

import ./src/samples { RawLink, SmallCount, chain, ring, small_network }

test "the weakest links are cut first" {
  network = chain([90, 90, 3, 90, 90, 1, 90, 90])
  expect cluster(network, 2).groups == [[0, 1, 2, 3, 4, 5], [6, 7, 8]]
  found = cluster(network, 3)
  expect found.labels == [0, 0, 0, 1, 1, 1, 2, 2, 2]
  expect found.splits.map(made => made.cut.weight) == [1, 3]
}

test "with too few groups, the smallest pieces share one" {
  expect cluster(chain([0, 1, 1, 0, 1]), 2).groups == [[0, 4, 5], [1, 2, 3]]
}

test "a count that can't be met is refused" {
  expect cluster(ring(3), each(-1, 0, 4)) fails BadGroupCount { item_count: 3, .. }
}

test "no items make no groups" {
  expect cluster(Network.new(0, []), 0).groups == []
  expect cluster(Network.new(0, []), 1) fails BadGroupCount { .. }
}

expect cluster(ring(200), 2, Accuracy { max_rounds: 1 }) fails NotConverged { rounds: 1, .. }
expect suggest_count(ring(200), accuracy: Accuracy { max_rounds: 1 }) fails NotConverged { .. }

test "any clustering keeps the rules" (size: SmallCount, links: [RawLink], wanted: u8) {
  network = small_network(size, links)
  count = 1 + Int(wanted) % size
  found = cluster(network, count)
  expect found == cluster(network, count)
  expect found.groups.size == count and found.groups.sum(group => group.size) == size
  for label, group in found.groups {
    expect group.size > 0 and group.all(item => found.labels[item] == label)
  }

  var groups = plain_pieces(network)
  if count < groups.size {
    expect network.links.all(link => found.labels[link.a] == found.labels[link.b])
    return
  }

  // The groups are what the reported splits make of the pieces.
  for made in found.splits {
    expect_best_threshold(network, made)
    expect groups.has(made.members)
    groups.retain(group => group != made.members)
    groups += [made.low_side(), made.high_side()]
  }

  expect groups.sorted() == found.groups
  expect_true_boundaries(network, found)
}

fn expect_true_boundaries(network: Network, found: Clustering) {
  everything = found.groups.flat_map(group => group)
  for border in found.boundaries {
    (a, b) = (found.groups[border.groups.0], found.groups[border.groups.1])
    expect border.cut.weight == flow(network, a, b)
    expect border.cut.volumes == (flow(network, a, everything), flow(network, b, everything))
  }

  expect found.boundaries.sum(border => border.cut.weight)
    == found.splits.sum(made => made.cut.weight)
}

fn expect_best_threshold(network: Network, made: Split) {
  expect made.cut == plain_cut(network, made.low_side(), made.high_side())
  for threshold in made.mode.pattern {
    other = Split { ..made, threshold }
    if other.high_side().is_empty() { continue }
    expect made.cut.conductance()
      <= plain_cut(network, other.low_side(), other.high_side()).conductance()
  }
}

fn plain_cut(network: Network, low: [Size], high: [Size]) -> Cut {
  both = low + high
  Cut {
    weight: flow(network, low, high),
    volumes: (flow(network, low, both), flow(network, high, both)),
  }
}

// The weight of the links from some items to others, taking each link in both directions.
fn flow(network: Network, from: [Size], to: [Size]) -> Int {
  var total = 0
  for link in network.links {
    if from.has(link.a) and to.has(link.b) { total += link.weight }
    if from.has(link.b) and to.has(link.a) { total += link.weight }
  }

  total
}

fn plain_pieces(network: Network) -> List<List<Size>> {
  var pieces = List<List<Size>>()
  for item in 0..network.item_count {
    var joined: List<Size> = [item]
    for piece in pieces.filter(piece => flow(network, piece, [item]) > 0) { joined += piece }
    pieces.retain(piece => not joined.has(piece[0]))
    pieces.push(joined.sorted())
  }

  pieces
}

// Slow and obvious ways to measure groups of items, for tests to compare with.
import spectral { Cut, Link, Network }
import ./samples { network_of }

// The links among the members, which it numbers from 0.
pub fn network_among(network: Network, members: [Size]) -> Network {
  network_of(members.size, network.links.filter_map(link => {
    Link { ..link, a: try members.find(link.a), b: try members.find(link.b) }
  }))
}

pub fn pieces_among(network: Network, members: [Size]) -> List<List<Size>> {
  network_among(network, members).pieces().sets().map(piece => piece.map(at => members[at]))
}

pub fn plain_pieces(network: Network) -> List<List<Size>> {
  var pieces = List<List<Size>>()
  for item in 0..network.item_count {
    var joined: List<Size> = [item]
    for piece in pieces.filter(piece => flow(network, piece, [item]) > 0) { joined += piece }
    pieces.retain(piece => not joined.has(piece[0]))
    pieces.push(joined.sorted())
  }

  pieces
}

pub fn plain_cut(network: Network, low: [Size], high: [Size]) -> Cut {
  both = low + high
  Cut {
    weight: flow(network, low, high),
    volumes: (flow(network, low, both), flow(network, high, both)),
  }
}

// How much of the items' volume is in links to other items.
pub fn share_lost(items: [Size], network: Network) -> F64 {
  volumes = network.volumes()
  volume = items.sum(item => volumes[item])
  F64(volume - flow(network, items, items)) / F64(volume)
}

// The weight of the links from some items to others, taking each link in both directions.
pub fn flow(network: Network, from: [Size], to: [Size]) -> Int {
  var total = 0
  for link in network.links {
    if from.has(link.a) and to.has(link.b) { total += link.weight }
    if from.has(link.b) and to.has(link.a) { total += link.weight }
  }

  total
}

// The groups, when there are enough for the whole network's pieces but not for the kept items'.
pub fn plain_pools(
  kept_pieces: [List<Size>],
  whole_pieces: [Size],
  count: Size,
) -> List<List<Size>> {
  var groups = kept_pieces
    .group_by(piece => whole_pieces[piece[0]])
    .map((_, own) => own.flat_map(piece => piece))
  for piece in kept_pieces.sorted_by(each => (-each.size, each[0])) {
    if groups.size == count or groups.has(piece) { continue }
    for edit group in groups { group.retain(item => not piece.has(item)) }
    groups.push(piece)
  }

  groups.map(group => group.sorted()).sorted()
}

// What any clustering and any spectrum have to be like, as judged by the plain models.
import spectral { Accuracy, Clustering, Network, Split, cluster, suggest_count }
import ./plain_groups { flow, network_among, pieces_among, plain_cut, plain_pieces }
import ./plain_spectrum { Matrix, is_accurate }

pub fn expect_rules_kept(network: Network, count: Int, found: Clustering) {
  expect found == cluster(network, count)
  expect found.groups.size == count and found.groups.sum(group => group.size) == network.item_count
  for label, group in found.groups {
    expect group.size > 0 and group.all(item => found.labels[item] == label)
  }

  var groups = plain_pieces(network)
  if count < groups.size {
    expect network.links.all(link => found.labels[link.a] == found.labels[link.b])
    expect found.splits == [] and found.boundaries == []

    // The largest pieces get a group each, and of two that tie, the earlier does.
    groups.sort_by(piece => (-piece.size, piece[0]))
    expect groups[..count - 1].all(piece => found.groups.has(piece))
    return
  }

  // The groups are what the reported splits make of the pieces.
  for made in found.splits {
    expect_best_threshold(network, made)
    expect groups.has(made.members)
    groups.retain(group => group != made.members)
    groups += [made.low_side(), made.high_side()]
  }

  expect groups.sorted() == found.groups
  expect_true_boundaries(network, found)
}

fn expect_best_threshold(network: Network, made: Split) {
  expect made.cut == plain_cut(network, made.low_side(), made.high_side())
  for threshold in made.mode.pattern {
    other = Split { ..made, threshold }
    if other.high_side().is_empty() { continue }
    expect made.cut.conductance()
      <= plain_cut(network, other.low_side(), other.high_side()).conductance()
  }
}

fn expect_true_boundaries(network: Network, found: Clustering) {
  everything = found.groups.flat_map(group => group)
  for border in found.boundaries {
    (a, b) = (found.groups[border.groups.0], found.groups[border.groups.1])
    expect border.cut.weight == flow(network, a, b)
    expect border.cut.volumes == (flow(network, a, everything), flow(network, b, everything))
  }

  expect found.boundaries.sum(border => border.cut.weight)
    == found.splits.sum(made => made.cut.weight)
}

// Compares the suggestion's eigenvalues, and each split's mode, with the whole matrix's. Items that
// are equal are copies.
pub fn expect_true_spectra<T: Key + Copy + Owned>(network: Network, items: [T], found: Clustering) {
  exact = Matrix(network.links, items).eigenvalues()
  suggested = suggest_count(network)
  expect suggested == suggest_count(network)
  expect suggested.eigenvalues.size == min(max(suggested.piece_count, 10) + 1, exact.size)
  for i, value in suggested.eigenvalues { expect is_accurate(value, exact[i]) }

  for made in found.splits {
    matrix = matrix_among(network, items, made.members)
    matrix.expect_converged(made.mode, Accuracy {})

    // A pattern is among the slowest of the piece that it cuts, or of the group if it cuts none.
    high = made.high_side()
    cut_piece = pieces_among(network, made.members)
        .first_where(piece => { piece.any(item => high.has(item) != high.has(piece[0])) })
      else made.members
    slowest_five = matrix_among(network, items, cut_piece).eigenvalues()[1..].first_items(5)
    expect slowest_five.any(value => is_accurate(made.mode.eigenvalue, value))
  }
}

// Copies are merged, unless the members are all copies of one item.
pub fn matrix_among<T: Key + Copy + Owned>(
  network: Network,
  items: [T],
  members: [Size],
) -> Matrix {
  links = network_among(network, members).links
  own_items = members.map(item => items[item])
  if Set.of(own_items).size == 1 { Matrix(links, members) } else { Matrix(links, own_items) }
}

// Whether items that are equal in the first list are always equal in the second.
pub fn decides<A: Equal, B: Equal>(first: [A], second: [B]) -> Bool {
  every b in 0..first.size {
    every a in 0..b { first[a] != first[b] or second[a] == second[b] }
  }
}

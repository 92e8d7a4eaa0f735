// Chooses the split that a group offers, whether it's connected or an earlier cut left it in
// pieces.
import ./diffusion { Accuracy, Mode, NotConverged }
import ./network { Network }
import ./partition { Partition }
import ./region { Region, inner_links_are_kept }
import ./share { Share }
import ./split { Split, best_split, split_along }

// The split that a group would get. The lower its `conductance`, the sooner it's made. That's
// its cut's, unless the group is in pieces.
pub data Offer { region: Region, split: Split, conductance: Share }

// `volumes` has each item's volume in the whole network.
pub fn best_offer(take region: Region, volumes: [Int], accuracy: Accuracy) -> Offer
    fails NotConverged {
  require region.network.distinct_count() >= 2

  claim if succeeds {
    identical(result.region, old region) and result.is_best(accuracy)
  }

  pieces = region.network.pieces()
  if pieces.count > 1 { return offer_from_pieces(region, pieces, volumes, accuracy) }

  split = best_split(region, accuracy)
  Offer { conductance: split.cut.share(), split, region }
}

// A pattern that a group in pieces could be split along, and what that split would be judged by.
data Choice { mode: Mode, conductance: Share }

// Parting a group's pieces cuts no more links, but a piece that has lost most of its links is no
// group. So that split is judged by the boundaries that the pieces already have, and one within a
// piece goes first if it's weaker.
fn offer_from_pieces(
  take region: Region,
  pieces: Partition,
  volumes: [Int],
  accuracy: Accuracy,
) -> Offer fails NotConverged {
  proved require region.network.is_uncut_by(pieces.labels)

  claim if succeeds {
    identical(result.region, old region) and result.is_best(accuracy)
  }

  between = choice_between(pieces, shares_lost(pieces, region, volumes), region.network)
  chosen = choice_within(pieces, between.conductance, region.network, accuracy) else between
  Offer { split: split_along(region, chosen.mode), conductance: chosen.conductance, region }
}

// The share of each piece's volume that earlier cuts took.
fn shares_lost(pieces: Partition, region: Region, volumes: [Int]) -> List<Share> {
  var before = List.filled(pieces.count, 0), left = List.filled(pieces.count, 0)
  for at, volume in region.network.volumes() {
    before[pieces.labels[at]] += volumes[region.members[at]]
    left[pieces.labels[at]] += volume
  }

  List.filled_by(pieces.count, piece => Share(before[piece] - left[piece], before[piece]))
}

// Parts the two pieces that have lost the least, so the second of those is the one to judge by.
fn choice_between(pieces: Partition, lost: [Share], network: Network) -> Choice {
  proved require network.is_uncut_by(pieces.labels)

  var order = pieces.largest_first()
  order.sort_with((a, b) => lost[a].is_less_than(lost[b]))
  Choice { mode: mode_between(pieces, order, network), conductance: lost[order[1]] }
}

// The weakest split within any one piece, or none if no such split is weaker than `rival`.
fn choice_within(pieces: Partition, rival: Share, network: Network, accuracy: Accuracy) -> Choice?
    fails NotConverged {
  proved require network.is_uncut_by(pieces.labels)

  claim if succeeds and result is some(choice) {
    choice.mode.has_converged(accuracy) and choice.mode.keeps_duplicates(network)
  }

  prove network.keeps_duplicates(pieces.labels)
  var best: Choice? = none
  for piece in Region.whole(network).divide(pieces) {
    if piece.network.distinct_count() < 2 { continue }
    split = best_split(piece, accuracy)
    conductance = split.cut.share()
    if conductance.is_less_than(best?.conductance else rival) {
      best = Choice { mode: widened(split.mode, piece, network), conductance }
    }
  }

  best
}

// A pattern that's constant on each piece never fades. Dealing the pieces out in order keeps the
// first two apart, and the sides about even.
fn mode_between(pieces: Partition, order: [Size], network: Network) -> Mode {
  proved require network.is_uncut_by(pieces.labels)

  // Nothing flows along any link, so the eigenvalue and the residual are exactly 0.
  claim result.eigenvalue == 0.0 and result.residual == 0.0
  claim result.pattern.size == network.item_count
  claim every link in network.links { identical(result.pattern[link.a], result.pattern[link.b]) }

  var values = List.filled(pieces.count, 0.0)
  for rank, piece in order { values[piece] = F64(rank % 2) }
  Mode { pattern: pieces.labels.map(piece => values[piece]), eigenvalue: 0.0, residual: 0.0 }
}

// A mode of one piece is a mode of the whole network too, with a value of 0 for every other item.
fn widened(mode: Mode, piece: Region, network: Network) -> Mode {
  proved require piece.has_all_copies(network) and mode.keeps_duplicates(piece.network)

  claim identical(result.eigenvalue, mode.eigenvalue) and identical(result.residual, mode.residual)
  claim result.keeps_duplicates(network)

  var pattern = List.filled(network.item_count, 0.0)
  for at, item in piece.members {
    invariant every done, member in piece.members[..at] {
      member < pattern.size and identical(pattern[member], mode.pattern[done])
    }

    invariant every other, value in pattern {
      piece.members[..at].any(member => member == other) or identical(value, 0.0)
    }

    pattern[item] = mode.pattern[at]
  }

  proof inner_links_are_kept(network.duplicate_links, piece.members)
  Mode { ..mode, pattern }
}

pub spec fn Offer.is_best(self, accuracy: Accuracy) -> Bool {
  opaque
  @split.is_of(@region)
    and @split.mode.has_converged(accuracy)
    and @split.mode.keeps_duplicates(@region.network)
}

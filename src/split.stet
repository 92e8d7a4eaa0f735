// Divides one group in two, along one of its slowest patterns.
import ./cut { Cut, Threshold, best_threshold, is_best }
import ./diffusion { Accuracy, Mode, NotConverged, slowest_modes }
import ./network { Link, Network }
import ./partition { Partition, is_rising }
import ./region { Region, are_disjoint, inner_links_are_kept, links_among }
import ./share { Share }

// The weakest boundary needn't lie along the very slowest pattern. In two rings that lie close
// together, the patterns that run around both can be slower than the one that runs between them.
const patterns_tried = 5

// A group's items, in rising order, and how they were divided. `mode.pattern[i]` is the value of
// item `members[i]`. The mode and the cut are those of the links among the members.
pub data Split { members: List<Size>, mode: Mode, threshold: F64, cut: Cut }

// The items on the cut's first side, which are at or below the threshold.
pub fn Split.low_side(self) -> List<Size> {
  claim if is_rising(@members) {
    every item: Size {
      result.has(item) == (@members.has(item) and not @puts_high(item))
    }
  }

  @side(is_high: false)
}

// The items on the cut's second side, which are above the threshold.
pub fn Split.high_side(self) -> List<Size> {
  claim if is_rising(@members) {
    every item: Size { result.has(item) == @puts_high(item) }
  }

  @side(is_high: true)
}

// Whether the item is a member whose value is above the threshold.
pub spec fn Split.puts_high(self, item: Int) -> Bool {
  any i, member in @members {
    member == item and @mode.pattern.get(i) is some(value) and value > @threshold
  }
}

fn Split.side(self, is_high: Bool) -> List<Size> {
  claim every item in result { @members.has(item) }
  claim if is_rising(@members) {
    every i, item in @members {
      result.has(item) == ((@mode.pattern[i] > @threshold) == is_high)
    }
  }

  var items = List<Size>()
  for i, item in @members {
    if (@mode.pattern[i] > @threshold) == is_high { items.push(item) }
  }

  items
}

// The split that a group would get. The lower its `conductance`, the sooner it's made. That's
// its cut's, unless the group is in pieces.
pub data Offer { region: Region, split: Split, conductance: Share }

// `volumes` has each item's volume in the whole network.
pub fn best_offer(take region: Region, volumes: [Int], accuracy: Accuracy) -> Offer
    fails NotConverged {
  require region.network.distinct_count() >= 2

  claim if succeeds {
    identical(result.region, old region) and result.is_best(accuracy)
  }

  pieces = region.network.pieces()
  if pieces.count > 1 { return offer_from_pieces(region, pieces, volumes, accuracy) }

  split = best_split(region, accuracy)
  Offer { conductance: split.cut.share(), split, region }
}

// Finds the best threshold along each of a connected region's slowest patterns, and takes the
// weakest of those.
fn best_split(region: Region, accuracy: Accuracy) -> Split fails NotConverged {
  claim if succeeds { result.is_of(region) and result.mode.has_converged(accuracy) }
  claim if succeeds { result.mode.keeps_duplicates(region.network) }

  count = min(patterns_tried, region.network.distinct_count() - 1)
  modes = slowest_modes(region.network, count, accuracy)
  var best = split_along(region, modes[0])
  for mode in modes[1..] {
    split = split_along(region, mode)
    if split.cut.is_weaker_than(best.cut) { best = split }
  }

  best
}

fn split_along(region: Region, mode: Mode) -> Split {
  claim result.is_of(region) and identical(result.mode, mode)

  best = best_threshold(region.network, mode.pattern) else panic("a mode's pattern is constant")
  Split { members: region.members, mode, threshold: best.value, cut: best.cut }
}

// An earlier cut can leave a group in pieces. Parting them cuts no more links, but a piece that has
// lost most of its links is no group. So that split is judged by the boundaries that the pieces
// already have, and one within a piece goes first if it's weaker.
fn offer_from_pieces(
  take region: Region,
  pieces: Partition,
  volumes: [Int],
  accuracy: Accuracy,
) -> Offer fails NotConverged {
  proved require region.network.is_uncut_by(pieces.labels)

  claim if succeeds {
    identical(result.region, old region) and result.is_best(accuracy)
  }

  parts = Region.whole(region.network).divide(pieces)
  prove region.network.keeps_duplicates(pieces.labels)
  prove every piece in parts { piece.has_all_copies(region.network) }
  losses =
    parts.map(each => share_lost(each.network, each.members.sum(at => volumes[region.members[at]])))
  var order = pieces.largest_first()
  order.sort_with((a, b) => losses[a].is_less_than(losses[b]))

  // Each side gets one of the first two pieces, so the second is the one to judge by.
  var mode = mode_between(pieces, order, region.network), conductance = losses[order[1]]
  for piece in parts {
    invariant mode.has_converged(accuracy) and mode.keeps_duplicates(region.network)

    if piece.network.distinct_count() < 2 { continue }
    within = best_split(piece, accuracy)
    if within.cut.share().is_less_than(conductance) {
      mode = widened(within.mode, piece, region.network)
      conductance = within.cut.share()
    }
  }

  Offer { split: split_along(region, mode), conductance, region }
}

// The share of a piece's volume that earlier cuts took, given the volume that it had before them.
fn share_lost(piece: Network, volume: Int) -> Share {
  Share(volume - 2 * piece.links.sum(link => Int(link.weight)), volume)
}

// A pattern that's constant on each piece never fades. Dealing the pieces out in order keeps the
// first two apart, and the sides about even.
fn mode_between(pieces: Partition, order: [Size], network: Network) -> Mode {
  proved require network.is_uncut_by(pieces.labels)

  // Nothing flows along any link, so the eigenvalue and the residual are exactly 0.
  claim result.eigenvalue == 0.0 and result.residual == 0.0
  claim result.pattern.size == network.item_count
  claim every link in network.links { identical(result.pattern[link.a], result.pattern[link.b]) }

  var values = List.filled(pieces.count, 0.0)
  for rank, piece in order { values[piece] = F64(rank % 2) }
  Mode { pattern: pieces.labels.map(piece => values[piece]), eigenvalue: 0.0, residual: 0.0 }
}

// A mode of one piece is a mode of the whole network too, with a value of 0 for every other item.
fn widened(mode: Mode, piece: Region, network: Network) -> Mode {
  proved require piece.has_all_copies(network) and mode.keeps_duplicates(piece.network)

  claim identical(result.eigenvalue, mode.eigenvalue) and identical(result.residual, mode.residual)
  claim result.keeps_duplicates(network)

  var pattern = List.filled(network.item_count, 0.0)
  for at, item in piece.members {
    invariant every done, member in piece.members[..at] {
      member < pattern.size and identical(pattern[member], mode.pattern[done])
    }

    invariant every other, value in pattern {
      piece.members[..at].any(member => member == other) or identical(value, 0.0)
    }

    pattern[item] = mode.pattern[at]
  }

  proof inner_links_are_kept(network.duplicate_links, piece.members)
  Mode { ..mode, pattern }
}

// The two regions that a split of this one leaves.
pub fn halves(region: Region, split: Split) -> List<Region> {
  claim every half in result {
    every item in half.members { region.members.has(item) }
  }

  claim if is_rising(region.members) and split.members == region.members {
    every half in result {
      every a in half.members {
        every b in region.members {
          half.members.has(b) == (split.puts_high(a) == split.puts_high(b))
        }
      }
    }
  }

  claim if is_rising(region.members) { are_disjoint(result) }

  claim every whole: Network {
    if region.is_part_of(whole) {
      every half in result { half.is_part_of(whole) }
    }
  }

  claim every whole: Network {
    if region.has_all_copies(whole) and split.mode.keeps_duplicates(region.network) {
      every half in result { half.has_all_copies(whole) }
    }
  }

  sides = split.mode.pattern.map(value => Size(Int(value > split.threshold)))
  region.divide(Partition.by_key(sides))
}

// Whether the threshold is the best along the pattern, and the cut is what the network's links
// among the members add up to.
pub spec fn Split.is_best_in(self, network: Network) -> Bool {
  @is_best_for(links_among(network.links, @members))
}

pub spec fn Split.is_sound(self, network: Network, accuracy: Accuracy) -> Bool {
  @is_best_in(network) and @mode.has_converged(accuracy)
}

internal spec fn Split.is_of(self, region: Region) -> Bool {
  @members == region.members and @is_best_for(region.network.links)
}

spec fn Split.is_best_for(self, links: [Link]) -> Bool {
  @mode.pattern.size == @members.size
    and is_best(Threshold { value: @threshold, cut: @cut }, links, @mode.pattern)
}

pub spec fn Offer.is_best(self, accuracy: Accuracy) -> Bool {
  opaque
  @split.is_of(@region)
    and @split.mode.has_converged(accuracy)
    and @split.mode.keeps_duplicates(@region.network)
}

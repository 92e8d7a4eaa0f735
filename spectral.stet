// Spectral clustering: finds groups of any shape by cutting the weak links between them.
//
//     network = spectral.link_by_distance(points, (a, b) => (a.x - b.x).hypot(a.y - b.y))
//     groups = spectral.cluster(network, spectral.suggest_count(network).count).groups
//
// Results name an item by its position in the list that was linked.

pub module

import ./src/boundary { are_boundaries_of }
import ./src/cut
import ./src/diffusion
import ./src/grouping { are_made_by, each_divides_a_group }
import ./src/kept as kept_items
import ./src/linking
import ./src/measure
import ./src/neighbors as nearest
import ./src/network as networks
import ./src/partition { are_groups_by, are_sets_of, is_numbered_in_order, refines }
import ./src/placing { are_placed, only_adds_to }
import ./src/renaming
import ./src/split
import ./src/strays
import ./src/suggestion

pub type Link = networks.Link
pub type Network = networks.Network
pub type NeighborCount = nearest.NeighborCount
pub type GroupLimit = suggestion.GroupLimit
pub type Accuracy = diffusion.Accuracy
pub type Tolerance = diffusion.Tolerance

pub type Partition = partition.Partition
pub type Clustering = grouping.Clustering
pub type Split = split.Split
pub type Boundary = boundary.Boundary
pub type Mode = diffusion.Mode
pub type Cut = cut.Cut
pub type Suggestion = suggestion.Suggestion
pub type Reason = suggestion.Reason
pub type Gap = suggestion.Gap
pub type Sifted = strays.Sifted
pub type KeptClustering = renaming.KeptClustering

pub type UnknownItem = networks.UnknownItem
pub type BadDistance = measure.BadDistance
pub type BadSimilarity = measure.BadSimilarity
pub type BadGroupCount = grouping.BadGroupCount
pub type BadStraySetting = strays.BadStraySetting
pub type NotConverged = diffusion.NotConverged

// The weight that `link_by_distance` and `link_by_similarity` give to a link between duplicates.
// Their other links weigh from 1 up to this.
pub const full_weight = linking.full_weight

// A gap is clear when one eigenvalue is at least this many times the one before.
pub const clear_ratio = suggestion.clear_ratio

pub const default_neighbors = 10

// Links each item to its nearest `neighbors`. `distance` returns 0 for duplicates, and infinity for
// items that mustn't be linked. It's called at most once for each pair, with the earlier item
// first.
pub fn link_by_distance<T: Any, E>(
  items: [T],
  distance: fn(T, T) -> F64 fails E,
  neighbors: NeighborCount = default_neighbors,
) -> Network fails BadDistance | E uses nothing {
  claim if succeeds { result.item_count == items.size }

  // A copy is no distance from its original, and of two items no distance apart, one is a copy.
  claim if succeeds {
    result.has_copies_by((a, b) => distance(items[a], items[b]) returns value and value == 0.0)
  }

  measure.link_by_distance(items, distance, neighbors)
}

// The same for a similarity, which is 1 for duplicates, and 0 or less for items that mustn't be
// linked. Two items whose similarity is from 0.99999 up to what counts as 1 may also be measured
// with themselves, and are duplicates if each gets exactly what the pair did.
pub fn link_by_similarity<T: Any, E>(
  items: [T],
  similarity: fn(T, T) -> F64 fails E,
  neighbors: NeighborCount = default_neighbors,
) -> Network fails BadSimilarity | E uses nothing {
  claim if succeeds { result.item_count == items.size }
  claim if succeeds {
    result.has_copies_by((a, b) => measure.are_same_by(similarity, items[a], items[b]))
  }

  measure.link_by_similarity(items, similarity, neighbors)
}

// Suggests how many groups to ask for, with the evidence. It considers counts up to `max_groups`,
// but never suggests fewer than the network has pieces, or more than it has distinct items. If a
// higher limit would consider more counts, its `stopped_at` and its text say so.
pub fn suggest_count(
  network: Network,
  max_groups: GroupLimit = 10,
  accuracy: Accuracy = Accuracy {},
) -> Suggestion fails NotConverged uses nothing {
  // The count is at the last clear gap between the eigenvalues, and `cluster` can meet it without
  // joining pieces or dividing copies.
  claim if succeeds {
    result.piece_count == network.pieces().count and result.follows_its_evidence()
  }

  claim if succeeds {
    result.piece_count <= result.count <= max(max_groups, result.piece_count)
  }

  claim if succeeds { result.count <= network.duplicates().count }

  // It names its limit just when the distinct items leave room for a gap beyond that.
  claim if succeeds {
    limit = max(max_groups, result.piece_count)
    result.stopped_at == if network.duplicates().count > limit + 1 { limit } else { none }
  }

  claim if succeeds and result.stopped_at is some(limit) {
    every gap in result.gaps { gap.count <= limit }
  }

  // Every search is held to the caller's accuracy, and one that falls short is never passed over.
  claim before diffusion.slowest_modes(_, _, asked) { identical(asked, accuracy) }
  claim fails == (diffusion.slowest_modes failed _)

  suggestion.suggest_count(network, max_groups, accuracy)
}

// Divides the items into exactly `count` groups. If the network is in more pieces than that, the
// largest get a group each and the rest share one. Duplicates share a group, unless `count` is more
// than the number of distinct items.
pub fn cluster(network: Network, count: Int, accuracy: Accuracy = Accuracy {}) -> Clustering
    fails BadGroupCount | NotConverged uses nothing {
  // With enough groups, pieces never share one. With no more than that, no piece is cut.
  claim if succeeds and count >= network.pieces().count {
    refines(result.labels, network.pieces().labels)
  }

  claim if succeeds and count <= network.pieces().count { network.is_uncut_by(result.labels) }

  // Duplicates share a group, unless there are more groups than distinct items.
  claim if succeeds and count <= network.duplicates().count {
    refines(network.duplicates().labels, result.labels)
  }

  // With a group for each distinct item, no group holds two different ones.
  claim if succeeds and count >= network.duplicates().count {
    refines(result.labels, network.duplicates().labels)
  }

  // There are as many groups as were asked for. Each item is in just one, and none is empty.
  claim if succeeds {
    result.labels.size == network.item_count and are_sets_of(result.groups, result.labels)
  }

  claim if succeeds {
    result.groups.size == count and result.groups.all(group => group.size > 0)
  }

  claim if succeeds { is_numbered_in_order(result.labels) }

  // With enough groups, they're just what the reported splits make of the pieces.
  claim if succeeds and count >= network.pieces().count {
    are_made_by(result.labels, network.pieces().labels, result.splits)
      and each_divides_a_group(result.splits, network.pieces().labels)
  }

  // Each split is the best along a pattern that converged, and each cost is that of the links cut.
  claim if succeeds { result.splits.size == max(count - network.pieces().count, 0) }
  claim if succeeds {
    every split in result.splits { split.is_sound(network, accuracy) }
  }

  claim if succeeds {
    are_boundaries_of(result.boundaries, network.links, result.labels)
  }

  claim (fails BadGroupCount)
    == not (1 <= count <= network.item_count or count == network.item_count)

  grouping.cluster(network, count, accuracy)
}

// Sets aside the items that belong to no group. It keeps the largest set of items in which each
// passes two tests, counting only the links between kept items:
// 1. Together with its copies, its links weigh at least `percentage` of the median item's.
// 2. Links that aren't faint connect it to at least `least_size` items, counting itself and copies.
// A link is faint if it weighs less than a hundredth of the median link.
pub fn set_aside_strays(network: Network, percentage: Int = 40, least_size: Int = 5) -> Sifted
    fails BadStraySetting uses nothing {
  claim fails == not (0 <= percentage <= 100 and least_size >= 1)

  // The kept items have just this network's links among them, and the same copies.
  claim if succeeds { result.is_from(network) }

  // The rest of the network isn't lost, so later claims can speak of the strays' links too.
  claim if succeeds { result.remembers(network) }

  // Every kept item passes both tests, and no strays could be put back so that they pass too.
  claim if succeeds { result.is_largest_in(network, percentage, least_size) }

  // Duplicates are all kept, or all set aside.
  claim if succeeds {
    duplicates = network.duplicates().labels
    every a in result.strays {
      every b, distinct in duplicates {
        if distinct == duplicates[a] { result.strays.has(b) }
      }
    }
  }

  strays.set_aside_strays(network, percentage, least_size)
}

// What `suggest_count` gives for a network of only the kept items.
pub fn suggest_kept_count(
  sifted: Sifted,
  max_groups: GroupLimit = 10,
  accuracy: Accuracy = Accuracy {},
) -> Suggestion fails NotConverged uses nothing {
  claim if succeeds {
    suggest_count(strays.kept_network(sifted), max_groups, accuracy) returns plain
      and identical(result, plain)
  }

  suggest_count(strays.kept_network(sifted), max_groups, accuracy)
}

// What `cluster` gives for a network of only the kept items, but with each item named by its
// position in the whole list. A stray's label is none.
//
// But if `count` is at least the number of the whole network's pieces that have a kept item, those
// never share a group. If it's still fewer than the kept items' pieces, each starts as one group,
// and the largest of the kept items' pieces then take groups of their own.
pub fn cluster_kept(sifted: Sifted, count: Int, accuracy: Accuracy = Accuracy {}) -> KeptClustering
    fails BadGroupCount | NotConverged uses nothing {
  spec whole_piece_count = kept_items.kept_by_whole_piece(sifted).count
  spec is_pooled = whole_piece_count <= count < strays.kept_network(sifted).pieces().count
  claim if succeeds and not is_pooled {
    cluster(strays.kept_network(sifted), count, accuracy) returns plain
      and result.renames(plain, sifted)
  }

  // Otherwise no link between kept items is cut, so there's no split and no boundary.
  claim if is_pooled {
    succeeds and any pooled: Clustering {
      result.renames(pooled, sifted) and pooled.only_pools(strays.kept_network(sifted))
    }
  }

  // With a group for each of the whole network's pieces that has a kept item, they never share one.
  claim every whole: Network {
    if succeeds and sifted.remembers(whole) and whole.pieces() returns pieces {
      if count >= sifted.kept_set_count(pieces.labels) { result.keeps_apart(pieces.labels) }
    }
  }

  // Each item is either a stray or in just one group, and no group is empty.
  claim if succeeds {
    result.labels.size == sifted.item_count and result.holds_each_once(sifted.strays)
  }

  claim if succeeds {
    result.groups.size == count and result.groups.all(group => group.size > 0)
  }

  // No stray is in a split, whose cost is that of the whole network's links among its members.
  claim if succeeds {
    every split in result.splits { split.members.all(item => not sifted.strays.has(item)) }
  }

  claim every whole: Network {
    if succeeds and sifted.is_from(whole) {
      every split in result.splits { split.is_sound(whole, accuracy) }
    }
  }

  spec kept_count = sifted.item_count - sifted.strays.size
  claim (fails BadGroupCount) == not (1 <= count <= kept_count or count == kept_count)

  kept_items.cluster_kept(sifted, count, accuracy)
}

// What `cluster_kept` gives, but then each stray joins the group whose kept items it's most
// strongly linked to, however faintly, or the lowest of several that tie. One with no link to a
// kept item still has no label. The splits and boundaries are those of the kept items.
//
// A stray and its copies are placed as one, by all their links. If `count` is more than the number
// of distinct kept items, no group may hold two different items, so no stray is placed.
pub fn cluster_and_place(
  sifted: Sifted,
  count: Int,
  accuracy: Accuracy = Accuracy {},
) -> KeptClustering fails BadGroupCount | NotConverged uses nothing {
  // No kept item's group changes, nor a split or a boundary. No item is in two groups.
  claim if succeeds {
    cluster_kept(sifted, count, accuracy) returns kept and only_adds_to(result, kept)
  }

  claim if succeeds { are_groups_by(result.groups, result.labels) }

  // Each stray joins the group that it's closest to, unless copies had to be divided.
  spec divides_copies = count > strays.kept_network(sifted).duplicates().count
  claim every whole: Network {
    if succeeds and sifted.remembers(whole) and not divides_copies {
      cluster_kept(sifted, count, accuracy) returns kept
        and are_placed(result.labels, kept, whole.links, whole.duplicates().labels)
    }
  }

  claim if succeeds and divides_copies {
    every stray in sifted.strays { result.labels[stray] is none }
  }

  // Placing keeps the whole network's pieces apart, as `cluster_kept` does.
  claim every whole: Network {
    if succeeds and sifted.remembers(whole) and whole.pieces() returns pieces {
      if count >= sifted.kept_set_count(pieces.labels) { result.keeps_apart(pieces.labels) }
    }
  }

  // A stray never joins a group that no path of links connects it to, and never leaves its copies.
  claim every whole: Network {
    if succeeds and sifted.remembers(whole) and whole.pieces() returns pieces {
      every stray in sifted.strays {
        if result.labels[stray] is some(group) {
          any item in result.groups[group] {
            not sifted.strays.has(item) and pieces.labels[item] == pieces.labels[stray]
          }
        }
      }
    }
  }

  claim every whole: Network {
    if succeeds and sifted.remembers(whole) {
      duplicates = whole.duplicates().labels
      every a in sifted.strays {
        every b in sifted.strays {
          if duplicates[a] == duplicates[b] { result.labels[a] == result.labels[b] }
        }
      }
    }
  }

  claim fails == (cluster_kept failed _)

  placing.place_strays(sifted, cluster_kept(sifted, count, accuracy))
}

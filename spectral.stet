// Spectral clustering: finds groups of any shape by cutting the weak links between them.
//
//     network = spectral.link_by_distance(points, (a, b) => (a.x - b.x).hypot(a.y - b.y))
//     groups = spectral.cluster(network, spectral.suggest_count(network).count).groups
//
// Results name an item by its position in the list that was linked.

pub module

import ./src/boundary
import ./src/cut
import ./src/diffusion
import ./src/grouping
import ./src/neighbors as linking
import ./src/network as networks
import ./src/partition
import ./src/split
import ./src/suggestion

pub type Link = networks.Link
pub type Network = networks.Network
pub type NeighborCount = linking.NeighborCount
pub type GroupLimit = suggestion.GroupLimit
pub type Accuracy = diffusion.Accuracy
pub type Tolerance = diffusion.Tolerance

pub type Partition = partition.Partition
pub type Clustering = grouping.Clustering
pub type Split = split.Split
pub type Boundary = boundary.Boundary
pub type Mode = diffusion.Mode
pub type Cut = cut.Cut
pub type Suggestion = suggestion.Suggestion
pub type Reason = suggestion.Reason
pub type Gap = suggestion.Gap

pub type UnknownItem = networks.UnknownItem
pub type BadDistance = linking.BadDistance
pub type BadSimilarity = linking.BadSimilarity
pub type BadGroupCount = grouping.BadGroupCount
pub type NotConverged = diffusion.NotConverged

// The weight that `link_by_distance` and `link_by_similarity` give to a link between duplicates.
// Their other links weigh from 1 up to this.
pub const full_weight = linking.full_weight

// A gap is clear when one eigenvalue is at least this many times the one before.
pub const clear_ratio = suggestion.clear_ratio

pub const default_neighbors = 10

// Links each item to its nearest `neighbors`. `distance` returns 0 for duplicates, and infinity for
// items that mustn't be linked. It's called at most once for each pair, with the earlier item
// first.
pub fn link_by_distance<T: Any, E>(
  items: [T],
  distance: fn(T, T) -> F64 fails E,
  neighbors: NeighborCount = default_neighbors,
) -> Network fails BadDistance | E {
  linking.link_by_distance(items, distance, neighbors)
}

// The same for a similarity, which is 1 for duplicates, and 0 or less for items that mustn't be
// linked.
pub fn link_by_similarity<T: Any, E>(
  items: [T],
  similarity: fn(T, T) -> F64 fails E,
  neighbors: NeighborCount = default_neighbors,
) -> Network fails BadSimilarity | E {
  linking.link_by_similarity(items, similarity, neighbors)
}

// Suggests how many groups to ask for, with the evidence. It considers counts up to `max_groups`,
// but never suggests fewer than the network has pieces, or more than it has distinct items.
pub fn suggest_count(
  network: Network,
  max_groups: GroupLimit = 10,
  accuracy: Accuracy = Accuracy {},
) -> Suggestion fails NotConverged {
  suggestion.suggest_count(network, max_groups, accuracy)
}

// Divides the items into exactly `count` groups. If the network is in more pieces than that, the
// largest get a group each and the rest share one. Duplicates share a group, unless `count` is more
// than the number of distinct items.
pub fn cluster(network: Network, count: Int, accuracy: Accuracy = Accuracy {}) -> Clustering
    fails BadGroupCount | NotConverged {
  grouping.cluster(network, count, accuracy)
}

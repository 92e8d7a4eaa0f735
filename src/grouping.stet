// Divides a network into a given number of groups.
part grouping_proofs

import ./boundary { Boundary, are_boundaries_of, boundaries, uncut_groups_have_no_boundary }
import ./diffusion { Accuracy, NotConverged }
import ./network { Network }
import ./offer { Offer }
import ./partition {
  Partition, are_sets_of, finer_has_more_sets, is_numbered_in_order, is_one_set, is_rising, refines,
  uses_labels,
}
import ./pooling
import ./region { Region, are_disjoint, inner_links_are_kept, is_closed }
import ./split { Split, halves }
import ./waiting { Waiting, holder_count, is_group }

// Groups are numbered from 0, in the order of their first items.
pub data Clustering {
  labels: List<Size>,  // Each item's group.
  groups: List<List<Size>>,  // Each group's items, in rising order.
  splits: List<Split>,  // In the order that they were made. The network's own pieces need none.
  boundaries: List<Boundary>,  // One for each pair of linked groups, weakest first.
}

// The items can't be divided into this many groups.
pub data BadGroupCount { count: Int, item_count: Size }

pub BadGroupCount is Shown {
  fn text(self) -> Text {
    "can't divide {@item_count.with_noun("item", "items")} into {@count.with_noun("group", "groups")}"
  }
}

// Its claims are on `spectral.cluster`, where callers can rely on them.
pub fn cluster(network: Network, count: Int, accuracy: Accuracy) -> Clustering
    fails BadGroupCount | NotConverged {
  item_count = network.item_count
  if count < min(1, item_count) or count > item_count { fail BadGroupCount { count, item_count } }

  pieces = network.pieces()
  duplicates = network.duplicates()
  proof finer_has_more_sets(duplicates.labels, duplicates.count, pieces.labels, pieces.count)
  if count <= pieces.count {
    // Any two pieces may share a group, so they all start in the same one.
    return cluster_by_pooling(network, pieces, Partition.one_set(item_count), count)
  }

  (keys, splits) = split_pieces(network, pieces, duplicates, count, accuracy)
  clustering_by(keys, splits, network)
}

// Makes groups of whole pieces, so that none holds items from two of the sets in `starts`.
pub fn cluster_by_pooling(
  network: Network,
  pieces: Partition,
  starts: Partition,
  count: Size,
) -> Clustering {
  proved require network.is_uncut_by(pieces.labels) and refines(pieces.labels, starts.labels)
  proved require starts.count <= count <= pieces.count

  claim min(1, network.item_count) <= count <= network.item_count
  claim result.groups.size == count and result.only_pools(network)
  claim refines(pieces.labels, result.labels) and refines(result.labels, starts.labels)
  claim if count == pieces.count { refines(result.labels, pieces.labels) }

  keys = pooling.group_of_each_item(pieces, starts, count)
  proof finer_has_more_sets(pieces.labels, pieces.count, keys, count)
  found = clustering_by(keys, [], network)
  proof uncut_groups_have_no_boundary(found.boundaries, network, found.labels)
  found
}

fn clustering_by(keys: [Size], take splits: List<Split>, network: Network) -> Clustering {
  groups = Partition.by_key(keys)
  Clustering {
    labels: groups.labels,
    groups: groups.sets(),
    splits,
    boundaries: boundaries(network, groups),
  }
}

// Starts with a group for each piece, and keeps making the weakest split that any group offers.
// A group of one item's copies offers none until each distinct item has a group. Returns each
// item's group, and the splits.
fn split_pieces(
  network: Network,
  pieces: Partition,
  duplicates: Partition,
  count: Size,
  accuracy: Accuracy,
) -> (List<Size>, List<Split>) fails NotConverged {
  proved require network.keeps_duplicates(pieces.labels) and pieces.count < count
  proved require every sides: List<Size> {
    if network.keeps_duplicates(sides) { refines(duplicates.labels, sides) }
  }

  claim if succeeds { uses_labels(result.0, count) }
  claim if succeeds {
    are_made_by(result.0, pieces.labels, result.1) and each_divides_a_group(result.1, pieces.labels)
  }

  claim if succeeds { refines(result.0, pieces.labels) }
  claim if succeeds and count <= duplicates.count { network.keeps_duplicates(result.0) }
  claim if succeeds and count >= duplicates.count { refines(result.0, duplicates.labels) }
  claim if succeeds { result.1.size == max(count - pieces.count, 0) }
  claim if succeeds {
    every split in result.1 { split.is_sound(network, accuracy) }
  }

  volumes = network.volumes()
  var keys = pieces.labels, splits = List<Split>(), waiting = Waiting {}
  var unexamined = Region.whole(network).divide(pieces)
  proof disjoint_regions_hold_once(unexamined)
  proof finer_has_more_sets(duplicates.labels, duplicates.count, keys, pieces.count)
  for new_key in pieces.count..count {
    invariant refines(keys, pieces.labels) and uses_labels(keys, new_key)

    // The keys are always what the splits so far make of the pieces.
    invariant are_made_by(keys, pieces.labels, splits)

    // And each of those splits was of one whole group.
    invariant each_divides_a_group(splits, pieces.labels)

    // Each region is a whole group, and no group has two, so a split leaves the others as they are.
    invariant every region in unexamined { is_group(region, network, keys) }
    invariant waiting.is_sound(network, keys, accuracy)
    invariant every item: Size {
      holder_count(unexamined, item) + waiting.times_held(item) <= 1
    }

    // Copies stay together, because each region that's split holds all of them or none.
    invariant if new_key <= duplicates.count { network.keeps_duplicates(keys) }
    invariant if new_key <= duplicates.count {
      waiting.keeps_duplicates(network)
        and every region in unexamined { region.has_all_copies(network) }
    }

    // When there are as many groups as distinct items, each is one of them. Splits only divide
    // those.
    invariant if new_key >= duplicates.count { refines(keys, duplicates.labels) }

    if new_key == duplicates.count { unexamined = waiting.with_copies_distinct(unexamined) }
    prove every region in unexamined { is_group(region, network, keys) }
    waiting.examine(unexamined, volumes, accuracy)
    weakest = waiting.take_weakest()
    prove is_group(weakest.region, network, keys) and weakest.is_best(accuracy)
    prove if new_key < duplicates.count {
      is_closed(weakest.split.high_side(), network.duplicate_links)
    } by {
      high_side_has_all_copies(weakest, network)
    }

    spec before = keys
    move_items(edit keys, weakest.split.high_side(), new_key)
    proof moving_makes_one_more_group(before, keys, weakest.split, new_key, network)
    proof moving_makes_the_split(before, keys, weakest.split, new_key, pieces.labels, splits)
    proof moving_leaves_the_others(before, keys, weakest.split, new_key, waiting, network, accuracy)
    prove if new_key + 1 == duplicates.count { refines(keys, duplicates.labels) } by {
      prove network.keeps_duplicates(keys)
      finer_has_more_sets(duplicates.labels, duplicates.count, keys, new_key + 1)
    }

    unexamined = halves(weakest.region, weakest.split)
    proof disjoint_regions_hold_once(unexamined)
    prove every region in unexamined { is_group(region, network, keys) } by {
      a_half_is_a_group(before, keys, weakest.split, new_key, region.members)
    }

    prove every item: Size {
      holder_count(unexamined, item) <= Int(weakest.region.members.has(item))
    }

    splits.push(weakest.split)
  }

  (keys, splits)
}

fn move_items(edit keys: [Size], items: [Size], new_key: Size) {
  claim every item, key in keys {
    key == if items.has(item) { new_key } else { (old keys)[item] }
  }

  for item in items { keys[item] = new_key }
}

// Whether its groups are in order, with each item in just one, and no link is cut.
pub spec fn Clustering.only_pools(self, network: Network) -> Bool {
  network.is_uncut_by(@labels)
    and are_sets_of(@groups, @labels)
    and @groups.all(group => group.size > 0)
    and is_numbered_in_order(@labels)
    and @splits.size == 0
    and @boundaries.size == 0
}

// Whether two items share a group exactly when they're in one piece and no split parts them.
pub spec fn are_made_by(labels: [Size], pieces: [Size], splits: [Split]) -> Bool {
  every a, label_a in labels {
    every b, label_b in labels { (label_a == label_b) == stay_together(a, b, pieces, splits) }
  }
}

// Whether each split's members are one whole group, of those that the earlier splits left.
pub spec fn each_divides_a_group(splits: [Split], pieces: [Size]) -> Bool {
  every at, split in splits { is_group_after(split.members, pieces, splits[..at]) }
}

spec fn is_group_after(members: [Size], pieces: [Size], splits: [Split]) -> Bool {
  is_rising(members) and every a in members {
    a < pieces.size and every b, _ in pieces {
      members.any(member => member == b) == stay_together(a, b, pieces, splits)
    }
  }
}

spec fn stay_together(a: Int, b: Int, pieces: [Size], splits: [Split]) -> Bool {
  pieces.get(a) == pieces.get(b)
    and every split in splits { split.puts_high(a) == split.puts_high(b) }
}

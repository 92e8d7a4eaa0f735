// Divides a network into a given number of groups.
import ./boundary { Boundary, are_boundaries_of, boundaries }
import ./diffusion { Accuracy, NotConverged }
import ./network { Network, refines }
import ./partition { Partition, are_sets_of }
import ./region { Region, inner_links_are_kept, is_closed }
import ./split { Split, best_split, halves }

// Groups are numbered from 0, in the order of their first items.
pub data Clustering {
  labels: List<Size>,  // Each item's group.
  groups: List<List<Size>>,  // Each group's items, in rising order.
  splits: List<Split>,  // In the order that they were made. The network's own pieces need none.
  boundaries: List<Boundary>,  // One for each pair of linked groups, weakest first.
}

// The items can't be divided into this many groups.
pub data BadGroupCount { count: Int, item_count: Size }

pub BadGroupCount is Shown {
  fn text(self) -> Text {
    "can't divide {@item_count.with_noun("item", "items")} into {@count.with_noun("group", "groups")}"
  }
}

pub fn cluster(network: Network, count: Int, accuracy: Accuracy) -> Clustering
    fails BadGroupCount | NotConverged {
  // With enough groups, pieces never share one. With no more than that, no piece is cut.
  claim if succeeds and count >= network.pieces().count {
    refines(result.labels, network.pieces().labels)
  }

  claim if succeeds and count <= network.pieces().count { network.is_uncut_by(result.labels) }

  // Duplicates share a group, unless there are more groups than distinct items.
  claim if succeeds and count <= network.duplicates().count {
    refines(network.duplicates().labels, result.labels)
  }

  // Each item is in just one group, and no group is empty.
  claim if succeeds {
    result.labels.size == network.item_count and are_sets_of(result.groups, result.labels)
  }

  claim if succeeds { result.groups.all(group => group.size > 0) }

  // Each split is the best along a pattern that converged, and each cost is that of the links cut.
  claim if succeeds { result.splits.size == max(count - network.pieces().count, 0) }
  claim if succeeds {
    every split in result.splits { is_sound(split, network, accuracy) }
  }

  claim if succeeds {
    are_boundaries_of(result.boundaries, network.links, result.labels)
  }

  claim (fails BadGroupCount)
    == not (1 <= count <= network.item_count or count == network.item_count)

  item_count = network.item_count
  if count < min(1, item_count) or count > item_count { fail BadGroupCount { count, item_count } }

  pieces = network.pieces()
  distinct_count = network.duplicates().count
  (keys, splits) = if count <= pieces.count {
    (pool_smallest(pieces, count), List<Split>())
  } else {
    split_pieces(network, pieces, distinct_count, count, accuracy)
  }

  groups = Partition.by_key(keys)
  Clustering {
    labels: groups.labels,
    groups: groups.sets(),
    splits,
    boundaries: boundaries(network, groups),
  }
}

// The largest pieces get a group each, and the rest share the last. Returns each item's group.
fn pool_smallest(pieces: Partition, count: Size) -> List<Size> {
  claim refines(pieces.labels, result)
  claim if count == pieces.count { refines(result, pieces.labels) }

  ranks = pieces.size_ranks()
  pieces.labels.map(piece => Size(min(ranks[piece], count - 1)))
}

// A group, and the split that it would get.
data Candidate { region: Region, split: Split }

// Starts with a group for each piece, and keeps making the weakest split that any group offers.
// A group of one item's copies offers none until each distinct item has a group. Returns each
// item's group, and the splits.
fn split_pieces(
  network: Network,
  pieces: Partition,
  distinct_count: Size,
  count: Size,
  accuracy: Accuracy,
) -> (List<Size>, List<Split>) fails NotConverged {
  proved require network.keeps_duplicates(pieces.labels)

  claim if succeeds { refines(result.0, pieces.labels) }
  claim if succeeds and count <= distinct_count { network.keeps_duplicates(result.0) }
  claim if succeeds { result.1.size == max(count - pieces.count, 0) }
  claim if succeeds {
    every split in result.1 { is_sound(split, network, accuracy) }
  }

  var keys = pieces.labels, splits = List<Split>(), candidates = Heap<Candidate>()
  var unexamined = Region.whole(network).divide(pieces), uniform = List<Region>()
  for new_key in pieces.count..count {
    invariant refines(keys, pieces.labels) and keys.all(key => key < new_key)
    invariant splits.size == new_key - pieces.count
    invariant every region in unexamined { is_in_one_piece(region, network, pieces) }
    invariant every each in candidates.items() { each.is_sound(network, pieces, accuracy) }
    invariant every region in uniform { is_in_one_piece(region, network, pieces) }

    // Copies stay together, because each region that's split holds all of them or none.
    invariant if count <= distinct_count { network.keeps_duplicates(keys) }
    invariant if count <= distinct_count {
      every region in unexamined { region.has_all_copies(network) }
    }

    if new_key == distinct_count {
      unexamined =
        (replace(edit uniform, []) + unexamined).map(region => region.with_copies_distinct())
    }

    prove every region in unexamined { is_in_one_piece(region, network, pieces) }
    for region in take unexamined {
      invariant every each in candidates.items() { each.is_sound(network, pieces, accuracy) }
      invariant if count <= distinct_count {
        every each in candidates.items() { each.keeps_duplicates(network) }
      }

      if region.members.size < 2 { continue }
      if region.network.distinct_count() == 1 {
        uniform.push(region)
        continue
      }

      split = best_split(region, accuracy)
      candidates.push(Candidate { region, split }, is_weaker)
    }

    weakest = candidates.pop(is_weaker) else panic("there are more groups than items")
    prove weakest.is_sound(network, pieces, accuracy)
    prove if count <= distinct_count { weakest.keeps_duplicates(network) }
    prove if count <= distinct_count {
      is_closed(weakest.split.high_side(), network.duplicate_links)
    } by {
      high_side_has_all_copies(weakest, network)
    }

    move_items(edit keys, weakest.split.high_side(), new_key)
    unexamined = halves(weakest.region, weakest.split)
    splits.push(weakest.split)
  }

  (keys, splits)
}

fn move_items(edit keys: [Size], items: [Size], new_key: Size) {
  claim every item, key in keys {
    key == if items.has(item) { new_key } else { (old keys)[item] }
  }

  for item in items { keys[item] = new_key }
}

fn is_weaker(a: Candidate, b: Candidate) -> Bool { a.split.cut.is_weaker_than(b.split.cut) }

spec fn is_sound(split: Split, network: Network, accuracy: Accuracy) -> Bool {
  split.is_best_in(network) and split.mode.has_converged(accuracy)
}

spec fn is_in_one_piece(region: Region, network: Network, pieces: Partition) -> Bool {
  region.is_part_of(network) and every a in region.members {
    every b in region.members { pieces.labels.get(a) == pieces.labels.get(b) }
  }
}

spec fn Candidate.is_sound(self, network: Network, pieces: Partition, accuracy: Accuracy) -> Bool {
  @split.members == @region.members
    and is_in_one_piece(@region, network, pieces)
    and is_sound(@split, network, accuracy)
}

spec fn Candidate.keeps_duplicates(self, network: Network) -> Bool {
  @region.has_all_copies(network) and @split.mode.keeps_duplicates(@region.network)
}

proof fn high_side_has_all_copies(candidate: Candidate, network: Network) {
  require candidate.keeps_duplicates(network), candidate.split.members == candidate.region.members

  claim is_closed(candidate.split.high_side(), network.duplicate_links)

  inner_links_are_kept(network.duplicate_links, candidate.region.members)
}

// Divides a network into a given number of groups.
import ./boundary { Boundary, boundaries }
import ./diffusion { Accuracy, NotConverged }
import ./network { Network, refines }
import ./partition { Partition }
import ./region { Region }
import ./split { Split, best_split, halves }

// Groups are numbered from 0, in the order of their first items.
pub data Clustering {
  labels: List<Size>,  // Each item's group.
  groups: List<List<Size>>,  // Each group's items, in rising order.
  splits: List<Split>,  // In the order that they were made. The network's own pieces need none.
  boundaries: List<Boundary>,  // One for each pair of linked groups, weakest first.
}

// The items can't be divided into this many groups.
pub data BadGroupCount { count: Int, item_count: Size }

pub BadGroupCount is Shown {
  fn text(self) -> Text {
    "can't divide {@item_count.with_noun("item", "items")} into {@count.with_noun("group", "groups")}"
  }
}

pub fn cluster(network: Network, count: Int, accuracy: Accuracy) -> Clustering
    fails BadGroupCount | NotConverged {
  tested claim if succeeds and count >= network.pieces().count {
    refines(result.labels, network.pieces().labels)
  }

  tested claim if succeeds and count <= network.pieces().count {
    network.is_uncut_by(result.labels)
  }

  item_count = network.item_count
  if count < min(1, item_count) or count > item_count { fail BadGroupCount { count, item_count } }

  pieces = network.pieces()
  (keys, splits) = if count <= pieces.count {
    (pool_smallest(pieces, count), List<Split>())
  } else {
    split_pieces(network, pieces, count, accuracy)
  }

  groups = Partition.by_key(keys)
  Clustering {
    labels: groups.labels,
    groups: groups.sets(),
    splits,
    boundaries: boundaries(network, groups),
  }
}

// The largest pieces get a group each, and the rest share the last. Returns each item's group.
fn pool_smallest(pieces: Partition, count: Size) -> List<Size> {
  ranks = pieces.size_ranks()
  pieces.labels.map(piece => Size(min(ranks[piece], count - 1)))
}

// A group, and the split that it would get.
data Candidate { region: Region, split: Split }

// Starts with a group for each piece, and keeps making the weakest split that any group offers.
// Returns each item's group, and the splits.
fn split_pieces(
  network: Network,
  pieces: Partition,
  count: Size,
  accuracy: Accuracy,
) -> (List<Size>, List<Split>) fails NotConverged {
  var keys = pieces.labels, splits = List<Split>(), candidates = Heap<Candidate>()
  var unexamined = Region.whole(network).divide(pieces)
  for new_key in pieces.count..count {
    for region in take unexamined {
      if region.members.size < 2 { continue }
      split = best_split(region, accuracy)
      candidates.push(Candidate { region, split }, is_weaker)
    }

    weakest = candidates.pop(is_weaker) else panic("there are more groups than items")
    for item in weakest.split.high_side() { keys[item] = new_key }
    unexamined = halves(weakest.region, weakest.split)
    splits.push(weakest.split)
  }

  (keys, splits)
}

fn is_weaker(a: Candidate, b: Candidate) -> Bool { a.split.cut.is_weaker_than(b.split.cut) }

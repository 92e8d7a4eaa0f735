// Finds each item's nearest neighbors, and which items are copies.

pub type NeighborCount = Int where it >= 1

pub data Neighbor { item: Size, distance: F64 }

pub data Neighborhood {
  nearest: Heap<Neighbor> = Heap(),  // The farthest is on top.
  reach: F64 = F64.max_value(),      // A new neighbor can't be farther than this.
  original: Size? = none,            // An earlier item that this one is no distance from.
  copy_count: Size = 0,              // How many items have this one as their original.
}

// Measures each pair at most once. Comparing each item with just the earlier originals finds all
// the copies. A duplicate is nobody's neighbor, since otherwise an item with many would only be
// linked to those, and be cut off from its group.
pub fn find_neighborhoods<E>(
  item_count: Size,
  limit: NeighborCount,
  distance_between: fn(Size, Size) -> F64 fails E,
) -> List<Neighborhood> fails E {
  claim if succeeds { result.size == item_count }
  claim if succeeds {
    every b in 0..item_count {
      knows_original(result, b, (x, y) => distance_between(x, y) returns value and value == 0.0)
    }
  }

  var neighborhoods = List.filled(item_count, Neighborhood {}), originals = List<Neighbor>()
  for item in 0..item_count {
    invariant neighborhoods.size == item_count
    invariant every later in item..item_count { neighborhoods[later].original is none }
    invariant every b in 0..item {
      knows_original(
        neighborhoods,
        b,
        (x, y) => distance_between(x, y) returns value and value == 0.0,
      )
    }

    invariant every other in originals {
      other.item < item and neighborhoods[other.item].original is none
    }

    invariant every a in 0..item {
      if neighborhoods[a].original is none {
        any other in originals { other.item == a }
      }
    }

    spec known = neighborhoods
    spec listed = originals
    edit own = neighborhoods[item]

    // In sorted input the latest items are the nearest, so starting there turns the rest away fast.
    for at, edit other in reverse originals {
      invariant own.original is none and originals.size == listed.size
      invariant every i, each in originals { each.item == listed[i].item }
      invariant every i in at..listed.size {
        distance_between(listed[i].item, item) returns value and value != 0.0
      }

      other.distance = distance_between(other.item, item)
      if other.distance == 0.0 {
        own = Neighborhood { original: other.item }
        break
      }

      own.offer(other, limit)
    }

    if own.original is some(original) {
      neighborhoods[original].copy_count += 1
      continue
    }

    for other in originals {
      invariant neighborhoods.size == known.size
        and every i, each in neighborhoods { each.original == known[i].original }

      neighborhoods[other.item].offer(Neighbor { item, distance: other.distance }, limit)
    }

    originals.push(Neighbor { item, distance: 0.0 })
  }

  neighborhoods
}

pub fn Neighborhood.times_listed(self) -> Int { 1 + @copy_count }

inline fn Neighborhood.offer(edit self, neighbor: Neighbor, limit: NeighborCount) {
  if neighbor.distance <= @reach { @admit(neighbor, limit) }
}

fn Neighborhood.admit(edit self, neighbor: Neighbor, limit: NeighborCount) {
  if @nearest.size < limit {
    @nearest.push(neighbor, is_farther)
  } else if @nearest.peek() is some(farthest) and is_farther(farthest, neighbor) {
    @nearest.replace_first(neighbor, is_farther)
  }

  if @nearest.size == limit and @nearest.peek() is some(farthest) { @reach = farthest.distance }
}

fn is_farther(a: Neighbor, b: Neighbor) -> Bool {
  a.distance > b.distance or (a.distance == b.distance and a.item > b.item)
}

// Whether item `b` is the same as its original, or else has none and is the same as no earlier one.
pub spec fn knows_original(
  neighborhoods: [Neighborhood],
  b: Int,
  is_same: fn(Size, Size) -> Bool,
) -> Bool {
  0 <= b < neighborhoods.size and match neighborhoods[b].original {
    some(a) => a < b and neighborhoods[a].original is none and is_same(a, b)
    none => every a in 0..b {
      if neighborhoods[a].original is none { not is_same(a, b) }
    }
  }
}

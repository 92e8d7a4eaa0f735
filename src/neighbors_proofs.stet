// Why comparing each item with just the earlier originals finds all its copies.
part of neighbors

// Whether item `b` is the same as its original, or else has none and is the same as no earlier one.
spec fn knows_original(
  neighborhoods: [Neighborhood],
  b: Int,
  is_same: fn(Size, Size) -> Bool,
) -> Bool {
  0 <= b < neighborhoods.size and match neighborhoods[b].original {
    some(a) => a < b and neighborhoods[a].original is none and is_same(a, b)
    none => every a in 0..b {
      if neighborhoods[a].original is none { not is_same(a, b) }
    }
  }
}

// Whether the duplicate links are just those from each original to its copies.
spec fn marks_originals(network: Network, neighborhoods: [Neighborhood]) -> Bool {
  network.item_count == neighborhoods.size
    and (every link in network.duplicate_links { neighborhoods[link.b].original == link.a })
    and every b, each in neighborhoods {
      if each.original is some(a) {
        any link in network.duplicate_links { link.a == a and link.b == b }
      }
    }
}

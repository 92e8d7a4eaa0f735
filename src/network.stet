// Items, and the weighted links between them.
import graph
import ./partition { Partition, refines }

// A link has no direction. Its weight is a whole number, so that every total is exact: with floats,
// the rounding in a sum of strong links could outweigh a weak boundary.
pub data Link { a: Int, b: Int, weight: u32 }

pub type Network {
  pub readonly item_count: Size,
  pub readonly links: List<Link>,
  internal readonly duplicate_links: List<Link> = [],  // Those that join an item to a copy of it.
}
  claim every link in @links { link.is_within(@item_count) }
  claim every link in @links { link.weight > 0 and link.a != link.b }
  claim every link in @duplicate_links { @links.has(link) }

// A link names an item that isn't in the network.
pub data UnknownItem { link: Link, item_count: Size }

pub UnknownItem is Shown {
  fn text(self) -> Text {
    "can't link items {@link.a} and {@link.b}: there are {@item_count}, numbered from 0"
  }
}

pub fn Link.is_within(self, item_count: Size) -> Bool {
  claim result == (min(@a, @b) >= 0 and max(@a, @b) < item_count)

  0 <= @a < item_count and 0 <= @b < item_count
}

// Leaves out the links that join nothing: those with no weight, or from an item to itself.
pub fn Network.new(item_count: Size, links: [Link]) -> Network fails UnknownItem {
  claim fails == links.any(link => not link.is_within(item_count))
  claim if succeeds {
    result.item_count == item_count
      and result.links == links.filter(link => link.weight > 0 and link.a != link.b)
  }

  for link in links {
    if not link.is_within(item_count) { fail UnknownItem { link, item_count } }
  }

  Network { item_count, links: links.filter(link => link.weight > 0 and link.a != link.b) }
}

// Marks the links that join an item to a copy of it.
internal fn Network.mark_duplicates(edit self, take links: List<Link>) {
  proved require every link in links { @links.has(link) }

  @duplicate_links = links
}

// The total weight of each item's links.
pub fn Network.volumes(self) -> List<Int> {
  claim result.size == @item_count
  claim every item, volume in result { volume == weight_at(@links, item) }

  var volumes = List.filled(@item_count, 0)
  for link in @links {
    volumes[link.a] += link.weight
    volumes[link.b] += link.weight
  }

  volumes
}

spec fn weight_at(links: [Link], item: Int) -> Int {
  links.sum(link => if link.a == item or link.b == item { Int(link.weight) } else { 0 })
}

// The connected pieces: two items are in the same one when a path of links joins them.
pub fn Network.pieces(self) -> Partition {
  claim result.labels.size == @item_count
  claim @is_uncut_by(result.labels)

  // If there's any way to separate two items without cutting a link, they're in different pieces.
  claim every sides: List<Size> {
    if @is_uncut_by(sides) { refines(result.labels, sides) }
  }

  var joined = graph.UnionFind.new()
  for at, link in @links {
    invariant every done in @links[..at] {
      joined.smallest_in_set(done.a) == joined.smallest_in_set(done.b)
    }

    invariant every sides: List<Size> {
      if @is_uncut_by(sides) {
        every item in 0..@item_count { sides[joined.smallest_in_set(item)] == sides[item] }
      }
    }

    _ = joined.union(link.a, link.b)
  }

  Partition.by_key(joined.labels(@item_count))
}

// A set for each distinct item, with all its copies.
pub fn Network.duplicates(self) -> Partition {
  claim @keeps_duplicates(result.labels)
  claim every sides: List<Size> {
    if @keeps_duplicates(sides) { refines(result.labels, sides) }
  }

  Network { item_count: @item_count, links: @duplicate_links }.pieces()
}

internal fn Network.distinct_count(self) -> Size {
  if @duplicate_links.is_empty() { @item_count } else { @duplicates().count }
}

// A network with one item for each set, and the links between sets.
internal fn Network.merged(self, sets: Partition) -> Network {
  links = @links.map(link => Link { ..link, a: sets.labels[link.a], b: sets.labels[link.b] })
  Network.new(sets.count, links) catch _ { panic("a label isn't one of the sets") }
}

// Whether each item has a label, and its copies have the same one.
pub spec fn Network.keeps_duplicates(self, labels: [Size]) -> Bool {
  labels.size == @item_count and every link in @duplicate_links { labels[link.a] == labels[link.b] }
}

// Whether each item has a label, and both ends of every link have the same one.
pub spec fn Network.is_uncut_by(self, labels: [Size]) -> Bool {
  labels.size == @item_count and every link in @links { labels[link.a] == labels[link.b] }
}

// Whether each copy is the same as its original, and no two items that aren't copies are the same.
// `is_same` is only asked with the earlier item first, and needn't agree with itself.
pub spec fn Network.has_copies_by(self, is_same: fn(Size, Size) -> Bool) -> Bool {
  (every link in @duplicate_links {
    0 <= link.a < link.b < @item_count and is_same(link.a, link.b) and not @is_copy(link.a)
  })
    and every b in 0..@item_count {
      every a in 0..b { @is_copy(a) or @is_copy(b) or not is_same(a, b) }
    }
}

spec fn Network.is_copy(self, item: Int) -> Bool {
  any link in @duplicate_links { link.b == item }
}

spec fn Network.original_of(self, item: Int) -> Int {
  @duplicate_links.first_where(link => link.b == item)?.a else item
}

// Whether two items are the same just when they're of one kind. A measure agrees with itself if
// items can be sorted into such kinds.
pub spec fn are_kinds_by(kinds: [Size], is_same: fn(Size, Size) -> Bool) -> Bool {
  every b in 0..kinds.size {
    every a in 0..b { is_same(a, b) == (kinds[a] == kinds[b]) }
  }
}

// With a measure that agrees with itself, each set of duplicates is all the items of one kind.
// Nothing calls this, but keep it: it proves README.md's promise that the duplicates are then
// exactly the items that the measure calls the same.
pub proof fn duplicates_are_kinds(
  network: Network,
  is_same: fn(Size, Size) -> Bool,
  kinds: [Size],
) {
  require network.has_copies_by(is_same)
  require kinds.size == network.item_count, are_kinds_by(kinds, is_same)

  claim if network.duplicates() returns sets {
    refines(kinds, sets.labels) and refines(sets.labels, kinds)
  }

  prove every item in 0..kinds.size {
    original = network.original_of(item)
    0 <= original < kinds.size and not network.is_copy(original) and kinds[original] == kinds[item]
  }
}

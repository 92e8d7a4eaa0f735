// Links each item to its nearest neighbors, with weights that are scaled to the spacing around
// them, as in Zelnik-Manor and Perona's "Self-Tuning Spectral Clustering".
part neighbors_proofs

import ./network { Link, Network }
import ./spacing { spacings_of }

// The weight of a link between two items that are no distance apart.
pub const full_weight = 1_000_000_000

// How far over 1 a similarity may be, since rounding often leaves a cosine there.
const similarity_slack = 1e-5

// The least similarity that counts as 1. Rounding can't take the cosine of a vector with its copy
// below this, if it has up to 4096 entries. A wider margin would join items that really differ.
const least_copy_similarity = 1.0 - 1e-12

// From here up, a similarity may be a copy's that was rounded as an F32. It is if each item gets
// just the same with itself, since equal items are rounded alike.
const least_rounded_similarity = 0.99999

pub type NeighborCount = Int where it >= 1

// What the caller's function returned for the items at positions `a` and `b`.
pub data BadDistance { a: Size, b: Size, value: F64 }
pub data BadSimilarity { a: Size, b: Size, value: F64 }

pub BadDistance is Shown {
  fn text(self) -> Text {
    "the distance between items {@a} and {@b} is {@value}, but has to be 0 or more"
  }
}

pub BadSimilarity is Shown {
  fn text(self) -> Text {
    "the similarity of items {@a} and {@b} is {@value}, but has to be 1 or less"
  }
}

pub data Neighbor { item: Size, distance: F64 }

pub data Neighborhood {
  nearest: Heap<Neighbor> = Heap(),  // The farthest is on top.
  reach: F64 = F64.max_value(),      // A new neighbor can't be farther than this.
  original: Size? = none,            // An earlier item that this one is no distance from.
  copy_count: Size = 0,              // How many items have this one as their original.
}

pub fn link_by_distance<T: Any, E>(
  items: [T],
  distance: fn(T, T) -> F64 fails E,
  limit: NeighborCount,
) -> Network fails BadDistance | E {
  link_nearest(items.size, limit, (a, b) => {
    value = distance(items[a], items[b])
    if value.is_nan() or value < 0.0 { fail BadDistance { a, b, value } }
    value
  })
}

pub fn link_by_similarity<T: Any, E>(
  items: [T],
  similarity: fn(T, T) -> F64 fails E,
  limit: NeighborCount,
) -> Network fails BadSimilarity | E {
  link_nearest(items.size, limit, (a, b) => {
    value = similarity(items[a], items[b])
    if value.is_nan() or value > 1.0 + similarity_slack { fail BadSimilarity { a, b, value } }

    distance = distance_for(value)
    is_rounded_copy = distance != 0.0
      and value >= least_rounded_similarity
      and similarity(items[a], items[a]) == value
      and similarity(items[b], items[b]) == value
    if is_rounded_copy { 0.0 } else { distance }
  })
}

// The distance d at which exp(-d²) is this similarity.
fn distance_for(similarity: F64) -> F64 {
  claim if similarity >= 1.0 - 1e-12 { result == 0.0 }
  tested claim if result == 0.0 { similarity >= 1.0 - 1e-12 }

  if similarity <= 0.0 { return F64.infinity() }
  if similarity >= least_copy_similarity { return 0.0 }
  (-similarity.ln()).sqrt()
}

// Two items are the same if their similarity counts as 1, or is near that and just what each gets
// with itself.
pub spec fn are_same_by<T: Any, E>(similarity: fn(T, T) -> F64 fails E, a: T, b: T) -> Bool {
  similarity(a, b) returns value
    and (counts_as_one(value)
      or (0.99999 <= value < 1.0
        and (similarity(a, a) returns first and first == value)
        and (similarity(b, b) returns second and second == value)))
}

spec fn counts_as_one(similarity: F64) -> Bool {
  similarity <= 1.0 + similarity_slack and distance_for(similarity) == 0.0
}

fn link_nearest<E>(
  item_count: Size,
  limit: NeighborCount,
  distance_between: fn(Size, Size) -> F64 fails E,
) -> Network fails E {
  claim if succeeds { result.item_count == item_count }
  claim if succeeds {
    result.has_copies_by((a, b) => distance_between(a, b) returns value and value == 0.0)
  }

  neighborhoods = find_neighborhoods(item_count, limit, distance_between)
  link(neighborhoods)
}

// Measures each pair at most once. A duplicate is nobody's neighbor, since otherwise an item with
// many would only be linked to those, and be cut off from its group.
fn find_neighborhoods<E>(
  item_count: Size,
  limit: NeighborCount,
  distance_between: fn(Size, Size) -> F64 fails E,
) -> List<Neighborhood> fails E {
  claim if succeeds { result.size == item_count }
  claim if succeeds {
    every b in 0..item_count {
      knows_original(result, b, (x, y) => distance_between(x, y) returns value and value == 0.0)
    }
  }

  var neighborhoods = List.filled(item_count, Neighborhood {}), originals = List<Neighbor>()
  for item in 0..item_count {
    invariant neighborhoods.size == item_count
    invariant every later in item..item_count { neighborhoods[later].original is none }
    invariant every b in 0..item {
      knows_original(
        neighborhoods,
        b,
        (x, y) => distance_between(x, y) returns value and value == 0.0,
      )
    }

    invariant every other in originals {
      other.item < item and neighborhoods[other.item].original is none
    }

    invariant every a in 0..item {
      if neighborhoods[a].original is none {
        any other in originals { other.item == a }
      }
    }

    spec known = neighborhoods
    spec listed = originals
    edit own = neighborhoods[item]

    // In sorted input the latest items are the nearest, so starting there turns the rest away fast.
    for at, edit other in reverse originals {
      invariant own.original is none and originals.size == listed.size
      invariant every i, each in originals { each.item == listed[i].item }
      invariant every i in at..listed.size {
        distance_between(listed[i].item, item) returns value and value != 0.0
      }

      other.distance = distance_between(other.item, item)
      if other.distance == 0.0 {
        own = Neighborhood { original: other.item }
        break
      }

      own.offer(other, limit)
    }

    if own.original is some(original) {
      neighborhoods[original].copy_count += 1
      continue
    }

    for other in originals {
      invariant neighborhoods.size == known.size
        and every i, each in neighborhoods { each.original == known[i].original }

      neighborhoods[other.item].offer(Neighbor { item, distance: other.distance }, limit)
    }

    originals.push(Neighbor { item, distance: 0.0 })
  }

  neighborhoods
}

pub fn Neighborhood.times_listed(self) -> Int { 1 + @copy_count }

inline fn Neighborhood.offer(edit self, neighbor: Neighbor, limit: NeighborCount) {
  if neighbor.distance <= @reach { @admit(neighbor, limit) }
}

fn Neighborhood.admit(edit self, neighbor: Neighbor, limit: NeighborCount) {
  if @nearest.size < limit {
    @nearest.push(neighbor, is_farther)
  } else if @nearest.peek() is some(farthest) and is_farther(farthest, neighbor) {
    @nearest.replace_first(neighbor, is_farther)
  }

  if @nearest.size == limit and @nearest.peek() is some(farthest) { @reach = farthest.distance }
}

fn is_farther(a: Neighbor, b: Neighbor) -> Bool {
  a.distance > b.distance or (a.distance == b.distance and a.item > b.item)
}

// Links two items if either is among the other's neighbors. A duplicate has its original's.
fn link(neighborhoods: [Neighborhood]) -> Network {
  proved require every b, each in neighborhoods {
    if each.original is some(a) { a < b }
  }

  claim marks_originals(result, neighborhoods)

  spacings = spacings_of(neighborhoods)
  var links = List<Link>()
  for item, neighborhood in neighborhoods {
    invariant every b, each in neighborhoods[..item] {
      if each.original is some(a) { links.has(Link { a, b, weight: full_weight }) }
    }

    if neighborhood.original is some(a) { links.push(Link { a, b: item, weight: full_weight }) }
    source = neighborhood.original else item
    for other in neighborhoods[source].nearest.unordered() {
      invariant every b, each in neighborhoods[..=item] {
        if each.original is some(a) { links.has(Link { a, b, weight: full_weight }) }
      }

      weight = weight_for(other.distance, spacings[source], spacings[other.item])
      links.push(Link { a: min(item, other.item), b: max(item, other.item), weight })
    }
  }

  var network = without_repeats(neighborhoods.size, links)
  copies = network.links.filter(link => neighborhoods[link.b].original == link.a)
  prove every b, each in neighborhoods {
    if each.original is some(a) { copies.has(Link { a, b, weight: full_weight }) }
  }

  network.mark_duplicates(copies)
  network
}

fn without_repeats(item_count: Size, take links: List<Link>) -> Network {
  claim result.item_count == item_count
  claim every link in old links {
    if link.weight > 0 and link.a != link.b { result.links.has(link) }
  }

  links.sort_by(link => (link.a, link.b))
  links.dedup()
  Network.new(item_count, links) catch _ { panic("a neighbor isn't one of the items") }
}

// It's never 0, or a remote item would be a piece by itself, and use up one of the groups.
fn weight_for(distance: F64, spacing_a: F64, spacing_b: F64) -> u32 {
  // This is distance² / (spacing_a * spacing_b), by logarithms so that no step overflows.
  exponent = (2.0 * distance.ln() - (spacing_a.ln() + spacing_b.ln())).exp()
  closeness = (-exponent).exp()
  weight = (closeness * F64(full_weight)).round().to_int() else panic("a closeness isn't a number")
  u32(max(weight, 1))
}

// Links each item to its nearest neighbors, with weights that are scaled to the spacing around
// them, as in Zelnik-Manor and Perona's "Self-Tuning Spectral Clustering".
import ./neighbors { NeighborCount, Neighborhood, find_neighborhoods }
import ./network { Link, Network }
import ./spacing { spacings_of }

// The weight of a link between two items that are no distance apart.
pub const full_weight = 1_000_000_000

pub fn link_nearest<E>(
  item_count: Size,
  limit: NeighborCount,
  distance_between: fn(Size, Size) -> F64 fails E,
) -> Network fails E {
  claim if succeeds { result.item_count == item_count }
  claim if succeeds {
    result.has_copies_by((a, b) => distance_between(a, b) returns value and value == 0.0)
  }

  neighborhoods = find_neighborhoods(item_count, limit, distance_between)
  link(neighborhoods)
}

// Links two items if either is among the other's neighbors. A duplicate has its original's.
fn link(neighborhoods: [Neighborhood]) -> Network {
  proved require every b, each in neighborhoods {
    if each.original is some(a) { a < b }
  }

  claim marks_originals(result, neighborhoods)

  spacings = spacings_of(neighborhoods)
  var links = List<Link>()
  for item, neighborhood in neighborhoods {
    invariant every b, each in neighborhoods[..item] {
      if each.original is some(a) { links.has(Link { a, b, weight: full_weight }) }
    }

    if neighborhood.original is some(a) { links.push(Link { a, b: item, weight: full_weight }) }
    source = neighborhood.original else item
    for other in neighborhoods[source].nearest.unordered() {
      weight = weight_for(other.distance, spacings[source], spacings[other.item])
      links.push(Link { a: min(item, other.item), b: max(item, other.item), weight })
    }
  }

  var network = without_repeats(neighborhoods.size, links)
  copies = network.links.filter(link => neighborhoods[link.b].original == link.a)
  prove every b, each in neighborhoods {
    if each.original is some(a) { copies.has(Link { a, b, weight: full_weight }) }
  }

  network.mark_duplicates(copies)
  network
}

fn without_repeats(item_count: Size, take links: List<Link>) -> Network {
  claim result.item_count == item_count
  claim every link in old links {
    if link.weight > 0 and link.a != link.b { result.links.has(link) }
  }

  links.sort_by(link => (link.a, link.b))
  links.dedup()
  Network.new(item_count, links) catch _ { panic("a neighbor isn't one of the items") }
}

// It's never 0, or a remote item would be a piece by itself, and use up one of the groups.
fn weight_for(distance: F64, spacing_a: F64, spacing_b: F64) -> u32 {
  // This is distance² / (spacing_a * spacing_b), by logarithms so that no step overflows.
  exponent = (2.0 * distance.ln() - (spacing_a.ln() + spacing_b.ln())).exp()
  closeness = (-exponent).exp()
  weight = (closeness * F64(full_weight)).round().to_int() else panic("a closeness isn't a number")
  u32(max(weight, 1))
}

// Whether the duplicate links are just those from each original to its copies.
spec fn marks_originals(network: Network, neighborhoods: [Neighborhood]) -> Bool {
  network.item_count == neighborhoods.size
    and (every link in network.duplicate_links { neighborhoods[link.b].original == link.a })
    and every b, each in neighborhoods {
      if each.original is some(a) {
        any link in network.duplicate_links { link.a == a and link.b == b }
      }
    }
}

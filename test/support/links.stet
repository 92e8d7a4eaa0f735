// Short ways to make links. This isn't a .tests file, so that programs can import it too.
import spectral { Link, NeighborCount, Network, default_neighbors, link_by_distance }

pub fn link(a: Int, b: Int, weight: u32) -> Link { Link { a, b, weight } }

// A link between each pair of the items from `first` to `last`.
pub fn clump(first: Int, last: Int, weight: u32) -> List<Link> {
  var links = List<Link>()
  for b in first..=last {
    for a in first..b { links.push(Link { a, b, weight }) }
  }

  links
}

// Makes a clump of each `size` items in turn. The last clump has those that are left.
pub fn clumps_of(size: Size, item_count: Size, weight: u32) -> List<Link> {
  var links = List<Link>()
  for first in 0..item_count by size {
    links += clump(first, min(first + size, item_count) - 1, weight)
  }

  links
}

pub fn link_numbers(numbers: [F64], neighbors: NeighborCount = default_neighbors) -> Network {
  link_by_distance(numbers, (a, b) => (a - b).abs(), neighbors)
}

pub fn link_points(points: [(F64, F64)], neighbors: NeighborCount = default_neighbors) -> Network {
  link_by_distance(points, (a, b) => (a.0 - b.0).hypot(a.1 - b.1), neighbors)
}

// The items that each link joins.
pub fn pairs(network: Network) -> List<(Int, Int)> { network.links.map(link => (link.a, link.b)) }

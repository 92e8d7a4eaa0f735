// Measures where finished groups touch.
import ./cut { Cut }
import ./network { Link, Network }
import ./partition { Partition }

// All the links between two groups, of which the lower-numbered is first. The cut's volumes count
// all the links that each group has, including those to other groups.
pub data Boundary { groups: (Size, Size), cut: Cut }

// A boundary for each pair of groups that are linked, weakest first.
pub fn boundaries(network: Network, groups: Partition) -> List<Boundary> {
  require groups.labels.size == network.item_count

  var weights = Map<(Size, Size), Int>(), volumes = List.filled(groups.count, 0)
  for link in network.links {
    (a, b) = (groups.labels[link.a], groups.labels[link.b])
    volumes[a] += link.weight
    volumes[b] += link.weight
    if a != b {
      weights.get_or_insert((min(a, b), max(a, b)), 0) += link.weight
    }
  }

  var found = weights.map((pair, weight) => {
    Boundary { groups: pair, cut: Cut { weight, volumes: (volumes[pair.0], volumes[pair.1]) } }
  })

  found.sort_with((a, b) => a.cut.is_weaker_than(b.cut))
  found
}

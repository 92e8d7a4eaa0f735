// Measures where finished groups touch.
import ./cut { Cut }
import ./network { Link, Network }
import ./partition { Partition }

// All the links between two groups, of which the lower-numbered is first. The cut's volumes count
// all the links that each group has, including those to other groups.
pub data Boundary { groups: (Size, Size), cut: Cut }

// A boundary for each pair of groups that are linked, weakest first.
pub fn boundaries(network: Network, groups: Partition) -> List<Boundary> {
  require groups.labels.size == network.item_count

  claim are_boundaries_of(result, network.links, groups.labels)

  var weights = Map<(Size, Size), Int>(), volumes = List.filled(groups.count, 0)
  for at, link in network.links {
    invariant every pair, _ in weights { pair.0 < pair.1 }
    invariant every pair: (Size, Size) {
      if pair.0 < pair.1 {
        (weights.get(pair) else 0) == weight_between(network.links[..at], groups.labels, pair)
      }
    }

    invariant every done in network.links[..at] {
      groups.labels[done.a] == groups.labels[done.b]
        or weights.has(in_order(groups.labels[done.a], groups.labels[done.b]))
    }

    (a, b) = (groups.labels[link.a], groups.labels[link.b])
    volumes[a] += link.weight
    volumes[b] += link.weight
    if a != b { weights.get_or_insert(in_order(a, b), 0) += link.weight }
  }

  var found = weights.map((pair, weight) => {
    Boundary { groups: pair, cut: Cut { weight, volumes: (volumes[pair.0], volumes[pair.1]) } }
  })

  found.sort_with((a, b) => a.cut.is_weaker_than(b.cut))
  found
}

fn in_order(a: Size, b: Size) -> (Size, Size) { (min(a, b), max(a, b)) }

// Whether each boundary weighs what its links do, and every link between groups is in a boundary.
pub spec fn are_boundaries_of(found: [Boundary], links: [Link], labels: [Size]) -> Bool {
  (every each in found {
    each.cut.weight == weight_between(links, labels, each.groups)
  })
    and every link in links {
      labels.get(link.a) == labels.get(link.b)
        or found.any(each => joins(link, labels, each.groups))
    }
}

spec fn joins(link: Link, labels: [Size], pair: (Size, Size)) -> Bool {
  (a, b) = (labels.get(link.a), labels.get(link.b))
  (a == pair.0 and b == pair.1) or (a == pair.1 and b == pair.0)
}

spec fn weight_between(links: [Link], labels: [Size], pair: (Size, Size)) -> Int {
  links.sum(link => if joins(link, labels, pair) { Int(link.weight) } else { 0 })
}

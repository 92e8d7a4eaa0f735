// Measures where finished groups touch.
import ./cut { Cut }
import ./network { Link, Network }
import ./partition { Partition }

// All the links between two groups, of which the lower-numbered is first. The cut's volumes count
// all the links that each group has, including those to other groups.
pub data Boundary { groups: (Size, Size), cut: Cut }

// A boundary for each pair of groups that are linked, weakest first.
pub fn boundaries(network: Network, groups: Partition) -> List<Boundary> {
  require groups.labels.size == network.item_count

  claim are_boundaries_of(result, network.links, groups.labels)

  var weights = Map<(Size, Size), Int>(), volumes = List.filled(groups.count, 0)
  for at, link in network.links {
    invariant every pair, weight in weights { pair.0 < pair.1 and weight > 0 }
    invariant every group, volume in volumes {
      volume == volume_of(network.links[..at], groups.labels, group)
    }

    invariant every pair: (Size, Size) {
      if pair.0 < pair.1 {
        (weights.get(pair) else 0) == weight_between(network.links[..at], groups.labels, pair)
      }
    }

    invariant every done in network.links[..at] {
      groups.labels[done.a] == groups.labels[done.b]
        or weights.has(in_order(groups.labels[done.a], groups.labels[done.b]))
    }

    (a, b) = (groups.labels[link.a], groups.labels[link.b])
    volumes[a] += link.weight
    volumes[b] += link.weight
    if a != b { weights.get_or_insert(in_order(a, b), 0) += link.weight }
  }

  var found = weights.map((pair, weight) => {
    Boundary { groups: pair, cut: Cut { weight, volumes: (volumes[pair.0], volumes[pair.1]) } }
  })

  sort_weakest_first(edit found)
  found
}

fn sort_weakest_first(edit found: [Boundary]) {
  claim is_permutation(found, old found)
  claim every later in 0..found.size {
    every earlier in 0..later { found[earlier].cut.conducts_no_more_than(found[later].cut) }
  }

  found.sort_with((a, b) => a.cut.is_weaker_than(b.cut))
}

fn in_order(a: Size, b: Size) -> (Size, Size) { (min(a, b), max(a, b)) }

// Whether there's one true boundary for each pair of linked groups and no other, weakest first.
pub spec fn are_boundaries_of(found: [Boundary], links: [Link], labels: [Size]) -> Bool {
  (every each in found { each.is_true_of(links, labels) })
    and (every link in links {
      labels.get(link.a) == labels.get(link.b)
        or found.any(each => joins(link, labels, each.groups))
    })
    and found.all_distinct(each => each.groups)
    and every later in 0..found.size {
      every earlier in 0..later { found[earlier].cut.conducts_no_more_than(found[later].cut) }
    }
}

spec fn Boundary.is_true_of(self, links: [Link], labels: [Size]) -> Bool {
  @groups.0 < @groups.1
    and @cut.weight > 0
    and @cut.weight == weight_between(links, labels, @groups)
    and @cut.volumes.0 == volume_of(links, labels, @groups.0)
    and @cut.volumes.1 == volume_of(links, labels, @groups.1)
}

spec fn joins(link: Link, labels: [Size], pair: (Size, Size)) -> Bool {
  (a, b) = (labels.get(link.a), labels.get(link.b))
  (a == pair.0 and b == pair.1) or (a == pair.1 and b == pair.0)
}

spec fn weight_between(links: [Link], labels: [Size], pair: (Size, Size)) -> Int {
  links.sum(link => if joins(link, labels, pair) { Int(link.weight) } else { 0 })
}

spec fn volume_of(links: [Link], labels: [Size], group: Size) -> Int {
  links.sum(link => ends_in(link, labels, group) * link.weight)
}

spec fn ends_in(link: Link, labels: [Size], group: Size) -> Int {
  Int(labels.get(link.a) == group) + Int(labels.get(link.b) == group)
}

pub proof fn uncut_groups_have_no_boundary(found: [Boundary], network: Network, labels: [Size]) {
  require are_boundaries_of(found, network.links, labels), network.is_uncut_by(labels)

  claim found.size == 0
}

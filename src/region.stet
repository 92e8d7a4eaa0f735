// Some of a network's items, with the links among them.
part region_proofs

import ./network { Link, Network }
import ./partition { Partition, are_sets_of, is_rising }

// `network` numbers the items from 0, and `members` has their numbers in the whole network.
pub type Region { pub readonly members: List<Size>, pub readonly network: Network }
  claim @network.item_count == @members.size

pub fn Region.whole(network: Network) -> Region {
  claim result.is_part_of(network)
  claim every item, member in result.members { member == item }

  members = List<Size>.filled_by(network.item_count, item => item)
  proof all_items_keep_all_links(network.links, members)
  Region { members, network }
}

// A region for each set in a partition of this one's items. The links between sets are left out.
pub fn Region.divide(self, partition: Partition) -> List<Region> {
  require partition.labels.size == @members.size

  claim every whole: Network {
    if @is_part_of(whole) {
      every region in result { region.is_part_of(whole) }
    }
  }

  claim every label, region in result {
    every member in region.members {
      any item, original in @members { original == member and partition.labels[item] == label }
    }
  }

  sets = partition.sets()
  links = links_by_set(@network, partition.labels, sets)
  List.filled_by(sets.size, label => @narrowed(sets[label], links[label]))
}

// The links within each set, with their ends renumbered to their places in it.
fn links_by_set(network: Network, labels: [Size], sets: [List<Size>]) -> List<List<Link>> {
  require labels.size == network.item_count
  proved require are_sets_of(sets, labels)

  claim result.size == sets.size
  claim every label, set in sets { result[label] == links_among(network.links, set) }

  places =
    List.filled_by(labels.size, item => sets[labels[item]].partition_point(other => other < item))
  prove every item, place in places {
    place < sets[labels[item]].size and sets[labels[item]][place] == item
  }

  var links = List.filled(sets.size, List<Link>())
  for at, link in network.links {
    invariant every label, set in sets { links[label] == links_among(network.links[..at], set) }

    if labels[link.a] == labels[link.b] {
      links[labels[link.a]].push(Link { a: places[link.a], b: places[link.b], weight: link.weight })
    }
  }

  links
}

// The region of some of this one's items, given the links among them.
fn Region.narrowed(self, items: [Size], links: [Link]) -> Region {
  proved require is_rising(items) and items.all(item => item < @members.size)
  proved require links == links_among(@network.links, items)

  claim result.members == items.map(item => @members[item])
  claim every whole: Network {
    if @is_part_of(whole) { result.is_part_of(whole) }
  }

  members = items.map(item => @members[item])
  proof links_among_join_items(@network.links, items)
  prove every whole: Network {
    if @is_part_of(whole) { links == links_among(whole.links, members) }
  } by {
    narrowing_twice(whole.links, @members, items, members)
  }

  network = Network.new(items.size, links) catch _ { panic("a link leaves its region") }
  Region { members, network }
}

// Whether the region has exactly the links that the whole network has among its members.
pub spec fn Region.is_part_of(self, whole: Network) -> Bool {
  is_rising(@members) and @network.links == links_among(whole.links, @members)
}

// The links with both ends in `members`, with each end renumbered to its place there.
pub spec fn links_among(links: [Link], members: [Size]) -> [Link] {
  link = links.last() else return []
  links_among(links[..links.size - 1], members) + renumbered(link, members)
}

spec fn renumbered(link: Link, members: [Size]) -> [Link] {
  (a, b) = (place_of(members, link.a), place_of(members, link.b))
  if 0 <= a <= Int.max_value() and 0 <= b <= Int.max_value() {
    [Link { a, b, weight: link.weight }]
  } else {
    []
  }
}

spec fn place_of(members: [Size], item: Int) -> Int {
  members.find_where(member => member == item) else -1
}

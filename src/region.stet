// Some of a network's items, with the links among them.
part region_proofs

import ./network { Link, Network }
import ./partition { Partition, are_sets_of, is_rising }

// `network` numbers the items from 0, and `members` has their numbers in the whole network.
pub type Region { pub readonly members: List<Size>, pub readonly network: Network }
  claim @network.item_count == @members.size

pub fn Region.whole(network: Network) -> Region {
  claim result.is_part_of(network) and result.has_all_copies(network)
  claim every item, member in result.members { member == item }

  members = List<Size>.filled_by(network.item_count, item => item)
  proof all_items_keep_all_links(network.links, members)
  prove every link in network.duplicate_links {
    members[link.a] == link.a and members[link.b] == link.b
  }

  Region { members, network }
}

// A region for each set in a partition of this one's items. The links between sets are left out.
pub fn Region.divide(self, partition: Partition) -> List<Region> {
  require partition.labels.size == @members.size

  claim every whole: Network {
    if @is_part_of(whole) {
      every region in result { region.is_part_of(whole) }
    }
  }

  claim every whole: Network {
    if @has_all_copies(whole) and @network.keeps_duplicates(partition.labels) {
      every region in result { region.has_all_copies(whole) }
    }
  }

  claim if is_rising(@members) { are_disjoint(result) }
  claim if is_rising(@members) {
    every label, region in result {
      every item, member in @members {
        region.members.has(member) == (partition.labels[item] == label)
      }
    }
  }

  claim every label, region in result {
    every member in region.members {
      any item, original in @members { original == member and partition.labels[item] == label }
    }
  }

  sets = partition.sets()
  links = links_by_set(@network.links, partition.labels, sets)
  duplicate_links = links_by_set(@network.duplicate_links, partition.labels, sets)
  List.filled_by(sets.size, label => @narrowed(sets[label], links[label], duplicate_links[label]))
}

// The region of some of this one's items.
pub fn Region.only(self, items: [Size]) -> Region {
  proved require is_rising(items) and items.all(item => item < @members.size)

  claim result.members == items.map(item => @members[item])
  claim every whole: Network {
    if @is_part_of(whole) { result.is_part_of(whole) }
  }

  claim every whole: Network {
    if @has_all_copies(whole) and is_closed(items, @network.duplicate_links) {
      result.has_all_copies(whole)
    }
  }

  links = links_within(@network.links, items, @members.size)
  @narrowed(items, links, links_within(@network.duplicate_links, items, @members.size))
}

// The links among some items, with their ends renumbered to their places among those.
fn links_within(all_links: [Link], items: [Size], item_count: Size) -> List<Link> {
  proved require is_rising(items)

  claim result == links_among(all_links, items)

  var places = List<Size?>.filled(item_count, none)
  for place, item in items {
    invariant every other, known in places {
      if known is some(at) {
        at < place and items[at] == other
      } else {
        not items[..place].has(other)
      }
    }

    places[item] = place
  }

  var links = List<Link>()
  for link in all_links {
    if places[link.a] is some(a) and places[link.b] is some(b) {
      links.push(Link { a, b, weight: link.weight })
    }
  }

  links
}

// The links within each set, with their ends renumbered to their places in it.
fn links_by_set(all_links: [Link], labels: [Size], sets: [List<Size>]) -> List<List<Link>> {
  proved require all_links.all(link => link.is_within(labels.size))
  proved require are_sets_of(sets, labels)

  claim result.size == sets.size
  claim every label, set in sets { result[label] == links_among(all_links, set) }

  places =
    List.filled_by(labels.size, item => sets[labels[item]].partition_point(other => other < item))
  prove every item, place in places {
    place < sets[labels[item]].size and sets[labels[item]][place] == item
  }

  var links = List.filled(sets.size, List<Link>())
  for at, link in all_links {
    invariant every label, set in sets { links[label] == links_among(all_links[..at], set) }

    if labels[link.a] == labels[link.b] {
      links[labels[link.a]].push(Link { a: places[link.a], b: places[link.b], weight: link.weight })
    }
  }

  links
}

// The region of some of this one's items, given the links among them.
fn Region.narrowed(self, items: [Size], links: [Link], duplicate_links: [Link]) -> Region {
  proved require is_rising(items) and items.all(item => item < @members.size)
  proved require links == links_among(@network.links, items)
  proved require duplicate_links == links_among(@network.duplicate_links, items)

  claim result.members == items.map(item => @members[item])
  claim every whole: Network {
    if @is_part_of(whole) { result.is_part_of(whole) }
  }

  claim every whole: Network {
    if @has_all_copies(whole) and is_closed(items, @network.duplicate_links) {
      result.has_all_copies(whole)
    }
  }

  members = items.map(item => @members[item])
  proof links_among_join_items(@network.links, items)
  prove every whole: Network {
    if @is_part_of(whole) { links == links_among(whole.links, members) }
  } by {
    narrowing_twice(whole.links, @members, items, members)
  }

  proof fewer_links_keep_fewer(@network.duplicate_links, @network.links, items)
  prove every whole: Network {
    if @has_all_copies(whole) and is_closed(items, @network.duplicate_links) {
      duplicate_links == links_among(whole.duplicate_links, members)
        and is_closed(members, whole.duplicate_links)
    }
  } by {
    narrowing_twice(whole.duplicate_links, @members, items, members)
    narrowing_stays_closed(whole.duplicate_links, @members, items, members)
  }

  var network = Network.new(items.size, links) catch _ { panic("a link leaves its region") }
  network.mark_duplicates(duplicate_links)
  Region { members, network }
}

// The same members and links, with each copy taken as a distinct item.
pub fn Region.with_copies_distinct(self) -> Region {
  claim result.members == @members and result.network.links == @network.links

  var network = @network
  network.mark_duplicates([])
  Region { members: @members, network }
}

// Whether the region has exactly the links that the whole network has among its members.
pub spec fn Region.is_part_of(self, whole: Network) -> Bool {
  is_rising(@members) and @network.links == links_among(whole.links, @members)
}

// Whether the region has every copy of each of its members, and knows them to be copies.
pub spec fn Region.has_all_copies(self, whole: Network) -> Bool {
  opaque
  is_rising(@members)
    and is_closed(@members, whole.duplicate_links)
    and @network.duplicate_links == links_among(whole.duplicate_links, @members)
}

pub spec fn are_disjoint(regions: [Region]) -> Bool {
  every j in 0..regions.size {
    every i in 0..j {
      every item in regions[i].members { not regions[j].members.has(item) }
    }
  }
}

// Whether no link leads out of `members`.
pub spec fn is_closed(members: [Size], links: [Link]) -> Bool {
  every link in links {
    (place_of(members, link.a) >= 0) == (place_of(members, link.b) >= 0)
  }
}

// The links with both ends in `members`, with each end renumbered to its place there.
pub spec fn links_among(links: [Link], members: [Size]) -> [Link] {
  link = links.last() else return []
  links_among(links[..links.size - 1], members) + renumbered(link, members)
}

spec fn renumbered(link: Link, members: [Size]) -> [Link] {
  (a, b) = (place_of(members, link.a), place_of(members, link.b))
  if 0 <= a <= Int.max_value() and 0 <= b <= Int.max_value() {
    [Link { a, b, weight: link.weight }]
  } else {
    []
  }
}

spec fn place_of(members: [Size], item: Int) -> Int {
  members.find_where(member => member == item) else -1
}

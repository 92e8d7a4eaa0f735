// Some of a network's items, with the links among them.
import ./network { Link, Network }
import ./partition { Partition }

// `network` numbers the items from 0, and `members` has their numbers in the whole network.
pub type Region { pub readonly members: List<Size>, pub readonly network: Network }

pub fn Region.whole(take network: Network) -> Region {
  Region { members: List<Size>.filled_by(network.item_count, item => item), network }
}

// A region for each set in a partition of this one's items. The links between sets are left out.
pub fn Region.divide(self, partition: Partition) -> List<Region> {
  require partition.labels.size == @members.size

  labels = partition.labels
  var members = List.filled(partition.count, List<Size>()), places = List<Size>()
  for item, label in labels {
    places.push(members[label].size)
    members[label].push(@members[item])
  }

  var links = List.filled(partition.count, List<Link>())
  for link in @network.links {
    if labels[link.a] == labels[link.b] {
      links[labels[link.a]].push(Link { a: places[link.a], b: places[link.b], weight: link.weight })
    }
  }

  List.filled_by(partition.count, label => Region.new(members[label], links[label]))
}

fn Region.new(take members: List<Size>, links: [Link]) -> Region {
  network = Network.new(members.size, links) catch _ { panic("a link leaves its region") }
  Region { members, network }
}

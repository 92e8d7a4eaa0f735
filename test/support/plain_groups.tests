// Slow and obvious ways to measure groups of items, for tests to compare with.
import spectral { Link, Network }
import ./samples { network_of }

// The links among the members, which it numbers from 0.
pub fn network_among(network: Network, members: [Size]) -> Network {
  network_of(members.size, network.links.filter_map(link => {
    Link { ..link, a: try members.find(link.a), b: try members.find(link.b) }
  }))
}

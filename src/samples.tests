// Networks that several modules' tests share.
import ./network { Link, Network }

// Few items, so that generated links often meet or repeat.
pub type SmallCount = Int where 1 <= it <= 12
pub type RawLink = (u8, u8, u32)

pub fn small_network(item_count: SmallCount, links: [RawLink]) -> Network {
  network_of(item_count, links.map(((a, b, weight)) => {
    Link { a: Int(a) % item_count, b: Int(b) % item_count, weight }
  }))
}

pub fn network_of(item_count: Size, links: [Link]) -> Network {
  Network.new(item_count, links) catch e { panic("{e}") }
}

// A row of items, with these weights between each and the next.
pub fn chain(weights: [u32]) -> Network {
  network_of(weights.size + 1, List.filled_by(weights.size, a => Link {
    a,
    b: a + 1,
    weight: weights[a],
  }))
}

// Every item is linked to every other, with a weight of 1.
pub fn clique(size: Size) -> Network {
  var links = List<Link>()
  for b in 0..size {
    for a in 0..b { links.push(Link { a, b, weight: 1 }) }
  }

  network_of(size, links)
}

pub fn ring(size: Size) -> Network {
  network_of(size, List.filled_by(size, a => Link { a, b: (a + 1) % size, weight: 1 }))
}

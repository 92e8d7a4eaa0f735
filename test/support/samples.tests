// Networks that several modules' tests share.
import random
import ../../src/network { Link, Network }

// Few items, so that generated links often meet or repeat.
pub type SmallCount = Int where 1 <= it <= 12
pub type RawLink = (u8, u8, u32)

pub fn small_network(item_count: SmallCount, links: [RawLink]) -> Network {
  network_of(item_count, links.map(((a, b, weight)) => {
    Link { a: Int(a) % item_count, b: Int(b) % item_count, weight }
  }))
}

pub fn network_of(item_count: Size, links: [Link]) -> Network {
  Network.new(item_count, links) catch e { panic("{e}") }
}

// A row of items, with these weights between each and the next.
pub fn chain(weights: [u32]) -> Network {
  network_of(weights.size + 1, List.filled_by(weights.size, a => Link {
    a,
    b: a + 1,
    weight: weights[a],
  }))
}

// Every item is linked to every other, with a weight of 1.
pub fn clique(size: Size) -> Network {
  var links = List<Link>()
  for b in 0..size {
    for a in 0..b { links.push(Link { a, b, weight: 1 }) }
  }

  network_of(size, links)
}

pub fn ring(size: Size) -> Network {
  network_of(size, List.filled_by(size, a => Link { a, b: (a + 1) % size, weight: 1 }))
}

pub type LargerCount = Int where 13 <= it <= 60

// With more than about 20 items, the solver can no longer search the whole space at once.
pub type Layout =
  | blocks     // Five groups, with a few faint links between them.
  | scattered  // Links at random, which may leave pieces.
  | tree
  | twins  // Equal chains that hang from one item, so that eigenvalues repeat.
  | grid   // Its links are equal, so that values and cuts tie.
  // Clumps, with leaves that hang from the items between them, so that cuts leave pieces.
  | bridged

pub fn Layout.network(self, size: LargerCount, edit rng: random.Rng) -> Network {
  var links = List<Link>()
  width = 2 + rng.below(6)
  for b in 1..Int(size) {
    match self {
      :blocks => for a in 0..b {
        (odds, weight) = if a % 5 == b % 5 { (2, 1000) } else { (40, 1 + rng.below(100)) }
        if rng.below(odds) == 0 { links.push(Link { a, b, weight: u32(weight) }) }
      }
      :scattered => for _ in 0..rng.below(width) {
        links.push(Link { a: rng.below(size), b, weight: any_weight(edit rng) })
      }
      :tree => links.push(Link { a: rng.below(b), b, weight: any_weight(edit rng) })
      :twins => links.push(Link { a: max(b - width, 0), b, weight: if b > width { 99 } else { 1 } })
      :grid => {
        if b % width > 0 { links.push(Link { a: b - 1, b, weight: 1 }) }
        if b >= width { links.push(Link { a: b - width, b, weight: 1 }) }
      }
      :bridged => if b < size / 2 {
        for a in b - b % 4..b { links.push(Link { a, b, weight: 100 }) }
      } else if b < size * 3 / 4 {
        for _ in 0..2 {
          links.push(Link { a: rng.below(size / 2), b, weight: u32(30 + rng.below(40)) })
        }
      } else {
        links.push(Link { a: size / 2 + rng.below(b - size / 2), b, weight: u32(1 + rng.below(4)) })
      }
    }
  }

  network_of(size, links)
}

// Each power of two is as likely as the next.
fn any_weight(edit rng: random.Rng) -> u32 { u32.max_value() >> rng.below(32) }

// Items and networks that several files of tests share.
import math { tau }
import random
import spectral { Link, Network }
import ./links { clump, clumps_of, link, link_points }

// Few items, so that generated links often meet or repeat.
pub type SmallCount = Int where 1 <= it <= 12
pub type FewItems = Int where 1 <= it <= 8
pub type RawLink = (u8, u8, u32)

pub fn small_network(item_count: SmallCount, links: [RawLink]) -> Network {
  network_of(item_count, links.map(((a, b, weight)) => {
    Link { a: Int(a) % item_count, b: Int(b) % item_count, weight }
  }))
}

pub fn network_of(item_count: Size, links: [Link]) -> Network {
  Network.new(item_count, links) catch e { panic("{e}") }
}

// A row of items, with these weights between each and the next.
pub fn chain(weights: [u32]) -> Network {
  network_of(weights.size + 1, List.filled_by(weights.size, a => Link {
    a,
    b: a + 1,
    weight: weights[a],
  }))
}

// Every item is linked to every other, with a weight of 1.
pub fn clique(size: Size) -> Network { network_of(size, clump(0, size - 1, 1)) }

pub fn ring(size: Size) -> Network {
  network_of(size, List.filled_by(size, a => Link { a, b: (a + 1) % size, weight: 1 }))
}

// Items 5 and 11 are in neither clump, and have only the links that are given.
pub fn two_clumps(more: [Link]) -> Network {
  network_of(12, clump(0, 4, 100) + clump(6, 10, 100) + more)
}

// Joins those two clumps through item 5, with this weight to each.
pub fn bridge(first: u32, second: u32) -> List<Link> { [link(4, 5, first), link(5, 6, second)] }

pub type LargerCount = Int where 13 <= it <= 60

// With more than about 20 items, the solver can no longer search the whole space at once.
pub type Layout =
  | blocks     // Five groups, with a few light links between them.
  | scattered  // Links at random, which may leave pieces.
  | tree
  | twins  // Equal chains that hang from one item, so that eigenvalues repeat.
  | grid   // Its links are equal, so that values and cuts tie.
  // Clumps, with leaves that hang from the items between them, so that cuts leave pieces.
  | bridged

pub fn Layout.network(self, size: LargerCount, edit rng: random.Rng) -> Network {
  var links = if self is :bridged { clumps_of(4, size / 2, 100) } else { List<Link>() }
  width = 2 + rng.below(6)
  for b in 1..Int(size) {
    match self {
      :blocks => for a in 0..b {
        (odds, weight) = if a % 5 == b % 5 { (2, 1000) } else { (40, 1 + rng.below(100)) }
        if rng.below(odds) == 0 { links.push(Link { a, b, weight: u32(weight) }) }
      }
      :scattered => for _ in 0..rng.below(width) {
        links.push(Link { a: rng.below(size), b, weight: any_weight(edit rng) })
      }
      :tree => links.push(Link { a: rng.below(b), b, weight: any_weight(edit rng) })
      :twins => links.push(Link { a: max(b - width, 0), b, weight: if b > width { 99 } else { 1 } })
      :grid => {
        if b % width > 0 { links.push(Link { a: b - 1, b, weight: 1 }) }
        if b >= width { links.push(Link { a: b - width, b, weight: 1 }) }
      }
      :bridged => if size / 2 <= b < size * 3 / 4 {
        for _ in 0..2 {
          links.push(Link { a: rng.below(size / 2), b, weight: u32(30 + rng.below(40)) })
        }
      } else if b >= size * 3 / 4 {
        links.push(Link { a: size / 2 + rng.below(b - size / 2), b, weight: u32(1 + rng.below(4)) })
      }
    }
  }

  network_of(size, links)
}

// Each power of two is as likely as the next.
fn any_weight(edit rng: random.Rng) -> u32 { u32.max_value() >> rng.below(32) }

pub fn range(first: Size, last: Size) -> List<Size> {
  List.filled_by(last + 1 - first, i => first + i)
}

fn circle(radius: F64, size: Size) -> List<(F64, F64)> {
  List.filled_by(size, i => {
    angle = tau * F64(i) / F64(size)
    (radius * angle.cos(), radius * angle.sin())
  })
}

pub fn rings_after_three_strays(more: [(F64, F64)] = []) -> Network {
  far = [(50.0, 0.0), (50.0, 0.1), (50.1, 0.0)]
  link_points(far[..] + circle(1.0, 80) + circle(2.0, 60) + more)
}

// Clumps of points, with scatter around them and some copies.
pub fn noisy_points(size: LargerCount, edit rng: random.Rng) -> List<(F64, F64)> {
  places = List.filled_by(size, i => {
    spread = if rng.below(5) == 0 { 40.0 } else { 1.0 }
    (30.0 * F64(i % 4) + spread * rng.normal(), spread * rng.normal())
  })

  var points = places + List.filled_by(rng.below(size), _ => places[rng.below(1 + rng.below(size))])
  rng.shuffle(edit points)
  points
}

// So many copies of each value in turn.
pub fn runs<T: Plain>(sizes: [Size], values: [T]) -> List<T> {
  var items = List<T>()
  for i, size in sizes { items.grow_by(size, values[i]) }
  items
}

// There are few of these, so that drawn ones often repeat. Islands are infinitely far apart.
pub data Spot { island: Bool, step: SmallCount }

pub fn Spot.distance(self, other: Spot) -> F64 {
  if @island != other.island { return F64.infinity() }
  F64(@step.pow(3) - other.step.pow(3)).abs() / 100.0
}

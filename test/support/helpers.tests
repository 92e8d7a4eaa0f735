// Networks that the tests of setting strays aside and of placing them share.
import math { tau }
import random
import spectral { Link, Network }
import ./samples { LargerCount }

// A link between each pair of the items from `first` to `last`.
pub fn clump(first: Int, last: Int, weight: u32) -> List<Link> {
  var links = List<Link>()
  for b in first..=last {
    for a in first..b { links.push(Link { a, b, weight }) }
  }

  links
}

pub fn link(a: Int, b: Int, weight: u32) -> Link { Link { a, b, weight } }

pub fn range(first: Size, last: Size) -> List<Size> {
  List.filled_by(last + 1 - first, i => first + i)
}

fn circle(radius: F64, size: Size) -> List<(F64, F64)> {
  List.filled_by(size, i => {
    angle = tau * F64(i) / F64(size)
    (radius * angle.cos(), radius * angle.sin())
  })
}

pub fn link_points(points: [(F64, F64)], neighbors: spectral.NeighborCount = 10) -> Network {
  spectral.link_by_distance(points, (a, b) => (a.0 - b.0).hypot(a.1 - b.1), neighbors)
}

pub fn rings_after_three_strays(more: [(F64, F64)] = []) -> Network {
  far = [(50.0, 0.0), (50.0, 0.1), (50.1, 0.0)]
  link_points(far[..] + circle(1.0, 80) + circle(2.0, 60) + more)
}

// Clumps of points, with scatter around them and some copies.
pub fn noisy_points(size: LargerCount, edit rng: random.Rng) -> List<(F64, F64)> {
  places = List.filled_by(size, i => {
    spread = if rng.below(5) == 0 { 40.0 } else { 1.0 }
    (30.0 * F64(i % 4) + spread * rng.normal(), spread * rng.normal())
  })

  var points = places + List.filled_by(rng.below(size), _ => places[rng.below(1 + rng.below(size))])
  rng.shuffle(edit points)
  points
}

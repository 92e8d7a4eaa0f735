// Made-up points whose true groups are known, for the demo, the tests and the benchmark.
import math { pi, tau }
import random

pub data Point { x: F64, y: F64, group: Size }

pub table Shape | group_count: Size | noise: F64 {
  rings         | 3                 | 0.035
  moons         | 2                 | 0.04
  spirals       | 2                 | 0.018
  uneven_blobs  | 3                 | 0.02
  cloud         | 1                 | 0.3
}

pub fn distance(a: Point, b: Point) -> F64 {
  (dx, dy) = (a.x - b.x, a.y - b.y)
  (dx * dx + dy * dy).sqrt()
}

// The points lie roughly between -1 and 1 on both axes.
pub fn Shape.points(self, count: Size, seed: Int) -> List<Point> {
  var rng = random.new(seed)
  List.filled_by(count, i => {
    group = i % @group_count
    (x, y) = @place(group, F64(i) / F64(count))
    Point { x: x + @noise * rng.normal(), y: y + @noise * rng.normal(), group }
  })
}

// Where a point would be with no noise. `along` runs from 0 to 1 through its group.
fn Shape.place(self, group: Size, along: F64) -> (F64, F64) {
  match self {
    :rings => polar(0.2 + 0.35 * F64(group), tau * along)
    :moons => {
      (x, y) = polar(0.65, pi * along)
      if group == 0 { (x - 0.32, y - 0.16) } else { (0.32 - x, 0.16 - y) }
    }
    :spirals => {
      radius = (0.02 + 0.9 * along).sqrt()
      polar(radius, 1.6 * tau * radius + pi * F64(group))
    }
    :uneven_blobs => {
      (center_x, center_y, radius) =
        [(-0.3, 0.0, 0.65), (0.55, 0.2, 0.1), (0.55, -0.15, 0.15)][group]
      (x, y) = polar(radius * along.sqrt(), 1e4 * along)
      (center_x + x, center_y + y)
    }
    :cloud => (0.0, 0.0)
  }
}

fn polar(radius: F64, angle: F64) -> (F64, F64) { (radius * angle.cos(), radius * angle.sin()) }

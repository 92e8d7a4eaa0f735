// A slow and obvious way to link items, from a table of all pairs, for tests to compare with.
import random
import spectral { Link, NeighborCount }
import ./samples { SmallCount }

// The distances between up to 24 items. They needn't agree with each other, and often tie.
pub data Table { size: Size, distances: List<F64> }

pub fn Table.drawn(edit rng: random.Rng) -> Table {
  (size, odds_of_copy) = (rng.below(25), 2 + rng.below(30))
  distances = List.filled_by(size * size, _ => {
    if rng.below(odds_of_copy) == 0 { return 0.0 }
    [0.5, 1.0, 1.5, 2.0, 3.0, 7.0, 40.0, F64.infinity()][rng.below(8)]
  })

  Table { size, distances }
}

pub fn Table.distance(self, a: Size, b: Size) -> F64 { @distances[min(a, b) * @size + max(a, b)] }

// The latest earlier item that each is the same as, leaving out copies, or else the item itself.
pub fn Table.originals(self) -> List<Size> {
  var originals = List<Size>()
  for b in 0..@size {
    same = List.filled_by(b, a => a).filter(a => originals[a] == a and @distance(a, b) == 0.0)
    originals.push(same.last() else b)
  }

  originals
}

// Follows the rules in README.md and NOTES.md, one at a time.
pub fn Table.plain_links(self, limit: NeighborCount) -> List<Link> {
  originals = @originals()
  distinct = Set.of(originals).keys()
  nearest = originals.map(a => {
    others = distinct.filter(b => b != a and @distance(a, b).is_finite())
    copy others.sorted_by(b => @distance(a, b)).first_items(limit)
  })

  with_copies = nearest.map(own => own.flat_map(b => originals.filter(original => original == b)))
  full = List.filled_by(@size, item => {
    nearest[item].get(max(nearest[item].size / 2, 1) - 1).map(b => @distance(originals[item], b))
      else 0.0
  })

  short = List.filled_by(@size, item => {
    distances = with_copies[item].map(b => @distance(originals[item], b))
    distances.first_where(reach => {
      reach < full[item]
        and distances.count(other => other <= reach) >= nearest[item].size / 2
        and not distances.any(other => reach < other < 4.0 * reach)
    }) else full[item]
  })

  spacings = List.filled_by(@size, item => {
    tight = with_copies[item].count(b => short[b] <= full[item] / 4.0)
    if F64(tight) >= 0.75 * F64(with_copies[item].size) { short[item] } else { full[item] }
  })

  var links = List<Link>()
  for a in 0..@size {
    for b in a + 1..@size {
      if originals[b] == a {
        links.push(Link { a, b, weight: 1_000_000_000 })
      } else if nearest[a].has(b) or nearest[b].has(a) {
        distance = @distance(originals[a], originals[b])
        weight = 1e9 * (-distance * distance / (spacings[a] * spacings[b])).exp()
        links.push(Link { a, b, weight: u32(weight.round().to_int_clamped(1, 1_000_000_000)) })
      }
    }
  }

  links
}

// The similarities of up to 12 items, on both sides of each edge. They needn't agree with each
// other, and an item's with itself needn't be in range.
pub data Similarities { size: Size, values: List<F64> }

pub fn Similarities.drawn(size: SmallCount, edit rng: random.Rng) -> Similarities {
  apart: List<F64> = [-0.5, 0.3, 0.9, 0.99998, F64(0.99999).nextafter(0.0)]
  nearly_one = [0.99999, 0.999999, F64(0.999999).nextafter(1.0), 1.0 - 1.001e-12]
  in_range = apart + nearly_one + [1.0 - 1e-12, 1.0, 1.00001]
  anything = in_range + [0.0, 7.0, F64.nan()]

  // One value is drawn far more often than the rest, so that pairs often match their items.
  usual = in_range[rng.below(in_range.size)]
  values = List.filled_by(size * size, at => {
    choices = if at / size == at % size { anything } else { in_range }
    if rng.below(2) == 0 { usual } else { choices[rng.below(choices.size)] }
  })

  Similarities { size, values }
}

pub fn Similarities.between(self, a: Size, b: Size) -> F64 {
  @values[min(a, b) * @size + max(a, b)]
}

pub fn Similarities.is_nearly_one(self, a: Size, b: Size) -> Bool {
  a != b and 0.99999 <= @between(a, b) < 1.0 - 1e-12
}

// Follows the rules in README.md and NOTES.md.
pub fn Similarities.plain_distance(self, a: Size, b: Size) -> F64 {
  value = @between(a, b)
  if value >= 1.0 - 1e-12 { return 0.0 }
  if value >= 0.99999 and value == @between(a, a) and value == @between(b, b) { return 0.0 }
  if value > 0.0 { (-value.ln()).sqrt() } else { F64.infinity() }
}

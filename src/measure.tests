import random
import ./linking { full_weight }
import ./partition { Partition }
import ../test/support/links { link_numbers, pairs }
import ../test/support/plain_links { Similarities, Table }
import ../test/support/samples { SmallCount }

test "items at an infinite distance, or with no similarity, aren't linked" {
  expect link_by_distance([1, 2], (_, _) => F64.infinity(), 3).links == []
  similarity = each(0.0, -0.5)
  expect link_by_similarity([1, 2], (_, _) => similarity, 3).links == []
}

test "a similarity gives the links of the distance that it stands for" {
  places = [0.0, 1.0, 3.0, 3.0, 7.5, 8.0]
  expect link_by_similarity(places, (a, b) => (-(a - b) * (a - b)).exp(), 2).links
    == link_numbers(places, 2).links
}

test "a similarity that was rounded away from 1 counts as 1" {
  similarity = each(1.0000001, 0.9999999999999998)
  expect link_by_similarity([1, 2], (_, _) => similarity, 3).links[0].weight == full_weight
}

// Links two items by their similarity, and those that each has with itself.
fn link_pair(similarity: F64, own: [F64; 2]) -> Network {
  link_by_similarity([0, 1], (a, b) => if a == b { own[a] } else { similarity }, 3)
}

test "a similarity that's further under 1 than rounding leaves it doesn't count as 1" {
  expect link_pair(1.0 - 1e-12, [1.0, 1.0]).distinct_count() == 1
  expect link_pair(1.0 - 1.001e-12, [1.0, 1.0]).distinct_count() == 2
}

test "items are only measured with themselves from 0.99999 up to what counts as 1" {
  (similarity, distinct, calls) = each((0.99999, 1, 3), (0.99998, 2, 1), (1.0, 1, 1))
  var asked = 0
  network = link_by_similarity([1, 2], (_, _) => {
    asked += 1
    similarity
  }, 3)

  expect network.distinct_count() == distinct and asked == calls
}

test "items stay distinct if either gets anything else with itself" {
  nan = F64.nan()
  own = each([1.0, 1.0], [0.0, 0.0], [nan, nan], [7.0, 7.0], [0.999999, 1.0], [1.0, 0.999999])
  expect link_pair(0.999999, own).distinct_count() == 2
}

test "a similarity may be over 1 by 0.00001, and no more" {
  expect link_by_similarity([1, 2], (_, _) => 1.00001, 3).distinct_count() == 1
  expect link_by_similarity([1, 2], (_, _) => 1.000011, 3) fails BadSimilarity { .. }
}

test "a measure that's out of range is refused" {
  (distance, similarity) = each((-1.0, 1.5), (F64.nan(), F64.nan()))
  expect link_by_distance([1, 2], (_, _) => distance, 3) fails BadDistance { a: 0, b: 1, .. }
  expect link_by_similarity([1, 2], (_, _) => similarity, 3) fails BadSimilarity { a: 0, b: 1, .. }
}

data Unmeasurable {}

fn unmeasurable(_a: Int, _b: Int) -> F64 { fail Unmeasurable {} }

expect link_by_distance([1, 2], unmeasurable, 3) fails Unmeasurable {}

// Links three items by a measure that fails if it's given one item twice.
fn link_different(highest: F64) -> Network {
  link_by_similarity([0, 1, 2], (a, b) => {
    if a == b { fail Unmeasurable {} }
    [0.5, 0.9, highest][a + b - 1]
  }, 3)
}

test "a measure's failure for an item with itself is passed on, if it has to be asked" {
  expect pairs(link_different(0.9999)) == [(0, 1), (0, 2), (1, 2)]
  expect link_different(0.999999) fails Unmeasurable {}
}

test "similarities give the links and copies that the rules do, and are only asked for as promised" (
  size: SmallCount,
  limit: SmallCount,
  seed: Int,
) {
  var rng = random.new(seed), asked = Set<(Size, Size)>()
  measure = Similarities.drawn(size, edit rng)
  items = List<Size>.filled_by(size, item => item)
  network = link_by_similarity(items, (a, b) => {
    if a == b {
      expect asked.any(((x, y)) => (x == a or y == a) and measure.is_nearly_one(x, y))
    } else {
      expect a < b and not asked.has((a, b))
      asked.add((a, b))
    }

    measure.between(a, b)
  }, limit)

  plain = Table {
    size,
    distances: items.flat_map(a => items.map(b => measure.plain_distance(a, b))),
  }

  expect network.duplicates().labels == Partition.by_key(plain.originals()).labels
  expect network.links == plain.plain_links(limit)
}

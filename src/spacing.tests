import random
import ../test/support/links { link_numbers, link_points }
import ../test/support/plain_links { Table }
import ../test/support/samples { SmallCount }

test "large groups with few distinct values have the least weight between them" {
  places = List.filled_by(60, item => F64(item / 30 * 100 + item % 3))
  for link in link_numbers(places, 10).links {
    expect (link.weight == 1) == (link.a / 30 != link.b / 30)
  }
}

test "repeating scattered points leaves the links among them as they were" (
  width: SmallCount,
  limit: SmallCount,
  seed: Int,
) {
  // Each point has a square of a grid, and is somewhere near its middle.
  var rng = random.new(seed)
  once = List.filled_by(6 * width, i => {
    (F64(i / 6) + 0.4 * rng.float(), F64(i % 6) + 0.4 * rng.float())
  })

  repeats = once.flat_map(point => List.filled(rng.below(10), point))
  expect link_points(once + repeats, limit).links.filter(link => link.b < once.size)
    == link_points(once, limit).links
}

// A table's distances seldom have the jumps that give an item its short spacing.
test "numbers in tight bunches get the links that the rules give" (limit: SmallCount, seed: Int) {
  var rng = random.new(seed)
  (bunches, width, step) = (1 + rng.below(6), 1 + rng.below(5), 5 + rng.below(20))
  places = List.filled_by(rng.below(50), _ => F64(step * rng.below(bunches) + rng.below(width)))
  distances = places.flat_map(a => places.map(b => (a - b).abs()))
  expect link_numbers(places, limit).links
    == Table { size: places.size, distances }.plain_links(limit)
}

import random
import ./network { Link }
import ../test/support/plain_strays { PlainRules }
import ../test/support/samples { LargerCount, Layout, network_of }

// If it missed anything, `set_aside_strays` would still be right, but could be very slow.
fn expect_one_cascade_is_enough(size: Size, links: [Link], edit rng: random.Rng) {
  (percentage, least_size) = (rng.below(101), 1 + rng.below(1 + rng.below(size)))
  criteria = Criteria.new(network_of(size, links), percentage, least_size)
  everything = List.filled(size, true)
  is_kept = kept_after_losing(criteria, everything, criteria.failing_among(everything))

  items = List<Size>.filled_by(size, item => item)
  expect items.filter(item => not is_kept[item])
    == PlainRules(network_of(size, links).links, items, percentage, least_size).strays()
}

test "one cascade finds every stray" (layout: Layout, size: LargerCount, seed: Int) {
  set_time_limit(120s)
  var rng = random.new(seed)
  expect_one_cascade_is_enough(size, layout.network(size, edit rng).links, edit rng)
}

// Each firm link is given in many parts, so that searches run out of budget.
test "one cascade is enough when losses break a tree into pieces" (size: LargerCount, seed: Int) {
  set_time_limit(120s)
  var rng = random.new(seed), links = List<Link>()
  for b in 1..Int(size) {
    part = Link { a: b - 1 - rng.below(min(b, 3)), b, weight: u32(100 + rng.below(100)) }
    links.grow_by(1 + rng.below(12), part)
    if rng.below(2) == 0 { links.push(Link { a: rng.below(b), b, weight: 3 }) }
  }

  expect_one_cascade_is_enough(size, links, edit rng)
}

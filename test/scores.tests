// README.md's advice for linking by a score that has no limit.
import spectral { Network }

const readme: Str = embed "../README.md"

fn advised(score: F64) -> F64 {
  if score < 0.0 { 0.0 } else { score / (1.0 + score) }
}

expect readme.contains("`if score < 0.0 \{ 0.0 } else \{ score / (1.0 + score) }`")

// Each item's score with itself is the same as the pair's.
fn link_pair(score: F64) -> Network {
  spectral.link_by_similarity([0, 1], (_, _) => advised(score))
}

test "two items stay distinct, and are only linked if their score is positive" {
  score = each(0.0, -0.5, -1.0, -2.0, -200_000.0, 3.0)
  network = link_pair(score)
  expect network.duplicates().count == 2 and network.links.size == Int(score == 3.0)
}

test "every negative score leaves two items unlinked" (drawn: F64) {
  if drawn.is_nan() { return }
  network = link_pair(-drawn.abs())
  expect network.duplicates().count == 2 and network.links == []
}

test "only a score near 100,000 or over can make two items duplicates" {
  (score, distinct) = each((1e-300, 2), (99_990.0, 2), (100_000.0, 1))
  network = link_pair(score)
  expect network.duplicates().count == distinct and network.links.size == 1
}

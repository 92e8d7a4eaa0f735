// Makes calls with large arguments, and checks that each is right and takes seconds and not
// minutes.
import random
import spectral { Network }
import ../test/support/checks { insist, promptly }
import ../test/support/links { link_points }

const clump_count = 100
const clump_size = 20

// This is several times what any call takes, so that a slow or busy machine passes too.
const patience = 45s

// The clumps lie far apart along a line.
fn link_clumps(item_count: Size, neighbors: spectral.NeighborCount) -> Network {
  var rng = random.new(1)
  places = List.filled_by(item_count, item => {
    (40.0 * F64(item / clump_size) + rng.normal(), rng.normal())
  })

  link_points(places, neighbors)
}

fn insist_promptly<E>(what: Str, is_true: fn() -> Bool fails E) fails E {
  insist(promptly(what, patience, is_true), what)
}

fn main() {
  item_count = clump_count * clump_size
  clumps = List<Size>.filled_by(item_count, item => item / clump_size)
  network = link_clumps(item_count, neighbors: 25)
  insist_promptly("a count, with a high max_groups", () => {
    spectral.suggest_count(network, max_groups: 250).count == clump_count
  })

  insist_promptly("a count, with every eigenvalue", () => {
    spectral.suggest_count(link_clumps(1000, neighbors: 25), max_groups: 1000).eigenvalues.size
      == 1000
  })

  insist_promptly("a group for each clump", () => {
    spectral.cluster(network, clump_count).labels == clumps
  })

  insist_promptly("a group for each item", () => {
    spectral.cluster(network, item_count).groups.size == item_count
  })

  insist_promptly("two groups, with every item a neighbor", () => {
    spectral.cluster(link_clumps(item_count, neighbors: item_count), 2).groups.size == 2
  })
}

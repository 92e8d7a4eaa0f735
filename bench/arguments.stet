// Makes calls with large arguments, and checks that each is right and takes seconds and not
// minutes. test/arguments.sh runs it.
import random
import spectral { Network }

const clump_count = 100
const clump_size = 20

// This is several times what any call takes, so that a slow or busy machine passes too.
const patience = 45s

// The clumps lie far apart along a line, and are too small to hold all of an item's neighbors.
fn link_clumps(neighbors: spectral.NeighborCount) -> Network {
  var rng = random.new(1)
  places = List.filled_by(clump_count * clump_size, item => {
    (40.0 * F64(item / clump_size) + rng.normal(), rng.normal())
  })

  spectral.link_by_distance(places, (a, b) => (a.0 - b.0).hypot(a.1 - b.1), neighbors)
}

fn insist_promptly<E>(what: Str, is_true: fn() -> Bool fails E) fails E {
  start = Clock.monotonic()
  if not is_true() { panic("expected {what}") }
  taken = Clock.monotonic() - start
  Log.line("{what}: {taken}")
  if taken > patience { panic("a call took too long") }
}

fn main() {
  network = link_clumps(neighbors: 25)
  insist_promptly("every clump to be counted", () => {
    spectral.suggest_count(network, max_groups: 250).count == clump_count
  })
}

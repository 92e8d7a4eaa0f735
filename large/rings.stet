// Clusters 100,000 items, which is far more than the tests' dense solver can check. The spectrum of
// this network is known, and each residual is worked out afresh from the links.
import math { tau }
import spectral { Link, Network, Split }
import ../test/support/checks { insist }

const ring_count = 2
const ring_size = 50_000

// Each ring's items are linked to the next two along it, and lightly to their like in the next
// ring.
fn stacked_rings() -> Network {
  var links = List<Link>()
  for a in 0..ring_count * ring_size {
    (ring, place) = (a / ring_size, a % ring_size)
    for step in 1..=2 {
      links.push(Link {
        a,
        b: ring * ring_size + (place + step) % ring_size,
        weight: 4_000_000_000,
      })
    }

    links.push(Link { a, b: (ring + 1) % ring_count * ring_size + place, weight: 1 })
  }

  Network.new(ring_count * ring_size, links)
}

// The eigenvalue of the pattern that turns so many times across the rings, and along each.
fn exact_eigenvalue(across: Int, along: Int) -> F64 {
  angle = tau * F64(along) / F64(ring_size)
  (4e9 * (fading(angle) + fading(2.0 * angle)) + fading(tau * F64(across) / F64(ring_count)))
    / (16e9 + 2.0)
}

fn fading(angle: F64) -> F64 { 4.0 * (angle / 2.0).sin().powi(2) }

fn true_residual(network: Network, split: Split) -> F64 {
  place_of = Map.of(List.filled_by(split.members.size, i => i), i => (Int(split.members[i]), i))
  pattern = split.mode.pattern
  var outflows = List.filled(pattern.size, 0.0), volumes = List.filled(pattern.size, 0.0)
  for link in network.links {
    a = place_of.get(link.a) else continue
    b = place_of.get(link.b) else continue
    for (from, to) in [(a, b), (b, a)] {
      outflows[from] += F64(link.weight) * (pattern[from] - pattern[to])
      volumes[from] += F64(link.weight)
    }
  }

  var squared_error = 0.0, squared_length = 0.0
  for i, volume in volumes {
    squared_error += (outflows[i] - split.mode.eigenvalue * volume * pattern[i]).powi(2) / volume
    squared_length += volume * pattern[i] * pattern[i]
  }

  (squared_error / squared_length).sqrt()
}

fn main() {
  network = stacked_rings()
  suggestion = spectral.suggest_count(network, max_groups: 4)
  insist(suggestion.count == ring_count, "a group for each ring, and not {suggestion}")
  for i, (across, along) in [(0, 0), (1, 0), (0, 1), (0, 1), (1, 1)] {
    (value, exact) = (suggestion.eigenvalues[i], exact_eigenvalue(across, along))
    insist(value.is_near(exact, 1e-6 * exact + 1e-12), "an eigenvalue of {exact}, and not {value}")
  }

  found = spectral.cluster(network, ring_count)
  rings = List<Size>.filled_by(network.item_count, item => item / ring_size)
  insist(found.labels == rings, "each ring to be a group")
  insist(
    found.boundaries.map(border => border.cut.weight) == [2 * ring_size],
    "only the light links to be cut",
  )
  for split in found.splits {
    residual = true_residual(network, split)
    insist(
      residual.is_near(split.mode.residual, 1e-14),
      "a residual of {residual}, and not {split.mode.residual}",
    )
  }
}

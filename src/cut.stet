// What it costs to divide items in two, and the best place to do that along a pattern.
part cut_proofs

import ./network { Link, Network }
import ./share { Share }

// `weight` is the total of the links between two sides. A side's volume adds up the links of each
// of its items, so a link within the side counts twice.
pub data Cut { weight: Int, volumes: (Int, Int) }

// The share of the lighter side's volume that crosses the cut, from 0 to 1. Lower is weaker.
pub fn Cut.conductance(self) -> F64 {
  share = @share()
  F64(share.part) / F64(share.whole)
}

// The conductance, with no rounding.
internal fn Cut.share(self) -> Share { Share(@weight, min(@volumes.0, @volumes.1)) }

// Compares conductances exactly.
pub fn Cut.is_weaker_than(self, other: Cut) -> Bool {
  claim result == not other.conducts_no_more_than(self)

  @share().is_less_than(other.share())
}

pub spec fn Cut.conducts_no_more_than(self, other: Cut) -> Bool {
  @weight * max(min(other.volumes.0, other.volumes.1), 1)
    <= other.weight * max(min(@volumes.0, @volumes.1), 1)
}

// The items whose pattern is at most `value` are on the first side of `cut`.
pub data Threshold { value: F64, cut: Cut }

// Finds the threshold with the least conductance, or the lowest of several that tie. `pattern` has
// a value for each item. Returns none if they're all equal.
pub fn best_threshold(network: Network, pattern: [F64]) -> Threshold? {
  require pattern.size == network.item_count, pattern.all(value => value.is_finite())

  claim if result is some(best) { is_best(best, network.links, pattern) }
  claim if result is none {
    every value in pattern { not divides(pattern, value) }
  }

  values = pattern.sorted_by(value => value)
  ranks = pattern.map(value => values.partition_point(other => other < value))
  cuts = cuts_by_rank(network, ranks)

  // Items that tie get the same rank, so cutting after a rank is cutting at its value.
  prove every j in 0..values.size {
    every i in 0..=j { values[i] <= values[j] }
  }

  prove every value in values {
    any other in pattern { other == value }
  }

  prove every rank, value in values {
    every item in 0..pattern.size { (ranks[item] <= rank) == (pattern[item] <= value) }
  }

  prove every rank, value in values { is_cut_at(cuts[rank], network.links, pattern, value) } by {
    ranks_stand_for_values(network.links, pattern, value, ranks, rank)
  }

  var best: Threshold? = none
  for rank, value in values {
    invariant (best is none) == (rank == 0)
    invariant if best is some(found) {
      divides(pattern, found.value)
        and is_cut_at(found.cut, network.links, pattern, found.value)
        and every done in 0..rank { not cuts[done].is_weaker_than(found.cut) }
    }

    if value == values[values.size - 1] { break }
    if best is some(so_far) and not cuts[rank].is_weaker_than(so_far.cut) { continue }
    best = Threshold { value, cut: cuts[rank] }
  }

  best
}

// For each rank, the cut between the items up to that rank and the rest. A link is cut from the
// rank of its lower end until that of its higher one, so one pass over the links prices them all.
fn cuts_by_rank(network: Network, ranks: [Int]) -> List<Cut> {
  require ranks.all(rank => rank >= 0)

  claim result.size == ranks.size
  claim every rank, cut in result { is_cut_at_rank(cut, network.links, ranks, rank) }

  var weight_steps = List.filled(ranks.size, 0), volume_steps = List.filled(ranks.size, 0)
  var total_volume = 0
  for at, link in network.links {
    invariant total_volume == network.links[..at].sum(each => 2 * Int(each.weight))
    invariant every rank, step in weight_steps {
      step == weight_step(network.links[..at], ranks, rank)
    }

    invariant every rank, step in volume_steps {
      step == volume_step(network.links[..at], ranks, rank)
    }

    weight = Int(link.weight)
    weight_steps[min(ranks[link.a], ranks[link.b])] += weight
    weight_steps[max(ranks[link.a], ranks[link.b])] -= weight
    volume_steps[ranks[link.a]] += weight
    volume_steps[ranks[link.b]] += weight
    total_volume += 2 * weight
  }

  var cuts = List<Cut>(), weight = 0, volume = 0
  for rank in 0..ranks.size {
    invariant weight == weight_at_rank(network.links, ranks, rank - 1)
    invariant volume == volume_at_rank(network.links, ranks, rank - 1)

    proof steps_add_up(network.links, ranks, rank)
    weight += weight_steps[rank]
    volume += volume_steps[rank]
    cuts.push(Cut { weight, volumes: (volume, total_volume - volume) })
  }

  cuts
}

// The threshold has items on both sides, its cut is what the links really add up to, and no other
// threshold that divides the items has a lower conductance.
pub spec fn is_best(best: Threshold, links: [Link], pattern: [F64]) -> Bool {
  divides(pattern, best.value)
    and is_cut_at(best.cut, links, pattern, best.value)
    and every other in pattern {
      if divides(pattern, other) {
        weight_across(links, pattern, best.value) * divisor(links, pattern, other)
          <= weight_across(links, pattern, other) * divisor(links, pattern, best.value)
      }
    }
}

spec fn is_cut_at(cut: Cut, links: [Link], pattern: [F64], threshold: F64) -> Bool {
  cut.weight == weight_across(links, pattern, threshold)
    and cut.volumes.0 == low_volume(links, pattern, threshold)
    and cut.volumes.1 == high_volume(links, pattern, threshold)
}

pub spec fn divides(pattern: [F64], threshold: F64) -> Bool {
  (any value in pattern { value <= threshold }) and (any value in pattern { value > threshold })
}

// How many of a link's two ends are at or below the threshold.
spec fn low_ends(link: Link, pattern: [F64], threshold: F64) -> Int {
  Int(pattern.get(link.a) is some(a) and a <= threshold)
    + Int(pattern.get(link.b) is some(b) and b <= threshold)
}

spec fn weight_across(links: [Link], pattern: [F64], threshold: F64) -> Int {
  links.sum(link => if low_ends(link, pattern, threshold) == 1 { Int(link.weight) } else { 0 })
}

spec fn low_volume(links: [Link], pattern: [F64], threshold: F64) -> Int {
  links.sum(link => low_ends(link, pattern, threshold) * link.weight)
}

spec fn high_volume(links: [Link], pattern: [F64], threshold: F64) -> Int {
  links.sum(link => (2 - low_ends(link, pattern, threshold)) * link.weight)
}

spec fn divisor(links: [Link], pattern: [F64], threshold: F64) -> Int {
  max(min(low_volume(links, pattern, threshold), high_volume(links, pattern, threshold)), 1)
}

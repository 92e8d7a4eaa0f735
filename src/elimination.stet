// A rough inverse of a network's Laplacian, by Kyng and Sachdeva's approximate Gaussian
// elimination. Without one, the eigenvector solver would need more rounds the longer a shape is.
// It only steers that search, so its errors cost time and not accuracy.
import math
import random
import ./network { Network }

data Tie { item: Size, weight: F64 }

// One item's removal. Each of its neighbors then takes a share of its load.
data Step { item: Size, pivot: F64, shares: List<Tie> }

pub type Elimination { steps: List<Step> }

// The ties between the items that are left. Each is kept by the end whose turn comes first.
type Remainder { turns: List<Size>, ties: List<List<Tie>> }

// A Laplacian has no inverse, so `shift` times each item's volume is added to its diagonal.
pub fn Elimination.new(network: Network, shift: F64, edit rng: random.Rng) -> Elimination {
  var order = List<Size>.filled_by(network.item_count, item => item)
  rng.shuffle(edit order)
  var remainder = Remainder.new(order)
  for link in network.links { remainder.tie(link.a, link.b, F64(link.weight)) }

  var leaks = network.volumes().map(volume => shift * F64(volume)), steps = List<Step>()
  for item in order {
    ties = remainder.remove(item)
    pivot = leaks[item] + math.sum(ties.map(tie => tie.weight))
    remainder.reconnect(ties, pivot, edit rng)
    shares = ties.map(tie => Tie { ..tie, weight: tie.weight / pivot })
    for share in shares { leaks[share.item] += share.weight * leaks[item] }
    steps.push(Step { item, pivot, shares })
  }

  Elimination { steps }
}

// Replaces a vector with roughly the one that the Laplacian turns into it.
pub fn Elimination.solve(self, edit vector: [F64]) {
  for step in @steps {
    load = vector[step.item]
    for share in step.shares { vector[share.item] += share.weight * load }
  }

  for step in reverse @steps {
    var value = vector[step.item] / step.pivot
    for share in step.shares { value += share.weight * vector[share.item] }
    vector[step.item] = value
  }
}

fn Remainder.new(order: [Size]) -> Remainder {
  var turns = List<Size>.filled(order.size, 0)
  for turn, item in order { turns[item] = turn }
  Remainder { turns, ties: List.filled(order.size, List<Tie>()) }
}

fn Remainder.tie(edit self, a: Size, b: Size, weight: F64) {
  (first, second) = if @turns[a] < @turns[b] { (a, b) } else { (b, a) }
  @ties[first].push(Tie { item: second, weight })
}

// Removes the item whose turn it is. Returns one tie for each of its neighbors, lightest first.
fn Remainder.remove(edit self, item: Size) -> List<Tie> {
  var ties = replace(edit @ties[item], []), merged = List<Tie>()
  ties.sort_by_int(tie => tie.item)
  for tie in ties {
    if edit merged.last() is some(last) and last.item == tie.item {
      last.weight += tie.weight
    } else {
      merged.push(tie)
    }
  }

  merged.sort_by(tie => tie.weight)
  merged
}

// Exact elimination would tie every pair of a removed item's neighbors. This ties each to just one
// heavier one, at random, which has the same effect on average.
fn Remainder.reconnect(edit self, ties: [Tie], pivot: F64, edit rng: random.Rng) {
  var totals = ties.map(tie => tie.weight)
  for i in 1..totals.size { totals[i] += totals[i - 1] }

  last = ties.size - 1
  for i in 0..last {
    heavier = totals[last] - totals[i]
    drawn = totals[i] + rng.float() * heavier
    partner = i + 1 + totals[i + 1..last].partition_point(total => total <= drawn)
    @tie(ties[i].item, ties[partner].item, ties[i].weight * heavier / pivot)
  }
}

// A rough inverse of a network's Laplacian, by Kyng and Sachdeva's approximate Gaussian
// elimination. Without one, the eigenvector solver would need more rounds the longer a shape is.
// It only steers that search, so its errors cost time and not accuracy.
import math
import random
import ./network { Network }

// A link as one of its ends has it. Removals make new ones, whose weights aren't whole numbers.
data Coupling { item: Size, weight: F64 }

// One item's removal. Each of its neighbors then takes a share of its load.
data Step { item: Size, pivot: F64, shares: List<Coupling> }

pub type Elimination { steps: List<Step> }

// An item that's waiting to be removed, and how many neighbors it had when it joined the queue.
data Turn { neighbor_count: Size, item: Size }

// The items that are left. `couplings` has each one's neighbors, with their weights. An item joins
// `queue` again whenever those change, which leaves its earlier turns out of date.
type Remainder { couplings: List<Map<Size, F64>>, is_removed: List<Bool>, queue: Heap<Turn> }

// A Laplacian has no inverse, so `shift` times each item's volume is added to its diagonal.
pub fn Elimination.new(network: Network, shift: F64, edit rng: random.Rng) -> Elimination {
  var remainder = Remainder.new(network)
  var leaks = network.volumes().map(volume => shift * F64(volume)), steps = List<Step>()
  while remainder.next_item() is some(item) {
    couplings = remainder.remove(item)
    pivot = leaks[item] + math.sum(couplings.map(coupling => coupling.weight))
    remainder.reconnect(couplings, pivot, edit rng)
    for coupling in couplings { remainder.enqueue(coupling.item) }
    shares = couplings.map(coupling => Coupling { ..coupling, weight: coupling.weight / pivot })
    for share in shares { leaks[share.item] += share.weight * leaks[item] }
    steps.push(Step { item, pivot, shares })
  }

  Elimination { steps }
}

// Replaces a vector with roughly the one that the Laplacian turns into it.
pub fn Elimination.solve(self, edit vector: [F64]) {
  for step in @steps {
    load = vector[step.item]
    for share in step.shares { vector[share.item] += share.weight * load }
  }

  for step in reverse @steps {
    var value = vector[step.item] / step.pivot
    for share in step.shares { value += share.weight * vector[share.item] }
    vector[step.item] = value
  }
}

fn Remainder.new(network: Network) -> Remainder {
  var remainder = Remainder {
    couplings: List.filled(network.item_count, Map<Size, F64>()),
    is_removed: List.filled(network.item_count, false),
    queue: Heap(),
  }

  for link in network.links { remainder.couple(link.a, link.b, F64(link.weight)) }
  for item in 0..network.item_count { remainder.enqueue(item) }
  remainder
}

fn Remainder.enqueue(edit self, item: Size) {
  @queue.push(Turn { neighbor_count: @couplings[item].size, item }, is_sooner)
}

fn is_sooner(a: Turn, b: Turn) -> Bool { (a.neighbor_count, a.item) < (b.neighbor_count, b.item) }

// The item with the fewest neighbors. Removing one with up to two is exact, while removing a hub
// before its leaves would leave them coupled to each other at random, and stall the search.
fn Remainder.next_item(edit self) -> Size? {
  while @queue.pop(is_sooner) is some(turn) {
    if @is_removed[turn.item] or turn.neighbor_count != @couplings[turn.item].size { continue }
    return turn.item
  }

  none
}

fn Remainder.couple(edit self, a: Size, b: Size, weight: F64) {
  @couplings[a].get_or_insert(b, 0.0) += weight
  @couplings[b].get_or_insert(a, 0.0) += weight
}

// Removes an item, and returns its couplings, lightest first.
fn Remainder.remove(edit self, item: Size) -> List<Coupling> {
  @is_removed[item] = true
  var couplings = replace(edit @couplings[item], Map())
    .map((neighbor, weight) => Coupling { item: neighbor, weight })
  for coupling in couplings { _ = @couplings[coupling.item].swap_remove(item) }
  couplings.sort_by(coupling => coupling.weight)
  couplings
}

// Exact elimination would couple every pair of a removed item's neighbors. This couples each to
// just one heavier one, at random, which has the same effect on average.
fn Remainder.reconnect(edit self, couplings: [Coupling], pivot: F64, edit rng: random.Rng) {
  var totals = couplings.map(coupling => coupling.weight)
  for i in 1..totals.size { totals[i] += totals[i - 1] }

  last = couplings.size - 1
  for i in 0..last {
    heavier = totals[last] - totals[i]
    drawn = totals[i] + rng.float() * heavier
    partner = i + 1 + totals[i + 1..last].partition_point(total => total <= drawn)
    @couple(couplings[i].item, couplings[partner].item, couplings[i].weight * heavier / pivot)
  }
}

// The groups that may yet be split, with the weakest split ready to take.
import ./diffusion { Accuracy, NotConverged }
import ./network { Network }
import ./offer { Offer, best_offer }
import ./partition { is_one_set }
import ./region { Region }

// The `uniform` groups each hold one item's copies, and offer no split.
pub data Waiting { offers: Heap<Offer> = Heap(), uniform: List<Region> = [] }

// Adds some groups, and finds the splits that they offer. A single item is left out. `volumes` has
// each item's volume in the whole network.
pub fn Waiting.examine(edit self, take regions: List<Region>, volumes: [Int], accuracy: Accuracy)
    fails NotConverged {
  spec given = old regions

  claim if succeeds {
    every item: Size {
      @times_held(item) <= (old self).times_held(item) + holder_count(given, item)
    }
  }

  claim if succeeds {
    every each in @offers.items() {
      (any earlier in old @offers.items() { identical(each, earlier) })
        or (each.is_best(accuracy) and any region in given { identical(each.region, region) })
    }
  }

  claim if succeeds {
    every each in @uniform {
      any region in old @uniform + given { identical(each, region) }
    }
  }

  for at, region in take regions {
    invariant every item: Size {
      @times_held(item) <= (old self).times_held(item) + holder_count(given[..at], item)
    }

    if region.members.size < 2 { continue }
    if region.network.distinct_count() == 1 {
      @uniform.push(region)
      continue
    }

    @offers.push(best_offer(region, volumes, accuracy), is_weaker)
  }
}

// Takes out the uniform groups, and returns them and `others` with each copy as a distinct item.
pub fn Waiting.with_copies_distinct(edit self, take others: List<Region>) -> List<Region> {
  claim identical(@offers, old @offers) and @uniform.size == 0
  claim every item: Size {
    holder_count(result, item) == holder_count(old @uniform + old others, item)
  }

  claim every each in result {
    any region in old @uniform + old others {
      each.members == region.members and each.network.links == region.network.links
    }
  }

  (replace(edit @uniform, []) + others).map(region => region.with_copies_distinct())
}

pub fn Waiting.take_weakest(edit self) -> Offer {
  claim identical(@uniform, old @uniform)
  claim every each in @offers.items() + [result] {
    any earlier in old @offers.items() { identical(each, earlier) }
  }

  claim every item: Size {
    @times_held(item) + Int(result.region.members.has(item)) == (old self).times_held(item)
  }

  @offers.pop(is_weaker) else panic("there are more groups than items")
}

fn is_weaker(a: Offer, b: Offer) -> Bool { a.conductance.is_less_than(b.conductance) }

// How many of the regions have this item.
pub spec fn holder_count(regions: [Region], item: Size) -> Int {
  regions.count(region => region.members.has(item))
}

pub spec fn Waiting.times_held(self, item: Size) -> Int {
  @offers.items().count(each => each.region.members.has(item)) + holder_count(@uniform, item)
}

// Whether the region is all the items that have some key, with the network's links among them.
pub spec fn is_group(region: Region, network: Network, keys: [Size]) -> Bool {
  region.is_part_of(network) and is_one_set(region.members, keys)
}

pub spec fn Waiting.is_sound(self, network: Network, keys: [Size], accuracy: Accuracy) -> Bool {
  (every region in @uniform { is_group(region, network, keys) }) and every each in @offers.items() {
    is_group(each.region, network, keys) and each.is_best(accuracy)
  }
}

pub spec fn Waiting.keeps_duplicates(self, network: Network) -> Bool {
  every each in @offers.items() { each.region.has_all_copies(network) }
}

// The groups that may yet be split, with the weakest split ready to take.
import ./cut { Cut }
import ./diffusion { Accuracy, NotConverged }
import ./network { Network }
import ./partition { is_one_set }
import ./region { Region }
import ./split { Split, best_offer }

// A group, with the split that it offers and what that's judged by.
pub data Candidate { region: Region, split: Split, weakness: Cut }

// The `uniform` groups each hold one item's copies, and offer no split.
pub data Waiting { candidates: Heap<Candidate> = Heap(), uniform: List<Region> = [] }

// Adds some groups, and finds the splits that they offer. A single item is left out. `volumes` has
// each item's volume in the whole network.
pub fn Waiting.examine(edit self, take regions: List<Region>, volumes: [Int], accuracy: Accuracy)
    fails NotConverged {
  spec given = old regions

  claim if succeeds {
    every item: Size {
      @times_held(item) <= (old self).times_held(item) + holder_count(given, item)
    }
  }

  claim if succeeds {
    every each in @candidates.items() {
      (any earlier in old @candidates.items() { identical(each, earlier) })
        or (each.is_best(accuracy) and any region in given { identical(each.region, region) })
    }
  }

  claim if succeeds {
    every each in @uniform {
      any region in old @uniform + given { identical(each, region) }
    }
  }

  for at, region in take regions {
    invariant every item: Size {
      @times_held(item) <= (old self).times_held(item) + holder_count(given[..at], item)
    }

    if region.members.size < 2 { continue }
    if region.network.distinct_count() == 1 {
      @uniform.push(region)
      continue
    }

    offer = best_offer(region, volumes, accuracy)
    @candidates.push(Candidate { region, split: offer.split, weakness: offer.weakness }, is_weaker)
  }
}

// Takes out the uniform groups, and returns them and `others` with each copy as a distinct item.
pub fn Waiting.with_copies_distinct(edit self, take others: List<Region>) -> List<Region> {
  claim identical(@candidates, old @candidates) and @uniform.size == 0
  claim every item: Size {
    holder_count(result, item) == holder_count(old @uniform + old others, item)
  }

  claim every each in result {
    any region in old @uniform + old others {
      each.members == region.members and each.network.links == region.network.links
    }
  }

  (replace(edit @uniform, []) + others).map(region => region.with_copies_distinct())
}

pub fn Waiting.take_weakest(edit self) -> Candidate {
  claim identical(@uniform, old @uniform)
  claim every each in @candidates.items() + [result] {
    any earlier in old @candidates.items() { identical(each, earlier) }
  }

  claim every item: Size {
    @times_held(item) + Int(result.region.members.has(item)) == (old self).times_held(item)
  }

  @candidates.pop(is_weaker) else panic("there are more groups than items")
}

fn is_weaker(a: Candidate, b: Candidate) -> Bool { a.weakness.is_weaker_than(b.weakness) }

// How many of the regions have this item.
pub spec fn holder_count(regions: [Region], item: Size) -> Int {
  regions.count(region => region.members.has(item))
}

pub spec fn Waiting.times_held(self, item: Size) -> Int {
  @candidates.items().count(each => each.region.members.has(item)) + holder_count(@uniform, item)
}

// Whether the region is all the items that have some key, with the network's links among them.
pub spec fn is_group(region: Region, network: Network, keys: [Size]) -> Bool {
  region.is_part_of(network) and is_one_set(region.members, keys)
}

pub spec fn Waiting.is_sound(self, network: Network, keys: [Size], accuracy: Accuracy) -> Bool {
  (every region in @uniform { is_group(region, network, keys) })
    and every each in @candidates.items() {
      is_group(each.region, network, keys) and each.is_best(accuracy)
    }
}

pub spec fn Waiting.keeps_duplicates(self, network: Network) -> Bool {
  every each in @candidates.items() { each.region.has_all_copies(network) }
}

pub spec fn Candidate.is_best(self, accuracy: Accuracy) -> Bool {
  opaque
  @split.is_of(@region)
    and @split.mode.has_converged(accuracy)
    and @split.mode.keeps_duplicates(@region.network)
}

// Divides one group in two, along one of its slowest patterns.
import ./cut { Cut, Threshold, best_threshold, is_best }
import ./diffusion { Accuracy, Mode, NotConverged, slowest_modes }
import ./network { Link, Network }
import ./partition { Partition, is_rising }
import ./region { Region, are_disjoint, links_among }

// The weakest boundary needn't lie along the very slowest pattern. In two rings that lie close
// together, the patterns that run around both can be slower than the one that runs between them.
const patterns_tried = 5

// A group's items, in rising order, and how they were divided. `mode.pattern[i]` is the value of
// item `members[i]`. The mode and the cut are those of the links among the members.
pub data Split { members: List<Size>, mode: Mode, threshold: F64, cut: Cut }

// The items on the cut's first side, which are at or below the threshold.
pub fn Split.low_side(self) -> List<Size> {
  claim if is_rising(@members) {
    every item: Size {
      result.has(item) == (@members.has(item) and not @puts_high(item))
    }
  }

  @side(is_high: false)
}

// The items on the cut's second side, which are above the threshold.
pub fn Split.high_side(self) -> List<Size> {
  claim if is_rising(@members) {
    every item: Size { result.has(item) == @puts_high(item) }
  }

  @side(is_high: true)
}

// Whether the item is a member whose value is above the threshold.
pub spec fn Split.puts_high(self, item: Int) -> Bool {
  any i, member in @members {
    member == item and @mode.pattern.get(i) is some(value) and value > @threshold
  }
}

fn Split.side(self, is_high: Bool) -> List<Size> {
  claim every item in result { @members.has(item) }
  claim if is_rising(@members) {
    every i, item in @members {
      result.has(item) == ((@mode.pattern[i] > @threshold) == is_high)
    }
  }

  var items = List<Size>()
  for i, item in @members {
    if (@mode.pattern[i] > @threshold) == is_high { items.push(item) }
  }

  items
}

// Finds the best threshold along each of a connected region's slowest patterns, and takes the
// weakest of those.
pub fn best_split(region: Region, accuracy: Accuracy) -> Split fails NotConverged {
  claim if succeeds { result.is_of(region) and result.mode.has_converged(accuracy) }
  claim if succeeds { result.mode.keeps_duplicates(region.network) }

  count = min(patterns_tried, region.network.distinct_count() - 1)
  modes = slowest_modes(region.network, count, accuracy)
  var best = split_along(region, modes[0])
  for mode in modes[1..] {
    split = split_along(region, mode)
    if split.cut.is_weaker_than(best.cut) { best = split }
  }

  best
}

pub fn split_along(region: Region, mode: Mode) -> Split {
  claim result.is_of(region) and identical(result.mode, mode)

  best = best_threshold(region.network, mode.pattern) else panic("a mode's pattern is constant")
  Split { members: region.members, mode, threshold: best.value, cut: best.cut }
}

// The two regions that a split of this one leaves.
pub fn halves(region: Region, split: Split) -> List<Region> {
  claim every half in result {
    every item in half.members { region.members.has(item) }
  }

  claim if is_rising(region.members) and split.members == region.members {
    every half in result {
      every a in half.members {
        every b in region.members {
          half.members.has(b) == (split.puts_high(a) == split.puts_high(b))
        }
      }
    }
  }

  claim if is_rising(region.members) { are_disjoint(result) }

  claim every whole: Network {
    if region.is_part_of(whole) {
      every half in result { half.is_part_of(whole) }
    }
  }

  claim every whole: Network {
    if region.has_all_copies(whole) and split.mode.keeps_duplicates(region.network) {
      every half in result { half.has_all_copies(whole) }
    }
  }

  sides = split.mode.pattern.map(value => Size(Int(value > split.threshold)))
  region.divide(Partition.by_key(sides))
}

// Whether the threshold is the best along the pattern, and the cut is what the network's links
// among the members add up to.
pub spec fn Split.is_best_in(self, network: Network) -> Bool {
  @is_best_for(links_among(network.links, @members))
}

pub spec fn Split.is_sound(self, network: Network, accuracy: Accuracy) -> Bool {
  @is_best_in(network) and @mode.has_converged(accuracy)
}

internal spec fn Split.is_of(self, region: Region) -> Bool {
  @members == region.members and @is_best_for(region.network.links)
}

spec fn Split.is_best_for(self, links: [Link]) -> Bool {
  @mode.pattern.size == @members.size
    and is_best(Threshold { value: @threshold, cut: @cut }, links, @mode.pattern)
}

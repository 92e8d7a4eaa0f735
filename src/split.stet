// Divides one group in two, along its slowest pattern.
import ./cut { Cut, best_threshold }
import ./diffusion { Accuracy, Mode, NotConverged, slowest_modes }
import ./network { Network }
import ./partition { Partition }
import ./region { Region }

// A group's items, in rising order, and how they were divided. `mode.pattern[i]` is the value of
// item `members[i]`. The mode and the cut are those of the links among the members.
pub data Split { members: List<Size>, mode: Mode, threshold: F64, cut: Cut }

// The items on the cut's first side, which are at or below the threshold.
pub fn Split.low_side(self) -> List<Size> { @side(is_high: false) }

// The items on the cut's second side, which are above the threshold.
pub fn Split.high_side(self) -> List<Size> { @side(is_high: true) }

fn Split.side(self, is_high: Bool) -> List<Size> {
  var items = List<Size>()
  for i, item in @members {
    if (@mode.pattern[i] > @threshold) == is_high { items.push(item) }
  }

  items
}

pub fn best_split(region: Region, accuracy: Accuracy) -> Split fails NotConverged {
  require region.members.size >= 2

  mode = slowest_mode(region.network, accuracy)
  best = best_threshold(region.network, mode.pattern) else panic("a mode's pattern is constant")
  Split { members: region.members, mode, threshold: best.value, cut: best.cut }
}

// The two regions that a split of this one leaves.
pub fn halves(region: Region, split: Split) -> List<Region> {
  sides = split.mode.pattern.map(value => Size(Int(value > split.threshold)))
  region.divide(Partition.by_key(sides))
}

// An earlier cut can leave a group in pieces. Any pattern that's constant on each piece then never
// fades. Dealing them out in order of size keeps the two largest apart, and the sides about even.
fn slowest_mode(network: Network, accuracy: Accuracy) -> Mode fails NotConverged {
  pieces = network.pieces()
  if pieces.count == 1 { return slowest_modes(network, 1, accuracy)[0] }

  ranks = pieces.size_ranks()
  Mode {
    pattern: pieces.labels.map(piece => F64(ranks[piece] % 2)),
    eigenvalue: 0.0,
    residual: 0.0,
  }
}

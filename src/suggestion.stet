// Suggests a number of groups from the gaps in a network's spectrum.
//
// With k groups, k patterns fade slowly, since they only fade through the weak links between
// groups. The next has to vary within a group, and fades much faster.
import ./diffusion { Accuracy, NotConverged, resolution, slowest_modes }
import ./network { Network }
import ./region { Region }

// An even chain, ring or star has no groups, and yet has gaps with a ratio of up to 4.
pub const clear_ratio = 5.0

pub type GroupLimit = Size where it >= 1

// The step from the slowest `count` patterns to the next, whose eigenvalue is `ratio` times as
// large.
pub data Gap { count: Size, ratio: F64 }

pub type Reason =
  | clear_gap(Gap)  // This is the last gap whose ratio is at least `clear_ratio`.
  | pieces          // No gap is that wide, so the count is the number of connected pieces.

pub data Suggestion {
  count: Size,
  reason: Reason,
  piece_count: Size,
  eigenvalues: List<F64>,  // The lowest, in rising order, starting with a 0 for each piece.
  gaps: List<Gap>,         // One for each count over `piece_count` that was considered.
}

pub Suggestion is Shown {
  fn text(self) -> Text {
    "{@count.with_noun("group", "groups")}: " + match @reason {
      :clear_gap(gap) =>
        "eigenvalue {gap.count + 1} is {gap.ratio.to_fixed(1)} times eigenvalue {gap.count}"
      :pieces =>
        "the links form {@piece_count.with_noun("piece", "pieces")}, and no clear gap follows"
    }
  }
}

pub fn suggest_count(network: Network, max_groups: GroupLimit, accuracy: Accuracy) -> Suggestion
    fails NotConverged {
  pieces = network.pieces()

  // A network's spectrum is its pieces' spectra together, and any one piece may have all the
  // lowest.
  wanted = max(max_groups - pieces.count, 0) + 1
  var above_zero = List<F64>()
  for region in Region.whole(network).divide(pieces) {
    distinct_count = region.network.distinct_count()
    if distinct_count < 2 { continue }
    modes = slowest_modes(region.network, min(wanted, distinct_count - 1), accuracy)
    above_zero += modes.map(mode => mode.eigenvalue)
  }

  read_spectrum(pieces.count, above_zero.sorted_by(value => value).first_items(wanted))
}

// It takes the last clear gap and not the widest, so that one very remote group can't hide the
// boundaries between the others.
fn read_spectrum(piece_count: Size, above_zero: [F64]) -> Suggestion {
  var gaps = List<Gap>()
  for i in 1..above_zero.size {
    ratio = max(above_zero[i], resolution) / max(above_zero[i - 1], resolution)
    gaps.push(Gap { count: piece_count + i, ratio })
  }

  (count, reason) = match gaps.last_where(gap => gap.ratio >= clear_ratio) {
    some(gap) => (gap.count, Reason.clear_gap(gap))
    none => (piece_count, Reason.pieces)
  }

  eigenvalues = List.filled(piece_count, 0.0) + above_zero
  Suggestion { count, reason, piece_count, eigenvalues, gaps }
}

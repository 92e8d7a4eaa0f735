// Suggests a number of groups from the gaps in a network's spectrum.
//
// With k groups, k patterns fade slowly, since they only fade through the weak links between
// groups. The next has to vary within a group, and fades much faster.
import ./diffusion { Accuracy, NotConverged, resolution, slowest_modes }
import ./network { Network }
import ./partition { finer_has_more_sets }
import ./region { Region }

// An even chain, ring or star has no groups, and yet has gaps with a ratio of up to 4.
pub const clear_ratio = 5.0

pub type GroupLimit = Size where it >= 1

// The step from the slowest `count` patterns to the next, whose eigenvalue is `ratio` times as
// large.
pub data Gap { count: Size, ratio: F64 }

pub type Reason =
  | clear_gap(Gap)  // This is the last gap whose ratio is at least `clear_ratio`.
  | pieces          // No gap is that wide, so the count is the number of connected pieces.

pub data Suggestion {
  count: Size,
  reason: Reason,
  piece_count: Size,
  eigenvalues: List<F64>,    // The lowest, in rising order, starting with a 0 for each piece.
  gaps: List<Gap>,           // One for each count over `piece_count` that was considered.
  stopped_at: Size? = none,  // The highest count considered, if a higher limit would consider more.
}

pub Suggestion is Shown {
  fn text(self) -> Text {
    finding = "{@count.with_noun("group", "groups")}: " + match @reason {
      :clear_gap(gap) =>
        "eigenvalue {gap.count + 1} is {gap.ratio.to_fixed(1)} times eigenvalue {gap.count}"
      :pieces =>
        "the links form {@piece_count.with_noun("piece", "pieces")}, and no clear gap follows"
    }

    limit = @stopped_at else return finding
    "{finding} (counts over {limit.with_commas()} weren't considered)"
  }
}

// Its claims are on `spectral.suggest_count`, where callers can rely on them.
pub fn suggest_count(network: Network, max_groups: GroupLimit, accuracy: Accuracy) -> Suggestion
    fails NotConverged {
  pieces = network.pieces()
  duplicates = network.duplicates()

  // There's one eigenvalue for each distinct item, and a gap after the last count needs one more.
  limit = max(max_groups, pieces.count)
  wanted = min(limit + 1, duplicates.count) - pieces.count

  // A network's spectrum is its pieces' spectra together, and any one piece may have all the
  // lowest.
  var above_zero = List<F64>()
  for region in Region.whole(network).divide(pieces) {
    distinct_count = region.network.distinct_count()
    if distinct_count < 2 { continue }
    modes = slowest_modes(region.network, min(wanted, distinct_count - 1), accuracy)
    above_zero += modes.map(mode => mode.eigenvalue)
  }

  found = read_spectrum(pieces.count, above_zero.sorted_by(value => value).first_items(wanted))
  Suggestion { ..found, stopped_at: if duplicates.count > limit + 1 { limit } else { none } }
}

// It takes the last clear gap and not the widest, so that one very remote group can't hide the
// boundaries between the others.
fn read_spectrum(piece_count: Size, above_zero: [F64]) -> Suggestion {
  claim result.piece_count == piece_count and result.follows_its_evidence()
  claim result.count == piece_count or piece_count < result.count < piece_count + above_zero.size
  claim identical(result.eigenvalues[piece_count..], above_zero)

  var gaps = List<Gap>()
  for i in 1..above_zero.size {
    invariant gaps.size == i - 1
    invariant every at, gap in gaps {
      gap.count == piece_count + at + 1
        and identical(gap.ratio, ratio_of(above_zero[at], above_zero[at + 1]))
    }

    ratio = max(above_zero[i], resolution) / max(above_zero[i - 1], resolution)
    gaps.push(Gap { count: piece_count + i, ratio })
  }

  (count, reason) = match gaps.last_where(gap => gap.ratio >= clear_ratio) {
    some(gap) => (gap.count, Reason.clear_gap(gap))
    none => (piece_count, Reason.pieces)
  }

  eigenvalues = List.filled(piece_count, 0.0) + above_zero
  Suggestion { count, reason, piece_count, eigenvalues, gaps }
}

// Whether the gaps are those between the eigenvalues, and the count is at the last that's 5 or
// more, or else is the number of pieces.
pub spec fn Suggestion.follows_its_evidence(self) -> Bool {
  @eigenvalues.size >= @piece_count
    and @eigenvalues[..@piece_count].all(value => value == 0.0)
    and @gaps.size == max(@eigenvalues.size - @piece_count - 1, 0)
    and (every at, gap in @gaps {
      gap.count == @piece_count + at + 1
        and identical(gap.ratio, ratio_of(@eigenvalues[gap.count - 1], @eigenvalues[gap.count]))
        and not (gap.count > @count and gap.ratio >= 5.0)
    })
    and match @reason {
      :clear_gap(gap) => gap.count == @count
        and gap.ratio >= 5.0
        and any each in @gaps { identical(each, gap) }
      :pieces => @count == @piece_count
    }
}

spec fn ratio_of(lower: F64, higher: F64) -> F64 { max(higher, 1e-12) / max(lower, 1e-12) }

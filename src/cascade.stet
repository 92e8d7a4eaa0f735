// Follows what losing some items does to the rest, by looking only near each loss. Testing every
// item again would take time that grows with the square of their number, if they go one by one.
//
// A loss makes suspects of its neighbors. A suspect's strength is kept up to date, but its piece
// has to be searched, and proving that to be large could take many steps after every loss. So a
// search has a budget, which doubles each time that it runs out, and the lowest budgets go first.
// Long searches then wait until short ones find nothing, and are made together.
import ./criteria { Criteria }

// How many links a suspect's first search may look at.
const first_budget = 16

// A tie, as it's seen from one of its ends.
data Arc { to: Size, weight: u32, is_faint: Bool }

type Cascade {
  is_kept: List<Bool>,
  strengths: List<Int>,
  sizes: List<Int>,  // How many items each kind has.
  arcs: List<List<Arc>>,
}

// Searches are numbered from 1, and those of one batch have the same budget.
type Searches {
  latest_to_reach: List<Size>,  // For each kind.
  count: Size = 0,
  before_batch: Size = 0,
}

type Finding =
  | too_small(List<Size>)  // These kinds are a whole piece.
  | large_enough
  | already_searched  // An earlier search of this batch answers for the piece.
  | over_budget

// Removes the failing kinds, and every kind that comes to fail without them.
pub fn kept_after_losing(criteria: Criteria, is_kept: [Bool], failing: [Size]) -> List<Bool> {
  var cascade = Cascade.new(criteria, is_kept)
  var searches = Searches { latest_to_reach: List.filled(is_kept.size, 0) }

  // The suspects at each level have twice the budget of those before.
  var suspects = List.filled(1, List<Size>())
  cascade.remove_all(failing, edit suspects[0])
  while suspects.find_where(waiting => not waiting.is_empty()) is some(level) {
    if level + 1 == suspects.size { suspects.push([]) }
    searches.before_batch = searches.count
    for kind in replace(edit suspects[level], []) {
      if not cascade.is_kept[kind] { continue }
      if cascade.strengths[kind] < criteria.bar {
        cascade.remove(kind, edit suspects[0])
        continue
      }

      match cascade.search(kind, criteria.least_size, first_budget << level, edit searches) {
        :too_small(piece) => cascade.remove_all(piece, edit suspects[0])
        :over_budget => suspects[level + 1].push(kind)
        :large_enough | :already_searched => {}
      }
    }
  }

  cascade.is_kept
}

fn Cascade.new(criteria: Criteria, is_kept: [Bool]) -> Cascade {
  var sizes = List.filled(is_kept.size, 0), arcs = List.filled(is_kept.size, List<Arc>())
  for kind in criteria.kinds.labels { sizes[kind] += 1 }
  for tie in criteria.ties {
    arcs[tie.a].push(Arc { to: tie.b, weight: tie.weight, is_faint: tie.is_faint })
    arcs[tie.b].push(Arc { to: tie.a, weight: tie.weight, is_faint: tie.is_faint })
  }

  Cascade { is_kept, strengths: criteria.strengths_among(is_kept), sizes, arcs }
}

fn Cascade.remove_all(edit self, kinds: [Size], edit suspects: List<Size>) {
  for kind in kinds {
    if @is_kept[kind] { @remove(kind, edit suspects) }
  }
}

fn Cascade.remove(edit self, kind: Size, edit suspects: List<Size>) {
  @is_kept[kind] = false
  for arc in @arcs[kind] {
    @strengths[arc.to] -= arc.weight
    if @is_kept[arc.to] { suspects.push(arc.to) }
  }
}

// Searches outward along the links that aren't faint. Every link that it looks at takes one from
// the budget, since an item may have very many that lead to strays.
fn Cascade.search(
  self,
  start: Size,
  least_size: Int,
  budget: Int,
  edit searches: Searches,
) -> Finding {
  if searches.latest_to_reach[start] > searches.before_batch { return :already_searched }
  searches.count += 1
  searches.latest_to_reach[start] = searches.count

  var piece: List<Size> = [start], size = @sizes[start], at = 0, steps = 0
  while size < least_size {
    if at == piece.size { return :too_small(piece) }
    for arc in @arcs[piece[at]] {
      if steps == budget { return :over_budget }
      steps += 1
      latest = searches.latest_to_reach[arc.to]
      if arc.is_faint or not @is_kept[arc.to] or latest == searches.count { continue }
      if latest > searches.before_batch { return :already_searched }

      searches.latest_to_reach[arc.to] = searches.count
      piece.push(arc.to)
      size += @sizes[arc.to]
      if size >= least_size { return :large_enough }
    }

    at += 1
  }

  :large_enough
}

// Follows what losing some items does to the rest, by looking only near each loss. Testing every
// item again would take time that grows with the square of their number, if they go one by one.
//
// A loss makes suspects of its neighbors. A suspect's strength is kept up to date, but its piece
// has to be searched, and proving that to be large could take many steps after every loss. So a
// search has a budget, which doubles each time that it runs out, and the lowest budgets go first.
// Long searches then wait until short ones find nothing, and are made together.
part cascade_proofs

import ./criteria {
  Criteria, MergedLink, items_on, strength_of, too_small_is_ruled_out, too_weak_is_ruled_out,
}

// How many links a suspect's first search may look at.
const first_budget = 16

// A merged link, as it's seen from one of its ends.
data Arc { to: Size, weight: u32, is_faint: Bool }

type Remaining { is_kept: List<Bool>, strengths: List<Int> }

// Each distinct item's arcs, and how many times it's listed.
type Adjacency { arcs: List<List<Arc>>, sizes: List<Int> }

// Searches are numbered from 1, and those of one batch have the same budget.
type Searches {
  latest_to_reach: List<Size>,  // For each distinct item.
  count: Size = 0,
  before_batch: Size = 0,
}
  claim every latest in @latest_to_reach { latest <= @count }

type Finding =
  | too_small(List<Size>)  // These distinct items are a whole piece.
  | large_enough
  | already_searched  // An earlier search of this batch answers for the piece.
  | over_budget

// Removes the distinct items that are failing, and every other that comes to fail without them.
pub fn kept_after_losing(criteria: Criteria, is_kept: [Bool], failing: [Size]) -> List<Bool> {
  proved require criteria.justifies(is_kept)
    and every distinct in failing { criteria.rules_out(distinct) }

  claim criteria.justifies(result)

  adjacency = Adjacency.new(criteria)
  var remaining = Remaining { is_kept, strengths: criteria.strengths_among(is_kept) }
  var searches = Searches { latest_to_reach: List.filled(is_kept.size, 0) }

  // The suspects at each level have twice the budget of those before.
  var suspects = List.filled(1, List<Size>())
  remaining.remove_all(failing, adjacency, criteria, edit suspects[0])
  while suspects.find_where(waiting => not waiting.is_empty()) is some(level) {
    invariant remaining.is_sound(criteria) and searches.latest_to_reach.size == is_kept.size

    if level + 1 == suspects.size { suspects.push([]) }
    searches.before_batch = searches.count
    for distinct in replace(edit suspects[level], []) {
      if not remaining.is_kept[distinct] { continue }
      if remaining.strengths[distinct] < criteria.bar {
        proof too_weak_is_ruled_out(criteria, remaining.is_kept, distinct)
        remaining.remove_all([distinct], adjacency, criteria, edit suspects[0])
        continue
      }

      match searches.search(
        distinct,
        first_budget << level,
        remaining.is_kept,
        adjacency,
        criteria,
      ) {
        :too_small(piece) => remaining.remove_all(piece, adjacency, criteria, edit suspects[0])
        :over_budget => suspects[level + 1].push(distinct)
        :large_enough | :already_searched => {}
      }
    }
  }

  remaining.is_kept
}

fn Adjacency.new(criteria: Criteria) -> Adjacency {
  claim result.is_of(criteria)

  var sizes = List.filled(criteria.duplicates.count, 0)
  for item, distinct in criteria.duplicates.labels {
    invariant are_sizes_of(sizes, criteria.duplicates.labels[..item])

    sizes[distinct] += 1
  }

  var arcs = List.filled(criteria.duplicates.count, List<Arc>())
  for link in criteria.links {
    arcs[link.a].push(Arc { to: link.b, weight: link.weight, is_faint: link.is_faint })
    arcs[link.b].push(Arc { to: link.a, weight: link.weight, is_faint: link.is_faint })
  }

  Adjacency { arcs, sizes }
}

fn Remaining.remove_all(
  edit self,
  lost: [Size],
  adjacency: Adjacency,
  criteria: Criteria,
  edit suspects: List<Size>,
) {
  proved require adjacency.is_of(criteria) and @is_sound(criteria)
  proved require every distinct in lost { criteria.rules_out(distinct) }

  claim @is_sound(criteria)

  for distinct in lost {
    invariant @is_sound(criteria)

    if not @is_kept[distinct] { continue }
    spec before = @is_kept
    @remove(distinct, adjacency.arcs[distinct], edit suspects)
    prove every other in 0..@is_kept.size {
      if @is_kept[other] {
        @strengths[other] == strength_of(other, criteria.links, @is_kept)
      }
    } by {
      a_loss_takes_its_arcs(criteria.links, before, @is_kept, distinct, other)
    }
  }
}

fn Remaining.remove(edit self, distinct: Size, arcs: [Arc], edit suspects: List<Size>) {
  claim @is_kept == (old @is_kept).with_item_at(distinct, false)
  claim @strengths.size == (old @strengths).size and every other, strength in @strengths {
    strength == (old @strengths)[other] - weight_to(other, arcs)
  }

  @is_kept[distinct] = false
  for arc in arcs {
    @strengths[arc.to] -= arc.weight
    if @is_kept[arc.to] { suspects.push(arc.to) }
  }
}

// Searches outward along the links that aren't faint. Every link that it looks at takes one from
// the budget, since an item may have very many that lead to strays.
fn Searches.search(
  edit self,
  start: Size,
  budget: Int,
  is_kept: [Bool],
  adjacency: Adjacency,
  criteria: Criteria,
) -> Finding {
  proved require adjacency.is_of(criteria) and criteria.justifies(is_kept)
  proved require @latest_to_reach.size == is_kept.size

  claim @latest_to_reach.size == is_kept.size
  claim if result is :too_small(piece) {
    every distinct in piece { criteria.rules_out(distinct) }
  }

  if @latest_to_reach[start] > @before_batch { return :already_searched }
  @count += 1
  @latest_to_reach[start] = @count

  var piece: List<Size> = [start], size = adjacency.sizes[start], at = 0, steps = 0
  while size < criteria.least_size {
    invariant @has_reached(piece)
      and size == items_on(@count, @latest_to_reach, criteria.duplicates.labels)

    if at == piece.size {
      proof a_small_piece_is_ruled_out(self, piece, is_kept, adjacency, criteria)
      return :too_small(piece)
    }

    from = piece[at]
    for next, arc in adjacency.arcs[from] {
      invariant @has_reached(piece)
        and size == items_on(@count, @latest_to_reach, criteria.duplicates.labels)
      invariant every done in 0..at { @has_followed(adjacency.arcs[piece[done]], is_kept) }
      invariant @has_followed(adjacency.arcs[from][..next], is_kept)

      if steps == budget { return :over_budget }
      steps += 1
      latest = @latest_to_reach[arc.to]
      if arc.is_faint or not is_kept[arc.to] or latest == @count { continue }
      if latest > @before_batch { return :already_searched }

      @latest_to_reach[arc.to] = @count
      piece.push(arc.to)
      size += adjacency.sizes[arc.to]
      if size >= criteria.least_size { return :large_enough }
    }

    at += 1
  }

  :large_enough
}

// Why a cascade only removes kinds that are in no set that passes.
part of cascade

// Whether only kinds that are ruled out have gone, and the strengths of the rest are up to date.
spec fn Remaining.is_sound(self, criteria: Criteria) -> Bool {
  criteria.justifies(@is_kept)
    and @strengths.size == @is_kept.size
    and every kind in 0..@is_kept.size {
      if @is_kept[kind] {
        @strengths[kind] == strength_of(kind, criteria.ties, @is_kept)
      }
    }
}

spec fn Adjacency.is_of(self, criteria: Criteria) -> Bool {
  @sizes.size == @arcs.size == criteria.kinds.count
    and are_sizes_of(@sizes, criteria.kinds.labels)
    and every kind, own in @arcs { own == arcs_of(kind, criteria.ties) }
}

spec fn are_sizes_of(sizes: [Int], kinds: [Size]) -> Bool {
  every kind, size in sizes { size == kinds.count(each => each == kind) }
}

spec fn arcs_of(kind: Int, ties: [Tie]) -> [Arc] {
  tie = ties.last() else return []
  arcs_of(kind, ties[..ties.size - 1])
    + (if tie.a == kind { [arc_to(tie.b, tie)] } else { [] })
    + if tie.b == kind { [arc_to(tie.a, tie)] } else { [] }
}

spec fn arc_to(to: Size, tie: Tie) -> Arc { Arc { to, weight: tie.weight, is_faint: tie.is_faint } }

spec fn weight_to(kind: Int, arcs: [Arc]) -> Int {
  arcs.sum(arc => if arc.to == kind { Int(arc.weight) } else { 0 })
}

// Whether the latest search has reached just these kinds.
spec fn Searches.has_reached(self, piece: [Size]) -> Bool {
  (every kind in piece { @latest_to_reach.get(kind) == @count })
    and every kind, latest in @latest_to_reach {
      latest <= @count
        and if latest == @count {
          any each in piece { each == kind }
        }
    }
}

// Whether it has reached every kept kind that these arcs lead to, unless they're faint.
spec fn Searches.has_followed(self, arcs: [Arc], is_kept: [Bool]) -> Bool {
  every arc in arcs {
    if not arc.is_faint and is_kept.get(arc.to) == true { @latest_to_reach.get(arc.to) == @count }
  }
}

proof fn a_loss_takes_its_arcs(ties: [Tie], before: [Bool], after: [Bool], lost: Size, other: Int) {
  require lost < before.size, before[lost], after == before.with_item_at(lost, false)
  require after.get(other) == true

  claim strength_of(other, ties, after)
    == strength_of(other, ties, before) - weight_to(other, arcs_of(lost, ties))

  if ties.size > 0 {
    a_loss_takes_its_arcs(ties[..ties.size - 1], before, after, lost, other)
  }
}

proof fn each_tie_has_two_arcs(ties: [Tie]) {
  claim every tie in ties {
    arcs_of(tie.a, ties).has(arc_to(tie.b, tie)) and arcs_of(tie.b, ties).has(arc_to(tie.a, tie))
  }

  if ties.size > 0 { each_tie_has_two_arcs(ties[..ties.size - 1]) }
}

proof fn a_small_piece_is_ruled_out(
  searches: Searches,
  piece: [Size],
  is_kept: [Bool],
  adjacency: Adjacency,
  criteria: Criteria,
) {
  require adjacency.is_of(criteria), criteria.justifies(is_kept)
  require searches.latest_to_reach.size == is_kept.size, searches.has_reached(piece)
  require every kind in piece { searches.has_followed(adjacency.arcs[kind], is_kept) }
  require items_on(searches.count, searches.latest_to_reach, criteria.kinds.labels)
    < criteria.least_size

  claim every kind in piece { criteria.rules_out(kind) }

  sides = searches.latest_to_reach.map(latest => Size(Int(latest == searches.count)))
  each_tie_has_two_arcs(criteria.ties)
  prove criteria.is_uncut_by(sides, is_kept)
}

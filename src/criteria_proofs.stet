// Why a kind that fails among the kinds that are left is in no set that passes.
part of criteria

proof fn passing_sets_are_inside(criteria: Criteria, is_kept: [Bool], others: [Bool]) {
  require criteria.justifies(is_kept), criteria.are_met_by(others)

  claim every kind in 0..others.size {
    if others[kind] { is_kept[kind] }
  }

  claim every tie in criteria.ties {
    if tie.is_between(others) { tie.is_between(is_kept) }
  }
}

pub proof fn too_weak_is_ruled_out(criteria: Criteria, is_kept: [Bool], kind: Size) {
  require criteria.justifies(is_kept), kind < is_kept.size
  require strength_of(kind, criteria.ties, is_kept) < criteria.bar

  claim criteria.rules_out(kind)

  prove every others: List<Bool> {
    if criteria.are_met_by(others) { not others[kind] }
  } by {
    passing_sets_are_inside(criteria, is_kept, others)
    sum_le(criteria.ties, tie => tie.share_of(kind, others), tie => tie.share_of(kind, is_kept))
  }
}

pub proof fn too_small_is_ruled_out(
  criteria: Criteria,
  is_kept: [Bool],
  sides: List<Size>,
  kind: Size,
) {
  require criteria.justifies(is_kept), criteria.is_uncut_by(sides, is_kept), kind < is_kept.size
  require items_on(sides[kind], sides, criteria.kinds.labels) < criteria.least_size

  claim criteria.rules_out(kind)

  prove every others: List<Bool> {
    if criteria.are_met_by(others) { not others[kind] }
  } by {
    passing_sets_are_inside(criteria, is_kept, others)
    prove criteria.is_uncut_by(sides, others)
  }
}

proof fn finest_sides_are_smallest(
  criteria: Criteria,
  is_kept: [Bool],
  finest: [Size],
  kind: Size,
) {
  require kind < finest.size,
    every sides: List<Size> {
      if criteria.is_uncut_by(sides, is_kept) { refines(finest, sides) }
    }

  claim every sides: List<Size> {
    if criteria.is_uncut_by(sides, is_kept) {
      items_on(finest[kind], finest, criteria.kinds.labels)
        <= items_on(sides[kind], sides, criteria.kinds.labels)
    }
  }
}

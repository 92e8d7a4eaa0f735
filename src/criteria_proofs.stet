// Why a kind that fails among the kinds that are left is in no set that passes.
part of criteria

// A set that passes lies inside what's left, so it can't make the kind any stronger.
pub proof fn too_weak_is_ruled_out(criteria: Criteria, is_kept: [Bool], kind: Size) {
  require criteria.justifies(is_kept), kind < is_kept.size
  require strength_of(kind, criteria.ties, is_kept) < criteria.bar

  claim criteria.rules_out(kind)
}

// Nor can it connect the kind to anything on another side.
pub proof fn too_small_is_ruled_out(
  criteria: Criteria,
  is_kept: [Bool],
  sides: List<Size>,
  kind: Size,
) {
  require criteria.justifies(is_kept), criteria.is_uncut_by(sides, is_kept), kind < is_kept.size
  require items_on(sides[kind], sides, criteria.kinds.labels) < criteria.least_size

  claim criteria.rules_out(kind)
}

// Why a distinct item that fails among those that are left is in no set that passes.
part of criteria

// A set that passes lies inside what's left, so it can't make the distinct item any stronger.
pub proof fn too_weak_is_ruled_out(criteria: Criteria, is_kept: [Bool], distinct: Size) {
  require criteria.justifies(is_kept), distinct < is_kept.size
  require strength_of(distinct, criteria.links, is_kept) < criteria.bar

  claim criteria.rules_out(distinct)
}

// Nor can it connect the distinct item to anything on another side.
pub proof fn too_small_is_ruled_out(
  criteria: Criteria,
  is_kept: [Bool],
  sides: List<Size>,
  distinct: Size,
) {
  require criteria.justifies(is_kept), criteria.is_uncut_by(sides, is_kept), distinct < is_kept.size
  require items_on(sides[distinct], sides, criteria.duplicates.labels) < criteria.least_size

  claim criteria.rules_out(distinct)
}

// Why a cascade only removes distinct items that are in no set that passes.
part of cascade

// Whether only distinct items that are ruled out have gone, and the strengths of the rest are up to
// date.
spec fn Remaining.is_sound(self, criteria: Criteria) -> Bool {
  criteria.justifies(@is_kept)
    and @strengths.size == @is_kept.size
    and every distinct in 0..@is_kept.size {
      if @is_kept[distinct] {
        @strengths[distinct] == strength_of(distinct, criteria.links, @is_kept)
      }
    }
}

spec fn Adjacency.is_of(self, criteria: Criteria) -> Bool {
  @sizes.size == @arcs.size == criteria.duplicates.count
    and are_sizes_of(@sizes, criteria.duplicates.labels)
    and every distinct, own in @arcs { own == arcs_of(distinct, criteria.links) }
}

spec fn are_sizes_of(sizes: [Int], duplicates: [Size]) -> Bool {
  every distinct, size in sizes { size == duplicates.count(each => each == distinct) }
}

spec fn arcs_of(distinct: Int, links: [MergedLink]) -> [Arc] {
  link = links.last() else return []
  arcs_of(distinct, links[..links.size - 1])
    + (if link.a == distinct { [arc_to(link.b, link)] } else { [] })
    + if link.b == distinct { [arc_to(link.a, link)] } else { [] }
}

spec fn arc_to(to: Size, link: MergedLink) -> Arc {
  Arc { to, weight: link.weight, is_faint: link.is_faint }
}

spec fn weight_to(distinct: Int, arcs: [Arc]) -> Int {
  arcs.sum(arc => if arc.to == distinct { Int(arc.weight) } else { 0 })
}

// Whether the latest search has reached just these distinct items.
spec fn Searches.has_reached(self, piece: [Size]) -> Bool {
  (every distinct in piece { @latest_to_reach.get(distinct) == @count })
    and every distinct, latest in @latest_to_reach {
      latest <= @count
        and if latest == @count {
          any each in piece { each == distinct }
        }
    }
}

// Whether it has reached every kept distinct item that these arcs lead to, unless they're faint.
spec fn Searches.has_followed(self, arcs: [Arc], is_kept: [Bool]) -> Bool {
  every arc in arcs {
    if not arc.is_faint and is_kept.get(arc.to) == true { @latest_to_reach.get(arc.to) == @count }
  }
}

proof fn a_loss_takes_its_arcs(
  links: [MergedLink],
  before: [Bool],
  after: [Bool],
  lost: Size,
  other: Int,
) {
  require lost < before.size, before[lost], after == before.with_item_at(lost, false)
  require after.get(other) == true

  claim strength_of(other, links, after)
    == strength_of(other, links, before) - weight_to(other, arcs_of(lost, links))

  if links.size > 0 {
    a_loss_takes_its_arcs(links[..links.size - 1], before, after, lost, other)
  }
}

proof fn each_link_has_two_arcs(links: [MergedLink]) {
  claim every link in links {
    arcs_of(link.a, links).has(arc_to(link.b, link))
      and arcs_of(link.b, links).has(arc_to(link.a, link))
  }

  if links.size > 0 { each_link_has_two_arcs(links[..links.size - 1]) }
}

proof fn a_small_piece_is_ruled_out(
  searches: Searches,
  piece: [Size],
  is_kept: [Bool],
  adjacency: Adjacency,
  criteria: Criteria,
) {
  require adjacency.is_of(criteria), criteria.justifies(is_kept)
  require searches.latest_to_reach.size == is_kept.size, searches.has_reached(piece)
  require every distinct in piece { searches.has_followed(adjacency.arcs[distinct], is_kept) }
  require items_on(searches.count, searches.latest_to_reach, criteria.duplicates.labels)
    < criteria.least_size

  claim every distinct in piece { criteria.rules_out(distinct) }

  sides = searches.latest_to_reach.map(latest => Size(Int(latest == searches.count)))
  each_link_has_two_arcs(criteria.links)
  prove criteria.is_uncut_by(sides, is_kept)
}

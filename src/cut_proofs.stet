// Why one pass over the links, by rank, prices every threshold.
part of cut

spec fn ends_up_to(link: Link, ranks: [Int], rank: Int) -> Int {
  Int(ranks.get(link.a) is some(a) and a <= rank) + Int(ranks.get(link.b) is some(b) and b <= rank)
}

spec fn link_weight_at(link: Link, ranks: [Int], rank: Int) -> Int {
  if ends_up_to(link, ranks, rank) == 1 { Int(link.weight) } else { 0 }
}

spec fn link_volume_at(link: Link, ranks: [Int], rank: Int) -> Int {
  ends_up_to(link, ranks, rank) * link.weight
}

spec fn weight_at_rank(links: [Link], ranks: [Int], rank: Int) -> Int {
  links.sum(link => link_weight_at(link, ranks, rank))
}

spec fn volume_at_rank(links: [Link], ranks: [Int], rank: Int) -> Int {
  links.sum(link => link_volume_at(link, ranks, rank))
}

spec fn weight_step(links: [Link], ranks: [Int], rank: Int) -> Int {
  links.sum(link => link_weight_at(link, ranks, rank) - link_weight_at(link, ranks, rank - 1))
}

spec fn volume_step(links: [Link], ranks: [Int], rank: Int) -> Int {
  links.sum(link => link_volume_at(link, ranks, rank) - link_volume_at(link, ranks, rank - 1))
}

spec fn is_cut_at_rank(cut: Cut, links: [Link], ranks: [Int], rank: Int) -> Bool {
  cut.weight == weight_at_rank(links, ranks, rank)
    and cut.volumes.0 == volume_at_rank(links, ranks, rank)
    and cut.volumes.0 + cut.volumes.1 == links.sum(link => 2 * Int(link.weight))
}

proof fn steps_add_up(links: [Link], ranks: [Int], rank: Int) {
  claim weight_at_rank(links, ranks, rank)
    == weight_at_rank(links, ranks, rank - 1) + weight_step(links, ranks, rank)
  claim volume_at_rank(links, ranks, rank)
    == volume_at_rank(links, ranks, rank - 1) + volume_step(links, ranks, rank)
}

proof fn ranks_stand_for_values(
  links: [Link],
  pattern: [F64],
  value: F64,
  ranks: [Int],
  rank: Int,
) {
  require ranks.size == pattern.size
  require every item in 0..pattern.size { (ranks[item] <= rank) == (pattern[item] <= value) }

  claim weight_across(links, pattern, value) == weight_at_rank(links, ranks, rank)
  claim low_volume(links, pattern, value) == volume_at_rank(links, ranks, rank)
  claim low_volume(links, pattern, value) + high_volume(links, pattern, value)
    == links.sum(link => 2 * Int(link.weight))
}

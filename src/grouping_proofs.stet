// Why moving a split's high side to a new key makes that split, and changes nothing else.
part of grouping

// Whether the split is of one group in `before`, and `after` gives its high side a key of its own.
spec fn is_moved(before: [Size], after: [Size], split: Split, new_key: Size) -> Bool {
  is_rising(split.members)
    and is_one_set(split.members, before)
    and uses_labels(before, new_key)
    and after.size == before.size
    and every item, key in after {
      key == if split.puts_high(item) { new_key } else { before[item] }
    }
}

proof fn moving_makes_one_more_group(
  before: [Size],
  after: [Size],
  split: Split,
  new_key: Size,
  network: Network,
) {
  require is_moved(before, after, split, new_key), split.is_best_in(network)

  claim uses_labels(after, new_key + 1) and refines(after, before)

  prove any item in split.members { split.puts_high(item) }
  prove any item in split.members { not split.puts_high(item) }
}

proof fn moving_makes_the_split(
  before: [Size],
  after: [Size],
  split: Split,
  new_key: Size,
  pieces: [Size],
  splits: [Split],
) {
  require is_moved(before, after, split, new_key), pieces.size == before.size
  require are_made_by(before, pieces, splits), each_divides_a_group(splits, pieces)

  claim are_made_by(after, pieces, splits + [split])
  claim each_divides_a_group(splits + [split], pieces)
}

proof fn moving_leaves_the_others(
  before: [Size],
  after: [Size],
  split: Split,
  new_key: Size,
  waiting: Waiting,
  network: Network,
  accuracy: Accuracy,
) {
  require is_moved(before, after, split, new_key), waiting.is_sound(network, before, accuracy)
  require every item in split.members { waiting.times_held(item) == 0 }

  claim waiting.is_sound(network, after, accuracy)
}

proof fn a_half_is_a_group(
  before: [Size],
  after: [Size],
  split: Split,
  new_key: Size,
  half: [Size],
) {
  require is_moved(before, after, split, new_key), every item in half { split.members.has(item) }
  require every a in half {
    every b in split.members { half.has(b) == (split.puts_high(a) == split.puts_high(b)) }
  }

  claim is_one_set(half, after)
}

proof fn disjoint_regions_hold_once(regions: [Region]) {
  require are_disjoint(regions)

  claim every item: Size { holder_count(regions, item) <= 1 }

  if regions.size > 0 { disjoint_regions_hold_once(regions[..regions.size - 1]) }
}

proof fn high_side_has_all_copies(offer: Offer, network: Network) {
  require offer.region.has_all_copies(network), offer.split.members == offer.region.members
  require offer.split.mode.keeps_duplicates(offer.region.network)

  claim is_closed(offer.split.high_side(), network.duplicate_links)

  inner_links_are_kept(network.duplicate_links, offer.region.members)
}

// The two tests that an item has to pass to be kept, as they're worked out from a whole network.
part criteria_proofs

import ./network { Link, Network }
import ./partition { Partition, refines }

// A link is faint if this many of it weigh less than the median link.
const faint_ratio = 100

pub type Percentage = Int where 0 <= it <= 100

// A link between distinct items. One between two copies has the same at both ends.
pub data MergedLink { a: Size, b: Size, weight: u32, is_faint: Bool }

// An item and its copies pass or fail together, as one distinct item. That's named by the number
// of its set in `duplicates`, here and in cascade.stet.
pub type Criteria {
  pub readonly duplicates: Partition,
  pub readonly links: List<MergedLink>,
  pub readonly bar: Int,
  pub readonly least_size: Int,
}
  claim every link in @links { link.a < @duplicates.count and link.b < @duplicates.count }

pub fn Criteria.new(network: Network, percentage: Percentage, least_size: Int) -> Criteria {
  claim identical(result.duplicates, network.duplicates()) and result.least_size == least_size
  claim result.links.size == network.links.size and every at, link in network.links {
    (merged, duplicates) = (result.links[at], result.duplicates.labels)
    merged.a == duplicates[link.a]
      and merged.b == duplicates[link.b]
      and merged.weight == link.weight
  }

  duplicates = network.duplicates()
  totals = pair_totals(network.links)
  medians = Medians.new(totals, duplicates)
  bar = medians.strength.mul_div(percentage, 100, :ceiling) else panic("a share exceeds its whole")
  least_firm_weight = medians.link.ceil_div(faint_ratio)
  links = network.links.map(link => MergedLink {
    a: duplicates.labels[link.a],
    b: duplicates.labels[link.b],
    weight: link.weight,
    is_faint: totals[pair_of(link)] < least_firm_weight,
  })

  Criteria { duplicates, links, bar, least_size }
}

data Medians { strength: Int, link: Int }

// They leave out each item's later copies, and their links. Otherwise one much-repeated item would
// set the standard for all the rest.
fn Medians.new(totals: Map<(Int, Int), Int>, duplicates: Partition) -> Medians {
  is_first = duplicates.firsts()
  var strengths = List.filled(is_first.size, 0), weights = List<Int>()
  for (a, b), weight in totals {
    if not (is_first[a] and is_first[b]) { continue }
    strengths[a] += weight
    strengths[b] += weight
    weights.push(weight)
  }

  Medians {
    strength: lower_median(strengths.filter(strength => strength > 0)),
    link: lower_median(weights),
  }
}

fn pair_of(link: Link) -> (Int, Int) { (min(link.a, link.b), max(link.a, link.b)) }

// The weight between each pair of linked items, with repeated links added up.
fn pair_totals(links: [Link]) -> Map<(Int, Int), Int> {
  var totals = Map<(Int, Int), Int>()
  for link in links { totals.get_or_insert(pair_of(link), 0) += link.weight }
  totals
}

// The middle value, or the lower of the middle two. It's 0 if there are none.
fn lower_median(take values: List<Int>) -> Int {
  if values.is_empty() { return 0 }
  values.sort_by_int(value => value)
  values[(values.size - 1) / 2]
}

test lower_median {
  []           => 0
  [7]          => 7
  [9, 1, 5]    => 5
  [9, 1, 5, 3] => 3
}

// The kept distinct items that fail a test, counting only the links between kept ones.
pub fn Criteria.failing_among(self, is_kept: [Bool]) -> List<Size> {
  proved require @justifies(is_kept)

  claim if result.is_empty() { @are_met_by(is_kept) }
  claim every distinct in result { @rules_out(distinct) }

  strengths = @strengths_among(is_kept)
  pieces = @firm_pieces_among(is_kept)
  sizes = @sizes_by(pieces.labels, pieces.count)
  var failing = List<Size>()
  for distinct in 0..@duplicates.count {
    invariant if failing.is_empty() {
      every done in 0..distinct {
        if is_kept[done] { @passes(done, is_kept) }
      }
    }

    if not is_kept[distinct] { continue }
    if strengths[distinct] < @bar {
      proof too_weak_is_ruled_out(self, is_kept, distinct)
      failing.push(distinct)
    } else if sizes[pieces.labels[distinct]] < @least_size {
      proof too_small_is_ruled_out(self, is_kept, pieces.labels, distinct)
      failing.push(distinct)
    }
  }

  failing
}

// The strength of each distinct item, together with its copies.
pub fn Criteria.strengths_among(self, is_kept: [Bool]) -> List<Int> {
  claim result.size == @duplicates.count
  claim every distinct, strength in result { strength == strength_of(distinct, @links, is_kept) }

  var strengths = List.filled(@duplicates.count, 0)
  for link in @links {
    if is_kept[link.a] and is_kept[link.b] {
      strengths[link.a] += link.weight
      strengths[link.b] += link.weight
    }
  }

  strengths
}

// The sets of distinct items that are connected by links that aren't faint.
fn Criteria.firm_pieces_among(self, is_kept: [Bool]) -> Partition {
  claim @is_uncut_by(result.labels, is_kept)
  claim every sides: List<Size> {
    if @is_uncut_by(sides, is_kept) { refines(result.labels, sides) }
  }

  var firm = List<Link>()
  for at, link in @links {
    invariant every done in @links[..at] {
      if done.is_between(is_kept) and not done.is_faint {
        firm.has(Link { a: done.a, b: done.b, weight: 1 })
      }
    }

    invariant every sides: List<Size> {
      if @is_uncut_by(sides, is_kept) {
        every each in firm { sides.get(each.a) == sides.get(each.b) }
      }
    }

    if is_kept[link.a] and is_kept[link.b] and not link.is_faint {
      firm.push(Link { a: link.a, b: link.b, weight: 1 })
    }
  }

  network = Network.new(@duplicates.count, firm) catch _ {
    panic("a link's end isn't a distinct item")
  }

  network.pieces()
}

// How many items are on each side, given the side of each distinct item.
fn Criteria.sizes_by(self, sides: [Size], side_count: Size) -> List<Int> {
  claim result.size == side_count
  claim every side, size in result { size == items_on(side, sides, @duplicates.labels) }

  var sizes = List.filled(side_count, 0)
  for distinct in @duplicates.labels { sizes[sides[distinct]] += 1 }

  sizes
}

// Whether every kept distinct item passes both tests.
pub spec fn Criteria.are_met_by(self, is_kept: [Bool]) -> Bool {
  is_kept.size == @duplicates.count and every distinct in 0..@duplicates.count {
    if is_kept[distinct] { @passes(distinct, is_kept) }
  }
}

// It's connected to enough items if its side has that many, however the distinct items are divided
// without cutting a link that isn't faint.
spec fn Criteria.passes(self, distinct: Int, is_kept: [Bool]) -> Bool {
  strength_of(distinct, @links, is_kept) >= @bar and every sides: List<Size> {
    if @is_uncut_by(sides, is_kept) and sides.get(distinct) is some(side) {
      items_on(side, sides, @duplicates.labels) >= @least_size
    }
  }
}

// Whether the distinct item is in no set that meets the criteria.
pub spec fn Criteria.rules_out(self, distinct: Int) -> Bool {
  opaque
  0 <= distinct < @duplicates.count and every others: List<Bool> {
    if @are_met_by(others) { not others[distinct] }
  }
}

// Whether every distinct item that's left out is in no set that meets the criteria.
pub spec fn Criteria.justifies(self, is_kept: [Bool]) -> Bool {
  is_kept.size == @duplicates.count
    and every distinct in 0..@duplicates.count { is_kept[distinct] or @rules_out(distinct) }
}

pub spec fn Criteria.is_uncut_by(self, sides: [Size], is_kept: [Bool]) -> Bool {
  sides.size == @duplicates.count and every link in @links {
    if link.is_between(is_kept) and not link.is_faint { sides.get(link.a) == sides.get(link.b) }
  }
}

pub spec fn strength_of(distinct: Int, links: [MergedLink], is_kept: [Bool]) -> Int {
  links.sum(link => link.share_of(distinct, is_kept))
}

pub spec fn MergedLink.share_of(self, distinct: Int, is_kept: [Bool]) -> Int {
  weight = if @is_between(is_kept) { Int(@weight) } else { 0 }
  (if @a == distinct { weight } else { 0 }) + if @b == distinct { weight } else { 0 }
}

pub spec fn MergedLink.is_between(self, is_kept: [Bool]) -> Bool {
  is_kept.get(@a) == true and is_kept.get(@b) == true
}

pub spec fn items_on(side: Int, sides: [Size], duplicates: [Size]) -> Int {
  duplicates.count(distinct => sides.get(distinct) is some(own) and own == side)
}

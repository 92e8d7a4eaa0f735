// The two tests that an item has to pass to be kept, as they're worked out from a whole network.
import ./network { Link, Network }
import ./partition { Partition }

// A link is faint if this many of it weigh less than the median link.
const faint_ratio = 100

pub type Percentage = Int where 0 <= it <= 100

// A link, with its ends named by their kinds. One between two copies has the same kind at both.
pub data Tie { a: Size, b: Size, weight: u32, is_faint: Bool }

// An item and its copies are one kind, and pass or fail together.
pub type Criteria {
  pub readonly kinds: Partition,
  pub readonly ties: List<Tie>,
  pub readonly bar: Int,
  pub readonly least_size: Int,
}

pub fn Criteria.new(network: Network, percentage: Percentage, least_size: Int) -> Criteria {
  claim identical(result.kinds, network.duplicates())

  median_strength = lower_median(network.volumes().filter(volume => volume > 0))
  bar = median_strength.mul_div(percentage, 100, :ceiling) else panic("a share exceeds its whole")

  totals = pair_totals(network.links)
  least_firm_weight = lower_median(totals.values()).ceil_div(faint_ratio)
  kinds = network.duplicates()
  ties = network.links.map(link => Tie {
    a: kinds.labels[link.a],
    b: kinds.labels[link.b],
    weight: link.weight,
    is_faint: totals[pair_of(link)] < least_firm_weight,
  })

  Criteria { kinds, ties, bar, least_size }
}

fn pair_of(link: Link) -> (Int, Int) { (min(link.a, link.b), max(link.a, link.b)) }

// The weight between each pair of linked items, with repeated links added up.
fn pair_totals(links: [Link]) -> Map<(Int, Int), Int> {
  var totals = Map<(Int, Int), Int>()
  for link in links { totals.get_or_insert(pair_of(link), 0) += link.weight }
  totals
}

// The middle value, or the lower of the middle two. It's 0 if there are none.
fn lower_median(take values: List<Int>) -> Int {
  if values.is_empty() { return 0 }
  values.sort_by_int(value => value)
  values[(values.size - 1) / 2]
}

test lower_median {
  []           => 0
  [7]          => 7
  [9, 1, 5]    => 5
  [9, 1, 5, 3] => 3
}

// The kept kinds that fail a test, counting only the links between kept kinds.
pub fn Criteria.failing_among(self, is_kept: [Bool]) -> List<Size> {
  strengths = @strengths_among(is_kept)
  pieces = @firm_pieces_among(is_kept)
  var piece_sizes = List.filled(pieces.count, 0)
  for kind in @kinds.labels { piece_sizes[pieces.labels[kind]] += 1 }

  List<Size>.filled_by(@kinds.count, kind => kind).filter(kind => {
    is_kept[kind] and (strengths[kind] < @bar or piece_sizes[pieces.labels[kind]] < @least_size)
  })
}

// The total strength of each kind's items.
pub fn Criteria.strengths_among(self, is_kept: [Bool]) -> List<Int> {
  var strengths = List.filled(@kinds.count, 0)
  for tie in @ties {
    if is_kept[tie.a] and is_kept[tie.b] {
      strengths[tie.a] += tie.weight
      strengths[tie.b] += tie.weight
    }
  }

  strengths
}

// The sets of kinds that are connected by links that aren't faint.
fn Criteria.firm_pieces_among(self, is_kept: [Bool]) -> Partition {
  links = @ties
    .filter(tie => is_kept[tie.a] and is_kept[tie.b] and not tie.is_faint)
    .map(tie => Link { a: tie.a, b: tie.b, weight: 1 })
  network = Network.new(@kinds.count, links) catch _ { panic("a tie's end isn't a kind") }
  network.pieces()
}

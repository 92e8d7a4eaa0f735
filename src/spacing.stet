// Works out each item's spacing, which is the distance that its links are scaled to.
//
// An item's full spacing takes in half of its neighbors. By that, a large group with few distinct
// values would seem spread out, so an item also has a short spacing, which stops at an earlier
// jump. But in any scatter, some pairs lie close by chance, and their short spacings would cut them
// off. So an item only gets its short one if enough of its neighbors are tight too.
import ./neighbors { Neighbor, Neighborhood }
import ./share { Share }

// There's a jump where an item's next neighbor is at least this many times as far as the one
// before.
const jump_ratio = 4.0

// An item's neighbor is tight if this many of its short spacing fit in the item's full one.
const tight_ratio = 4.0

// How many of an item's neighbors have to be tight, counting their copies.
const least_tight_share = Share(3, 4)

data Spacing { full: F64, short: F64 }

pub fn spacings_of(neighborhoods: [Neighborhood]) -> List<F64> {
  spacings = neighborhoods.map(neighborhood => Spacing(neighborhood, neighborhoods))
  List.filled_by(spacings.size, item => {
    is_short = not tight_share(item, neighborhoods, spacings).is_less_than(least_tight_share)
    if is_short { spacings[item].short } else { spacings[item].full }
  })
}

// Both are 0 for an item with no neighbors.
fn Spacing.new(own: Neighborhood, neighborhoods: [Neighborhood]) -> Spacing {
  nearest_first = own.nearest.unordered().sorted_by(each => each.distance)
  nearer_half = nearest_first.first_items(max(nearest_first.size / 2, 1))
  full = nearer_half.last()?.distance else 0.0
  Spacing { full, short: distance_to_jump(nearer_half, neighborhoods) else full }
}

// The distance at which the first jump begins, of those by which as many items have been taken in
// as `nearer_half` has, once copies are counted.
fn distance_to_jump(nearer_half: [Neighbor], neighborhoods: [Neighborhood]) -> F64? {
  var reached = 0
  for at in 1..nearer_half.size {
    (neighbor, next) = (nearer_half[at - 1], nearer_half[at])
    reached += neighborhoods[neighbor.item].times_listed()
    if reached >= nearer_half.size and next.distance >= jump_ratio * neighbor.distance {
      return neighbor.distance
    }
  }

  none
}

fn tight_share(item: Size, neighborhoods: [Neighborhood], spacings: [Spacing]) -> Share {
  var tight = 0, total = 0
  for other in neighborhoods[item].nearest.unordered() {
    listed = neighborhoods[other.item].times_listed()
    total += listed
    if tight_ratio * spacings[other.item].short <= spacings[item].full { tight += listed }
  }

  Share(tight, total)
}

// Sets aside the items that belong to no group.
import ./cascade { kept_after_losing }
import ./criteria { Criteria, Percentage }
import ./network { Network }
import ./partition { Partition, different_count, is_rising, refines }
import ./region { Region, is_closed }

// A network whose strays have been set aside.
pub type Sifted {
  pub readonly item_count: Size,  // With the strays.
  pub readonly strays: List<Size>,  // In rising order.
  pub readonly bar: Int,  // The strength that a kept item reaches, together with its copies.
  internal readonly kept: Region,
  internal readonly whole: Network,         // It has the strays' links, for placing them.
  internal readonly duplicates: Partition,  // Those of the whole network.
}
  claim is_rising(@strays) and is_rising(@kept.members)
  claim (@strays + @kept.members).all(item => item < @item_count)
  claim every item in 0..@item_count { @strays.has(item) != @kept.members.has(item) }
  claim @strays.size + @kept.members.size == @item_count
  claim @kept.is_part_of(@whole)
  claim @whole.item_count == @item_count and @duplicates.labels.size == @item_count
  claim every sides: List<Size> {
    if @whole.keeps_duplicates(sides) { refines(@duplicates.labels, sides) }
  }

// The setting that was refused, with its value.
pub type BadStraySetting = percentage(Int) | least_size(Int)

pub BadStraySetting is Shown {
  fn text(self) -> Text {
    match self {
      :percentage(value) => "the percentage is {value}, but has to be from 0 to 100"
      :least_size(value) => "the least size is {value}, but has to be 1 or more"
    }
  }
}

// Its claims are on `spectral.set_aside_strays`, where callers can rely on them.
pub fn set_aside_strays(network: Network, percentage: Int, least_size: Int) -> Sifted
    fails BadStraySetting {
  share = Percentage.of(percentage) else fail :percentage(percentage)
  if least_size < 1 { fail :least_size(least_size) }

  criteria = Criteria.new(network, share, least_size)
  is_kept = largest_passing(criteria)
  sift(network, criteria.duplicates, is_kept, criteria.bar)
}

fn sift(network: Network, duplicates: Partition, is_kept: [Bool], bar: Int) -> Sifted {
  proved require network.keeps_duplicates(duplicates.labels)
  proved require every sides: List<Size> {
    if network.keeps_duplicates(sides) { refines(duplicates.labels, sides) }
  }

  claim result.is_from(network) and result.bar == bar
  claim identical(result.whole, network) and identical(result.duplicates, duplicates)
  claim every item, distinct in duplicates.labels {
    distinct < is_kept.size and result.strays.has(item) != is_kept[distinct]
  }

  distinct_of = duplicates.labels
  var kept = List<Size>(), strays = List<Size>()
  for item, distinct in distinct_of {
    invariant every done in kept { done < item and is_kept[distinct_of[done]] }
    invariant every done in strays { done < item and not is_kept[distinct_of[done]] }
    invariant every done in 0..item {
      distinct_of[done] < is_kept.size
        and if is_kept[distinct_of[done]] { kept.has(done) } else { strays.has(done) }
    }

    if is_kept[distinct] { kept.push(item) } else { strays.push(item) }
  }

  whole = Region.whole(network)
  prove is_closed(kept, whole.network.duplicate_links)
  region = whole.only(kept)
  prove region.members == kept
  Sifted {
    item_count: network.item_count,
    strays,
    bar,
    kept: region,
    whole: whole.network,
    duplicates,
  }
}

// Whether each distinct item is kept. One that fails would still fail among fewer, so none has to
// come back. The cascade should leave none failing, but the answer rests on the plain test that
// follows it.
fn largest_passing(criteria: Criteria) -> List<Bool> {
  claim criteria.are_met_by(result) and criteria.justifies(result)

  var is_kept = List.filled(criteria.duplicates.count, true)
  loop {
    // Every set that passes lies inside what's left, so once that passes, it's the largest.
    invariant criteria.justifies(is_kept)

    failing = criteria.failing_among(is_kept)
    if failing.is_empty() { return is_kept }
    is_kept = kept_after_losing(criteria, is_kept, failing)
  }
}

// It numbers the kept items from 0. This isn't a method, so that callers never meet those numbers.
pub fn kept_network(sifted: Sifted) -> read Network { sifted.kept.network }

// Whether the kept network has just this one's links among the kept items, and the same copies.
// It leaves the strays' own links open, so it suits a claim that those make no difference to.
pub spec fn Sifted.is_from(self, network: Network) -> Bool {
  @item_count == network.item_count and @kept.is_part_of(network) and @kept.has_all_copies(network)
}

// Whether this is the very network that was sifted. A claim that depends on the strays' links, as
// one about placing or the whole network's pieces does, needs this and not `is_from`.
pub spec fn Sifted.remembers(self, network: Network) -> Bool {
  identical(@whole, network) and identical(@duplicates, network.duplicates())
}

// How many sets have a kept item, given the set of each item in the whole list.
pub spec fn Sifted.kept_set_count(self, sets: [Size]) -> Int {
  different_count(@sets_of_kept(sets))
}

pub spec fn Sifted.sets_of_kept(self, sets: [Size]) -> [Size] {
  @kept.members.map(item => sets.get(item) else 0)
}

// Whether the kept items pass both tests, and no stray is in any set of items that does.
pub spec fn Sifted.is_largest_in(self, network: Network, percentage: Int, least_size: Int) -> Bool {
  0 <= percentage <= 100
    and 1 <= least_size <= Int.max_value()
    and if Criteria.new(network, percentage, least_size) returns criteria {
      @is_largest_by(criteria)
    }
}

spec fn Sifted.is_largest_by(self, criteria: Criteria) -> Bool {
  @bar == criteria.bar and any is_kept: List<Bool> {
    criteria.are_met_by(is_kept) and every item, distinct in criteria.duplicates.labels {
      if is_kept[distinct] {
        not @strays.has(item)
      } else {
        @strays.has(item) and criteria.rules_out(distinct)
      }
    }
  }
}

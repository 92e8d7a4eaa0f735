// Sets aside the items that belong to no group, and groups the rest.
import ./boundary { Boundary }
import ./cascade { kept_after_losing }
import ./criteria { Criteria, Percentage }
import ./grouping { Clustering }
import ./network { Network }
import ./region { Region }
import ./split { Split }

// A network whose strays have been set aside.
pub type Sifted {
  pub readonly strays: List<Size>,  // In rising order.
  pub readonly bar: Int,  // The strength that a kept item reaches, together with its copies.
  kept: Region,
}

// A `Clustering` of the kept items, which names each by its position in the whole list.
pub data KeptClustering {
  labels: List<Size?>,  // Each item's group, or none for a stray.
  groups: List<List<Size>>,
  splits: List<Split>,
  boundaries: List<Boundary>,
}

// The setting that was refused, with its value.
pub type BadStraySetting = percentage(Int) | least_size(Int)

pub BadStraySetting is Shown {
  fn text(self) -> Text {
    match self {
      :percentage(value) => "the percentage is {value}, but has to be from 0 to 100"
      :least_size(value) => "the least size is {value}, but has to be 1 or more"
    }
  }
}

// Its claims are on `spectral.set_aside_strays`, where callers can rely on them.
pub fn set_aside_strays(network: Network, percentage: Int, least_size: Int) -> Sifted
    fails BadStraySetting {
  share = Percentage.of(percentage) else fail :percentage(percentage)
  if least_size < 1 { fail :least_size(least_size) }

  criteria = Criteria.new(network, share, least_size)
  is_kept = largest_passing(criteria)
  items = List<Size>.filled_by(network.item_count, item => item)
  Sifted {
    strays: items.filter(item => not is_kept[criteria.kinds.labels[item]]),
    bar: criteria.bar,
    kept: Region.whole(network).only(items.filter(item => is_kept[criteria.kinds.labels[item]])),
  }
}

// Whether each kind is kept. One that fails would still fail among fewer, so none has to come back.
// The cascade should leave none failing, but the answer rests on the plain test that follows it.
fn largest_passing(criteria: Criteria) -> List<Bool> {
  var is_kept = List.filled(criteria.kinds.count, true)
  loop {
    failing = criteria.failing_among(is_kept)
    if failing.is_empty() { return is_kept }
    is_kept = kept_after_losing(criteria, is_kept, failing)
  }
}

// It numbers the kept items from 0. This isn't a method, so that callers never meet those numbers.
pub fn kept_network(sifted: Sifted) -> read Network { sifted.kept.network }

// Takes a clustering of the kept network, and gives its items their positions in the whole list.
pub fn in_whole_list(sifted: Sifted, found: Clustering) -> KeptClustering {
  members = sifted.kept.members
  var labels = List<Size?>.filled(members.size + sifted.strays.size, none)
  for place, item in members { labels[item] = found.labels[place] }

  KeptClustering {
    labels,
    groups: found.groups.map(group => group.map(place => members[place])),
    splits: found.splits.map(split => {
      Split { ..split, members: split.members.map(place => members[place]) }
    }),
    boundaries: found.boundaries,
  }
}

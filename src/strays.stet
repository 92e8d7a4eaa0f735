// Sets aside the items that belong to no group.
import ./criteria { Criteria, Percentage }
import ./network { Network }

// A network whose strays have been set aside.
pub type Sifted {
  pub readonly strays: List<Size>,  // In rising order.
  pub readonly bar: Int,  // The strength that a kept item reaches, together with its copies.
}

// The setting that was refused, with its value.
pub type BadStraySetting = percentage(Int) | least_size(Int)

pub BadStraySetting is Shown {
  fn text(self) -> Text {
    match self {
      :percentage(value) => "the percentage is {value}, but has to be from 0 to 100"
      :least_size(value) => "the least size is {value}, but has to be 1 or more"
    }
  }
}

// Its claims are on `spectral.set_aside_strays`, where callers can rely on them.
pub fn set_aside_strays(network: Network, percentage: Int, least_size: Int) -> Sifted
    fails BadStraySetting {
  share = Percentage.of(percentage) else fail :percentage(percentage)
  if least_size < 1 { fail :least_size(least_size) }

  criteria = Criteria.new(network, share, least_size)
  is_kept = largest_passing(criteria)
  items = List<Size>.filled_by(network.item_count, item => item)
  Sifted {
    strays: items.filter(item => not is_kept[criteria.kinds.labels[item]]),
    bar: criteria.bar,
  }
}

// Whether each kind is kept. One that fails would still fail among fewer, so none has to come back.
fn largest_passing(criteria: Criteria) -> List<Bool> {
  var is_kept = List.filled(criteria.kinds.count, true)
  loop {
    failing = criteria.failing_among(is_kept)
    if failing.is_empty() { return is_kept }
    for kind in failing { is_kept[kind] = false }
  }
}

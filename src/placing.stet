// Puts strays in the groups that they're most strongly linked to.
import ./network { Link }
import ./partition { Partition }
import ./strays { KeptClustering, Sifted, kept_network, whole_network }

// The total weight of the links from a stray and its copies to one group's kept items.
data Pull { group: Size, weight: Int }

// Adds the strays to a clustering of the kept items.
pub fn place_strays(sifted: Sifted, take kept: KeptClustering) -> KeptClustering {
  // Once copies are divided, no group may hold two different items, as it would with a stray.
  if kept.groups.size > kept_network(sifted).distinct_count() { return kept }

  // An item and its copies are one kind. Their links can differ, but their group mustn't.
  kinds = whole_network(sifted).duplicates()
  strongest = strongest_pulls(whole_network(sifted).links, kinds, kept.labels)
  labels = List.filled_by(kept.labels.size, item => {
    kept.labels[item] else strongest[kinds.labels[item]]?.group
  })

  groups = groups_by(labels, kept.groups.size)
  KeptClustering { ..kept, labels, groups }
}

// The strongest pull on each kind of stray, or of several that tie, the lowest group's.
fn strongest_pulls(links: [Link], kinds: Partition, labels: [Size?]) -> List<Pull?> {
  var strongest = List<Pull?>.filled(kinds.count, none)
  for (kind, group), weight in pull_weights(links, kinds.labels, labels) {
    pull = Pull { group, weight }
    if strongest[kind] is some(so_far) and not pull.beats(so_far) { continue }
    strongest[kind] = pull
  }

  strongest
}

fn Pull.beats(self, other: Pull) -> Bool {
  @weight > other.weight or (@weight == other.weight and @group < other.group)
}

// The weight between each kind of stray and each group that it's linked to.
fn pull_weights(links: [Link], kinds: [Size], labels: [Size?]) -> Map<(Size, Size), Int> {
  var weights = Map<(Size, Size), Int>()
  for link in links {
    match (labels[link.a], labels[link.b]) {
      (none, some(group)) => weights.get_or_insert((kinds[link.a], group), 0) += link.weight
      (some(group), none) => weights.get_or_insert((kinds[link.b], group), 0) += link.weight
      else => {}
    }
  }

  weights
}

// The items of each group, in rising order.
fn groups_by(labels: [Size?], count: Size) -> List<List<Size>> {
  var groups = List.filled(count, List<Size>())
  for item, label in labels {
    if label is some(group) { groups[group].push(item) }
  }

  groups
}

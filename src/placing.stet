// Puts strays in the groups that they're most strongly linked to.
import ./network { Link }
import ./strays { KeptClustering, Sifted, whole_network }

// The total weight of a stray's links to one group's kept items.
data Pull { group: Size, weight: Int }

// Adds the strays to a clustering of the kept items.
pub fn place_strays(sifted: Sifted, take kept: KeptClustering) -> KeptClustering {
  strongest = strongest_pulls(whole_network(sifted).links, kept.labels)
  labels = List.filled_by(kept.labels.size, item => kept.labels[item] else strongest[item]?.group)
  groups = groups_by(labels, kept.groups.size)
  KeptClustering { ..kept, labels, groups }
}

// The strongest pull on each stray, or of several that tie, the lowest group's.
fn strongest_pulls(links: [Link], labels: [Size?]) -> List<Pull?> {
  var strongest = List<Pull?>.filled(labels.size, none)
  for (stray, group), weight in pull_weights(links, labels) {
    pull = Pull { group, weight }
    if strongest[stray] is some(so_far) and not pull.beats(so_far) { continue }
    strongest[stray] = pull
  }

  strongest
}

fn Pull.beats(self, other: Pull) -> Bool {
  @weight > other.weight or (@weight == other.weight and @group < other.group)
}

// The weight between each stray and each group that it's linked to.
fn pull_weights(links: [Link], labels: [Size?]) -> Map<(Size, Size), Int> {
  var weights = Map<(Size, Size), Int>()
  for link in links {
    match (labels[link.a], labels[link.b]) {
      (none, some(group)) => weights.get_or_insert((Size(link.a), group), 0) += link.weight
      (some(group), none) => weights.get_or_insert((Size(link.b), group), 0) += link.weight
      else => {}
    }
  }

  weights
}

// The items of each group, in rising order.
fn groups_by(labels: [Size?], count: Size) -> List<List<Size>> {
  var groups = List.filled(count, List<Size>())
  for item, label in labels {
    if label is some(group) { groups[group].push(item) }
  }

  groups
}

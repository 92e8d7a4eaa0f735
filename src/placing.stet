// Puts strays in the groups that they're most strongly linked to.
import ./network { Link }
import ./partition { Partition }
import ./strays { KeptClustering, Sifted, kept_network }

// A link from a stray to one of a group's kept items.
data Pull { group: Size, weight: u32 }

// Adds the strays to a clustering of the kept items.
pub fn place_strays(sifted: Sifted, take kept: KeptClustering) -> KeptClustering {
  // Once copies are divided, no group may hold two different items, as it would with a stray.
  if kept.groups.size > kept_network(sifted).distinct_count() { return kept }

  // An item and its copies are one kind. Their links can differ, but their group mustn't.
  kinds = sifted.kinds
  closest = closest_groups(pulls_by_kind(sifted.whole.links, kinds, kept.labels), kept.groups.size)
  labels =
    List.filled_by(kept.labels.size, item => kept.labels[item] else closest[kinds.labels[item]])
  groups = groups_by(labels, kept.groups.size)
  KeptClustering { ..kept, labels, groups }
}

// The links from each kind of stray to the kept items, which are those with a label.
fn pulls_by_kind(links: [Link], kinds: Partition, labels: [Size?]) -> List<List<Pull>> {
  var pulls = List.filled(kinds.count, List<Pull>())
  for link in links {
    match (labels[link.a], labels[link.b]) {
      (none, some(group)) => pulls[kinds.labels[link.a]].push(Pull { group, weight: link.weight })
      (some(group), none) => pulls[kinds.labels[link.b]].push(Pull { group, weight: link.weight })
      else => {}
    }
  }

  pulls
}

fn closest_groups(pulls: [List<Pull>], group_count: Size) -> List<Size?> {
  var totals = List.filled(group_count, 0), closest = List<Size?>()
  for own in pulls { closest.push(closest_group(own, edit totals)) }
  closest
}

// The group whose pulls weigh the most, or the lowest of several that tie. `totals` has a 0 for
// each group, before and after, so that the time doesn't depend on how many groups there are.
fn closest_group(pulls: [Pull], edit totals: [Int]) -> Size? {
  for pull in pulls { totals[pull.group] += pull.weight }
  closest = pulls.min_by(pull => (-totals[pull.group], pull.group))?.group
  for pull in pulls { totals[pull.group] = 0 }
  closest
}

// The items of each group, in rising order.
fn groups_by(labels: [Size?], count: Size) -> List<List<Size>> {
  var groups = List.filled(count, List<Size>())
  for item, label in labels {
    if label is some(group) { groups[group].push(item) }
  }

  groups
}

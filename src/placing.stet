// Puts strays in the groups that they're most strongly linked to.
import ./network { Link, Network }
import ./partition { Partition, are_groups_by, refines }
import ./renaming { KeptClustering }
import ./strays { Sifted, kept_network }

// A link from a stray to one of a group's kept items.
data Pull { group: Size, weight: u32 } where weight > 0

// Adds the strays to a clustering of the kept items.
pub fn place_strays(sifted: Sifted, take kept: KeptClustering) -> KeptClustering {
  proved require kept.labels.size == sifted.item_count and kept.holds_each_once(sifted.strays)

  claim only_adds_to(result, kept) and are_groups_by(result.groups, result.labels)
  claim if kept.groups.size > kept_network(sifted).duplicates().count { identical(result, kept) }
  claim if kept.groups.size <= kept_network(sifted).duplicates().count {
    are_placed(result.labels, kept, sifted.whole.links, sifted.duplicates.labels)
  }

  claim every sides: List<Size> {
    if sifted.whole.is_uncut_by(sides) { stay_on_their_sides(result.labels, kept.labels, sides) }
  }

  // Once copies are divided, no group may hold two different items, as it would with a stray.
  if kept.groups.size > kept_network(sifted).duplicates().count { return kept }

  // An item's links can differ from those of its copies, but their group mustn't.
  duplicates = sifted.duplicates
  closest =
    closest_groups(pulls_on_strays(sifted.whole.links, duplicates, kept.labels), kept.groups.size)
  labels = List.filled_by(
    kept.labels.size,
    item => kept.labels[item] else closest[duplicates.labels[item]],
  )
  prove every sides: List<Size> {
    if sifted.whole.is_uncut_by(sides) { stay_on_their_sides(labels, kept.labels, sides) }
  } by {
    placing_follows_links(labels, kept, sifted.whole, duplicates.labels, sides)
  }

  groups = groups_by(labels, kept.groups.size)
  KeptClustering { ..kept, labels, groups }
}

// For each distinct item that's a stray, its links to the kept items, which are those with a label.
fn pulls_on_strays(links: [Link], duplicates: Partition, labels: [Size?]) -> List<List<Pull>> {
  claim result.size == duplicates.count
  claim every distinct, own in result {
    every group: Size {
      total_for(group, own) == weight_between(distinct, group, links, duplicates.labels, labels)
    }
  }

  var pulls = List.filled(duplicates.count, List<Pull>())
  for at, link in links {
    invariant every distinct, own in pulls {
      every group: Size {
        total_for(group, own)
          == weight_between(distinct, group, links[..at], duplicates.labels, labels)
      }
    }

    match (labels[link.a], labels[link.b]) {
      (none, some(group)) =>
        pulls[duplicates.labels[link.a]].push(Pull { group, weight: link.weight })
      (some(group), none) =>
        pulls[duplicates.labels[link.b]].push(Pull { group, weight: link.weight })
      else => {}
    }
  }

  pulls
}

fn closest_groups(pulls: [List<Pull>], group_count: Size) -> List<Size?> {
  claim result.size == pulls.size
  claim every distinct, group in result { is_strongest(group, pulls[distinct]) }

  var totals = List.filled(group_count, 0), closest = List<Size?>()
  for own in pulls { closest.push(closest_group(own, edit totals)) }
  closest
}

// The group whose pulls weigh the most, or the lowest of several that tie. `totals` has a 0 for
// each group, before and after, so that the time doesn't depend on how many groups there are.
fn closest_group(pulls: [Pull], edit totals: [Int]) -> Size? {
  proved require every total in totals { total == 0 }

  claim is_strongest(result, pulls)
  claim every total in totals { total == 0 }

  for at, pull in pulls {
    invariant every group, total in totals { total == total_for(group, pulls[..at]) }

    totals[pull.group] += pull.weight
  }

  closest = pulls.min_by(pull => (-totals[pull.group], pull.group))?.group
  for pull in pulls { totals[pull.group] = 0 }
  closest
}

// The items of each group, in rising order.
fn groups_by(labels: [Size?], count: Size) -> List<List<Size>> {
  claim result.size == count and are_groups_by(result, labels)

  var groups = List.filled(count, List<Size>())
  for item, label in labels {
    if label is some(group) { groups[group].push(item) }
  }

  groups
}

// Whether the kept items have the same groups, with the same splits and boundaries.
pub spec fn only_adds_to(found: KeptClustering, kept: KeptClustering) -> Bool {
  found.labels.size == kept.labels.size
    and (every item, label in kept.labels { label is none or found.labels[item] == label })
    and found.groups.size == kept.groups.size
    and identical(found.splits, kept.splits)
    and found.boundaries == kept.boundaries
}

// Whether each stray is in the group that it and its copies are most strongly linked to, or the
// lowest of several that tie. It has none just if they have no link to any.
pub spec fn are_placed(
  labels: [Size?],
  kept: KeptClustering,
  links: [Link],
  duplicates: [Size],
) -> Bool {
  labels.size == duplicates.size
    and kept.labels.size == duplicates.size
    and every item, distinct in duplicates {
      if kept.labels[item] is none {
        is_closest(labels[item], distinct, links, duplicates, kept.labels)
      }
    }
}

spec fn is_closest(
  label: Size?,
  distinct: Size,
  links: [Link],
  duplicates: [Size],
  labels: [Size?],
) -> Bool {
  every other: Size {
    rival = weight_between(distinct, other, links, duplicates, labels)
    if label is some(group) {
      own = weight_between(distinct, group, links, duplicates, labels)
      own > 0 and (own > rival or (own == rival and group <= other))
    } else {
      rival == 0
    }
  }
}

// The total weight of the links between a stray, with its copies, and one group's kept items.
spec fn weight_between(
  distinct: Int,
  group: Int,
  links: [Link],
  duplicates: [Size],
  labels: [Size?],
) -> Int {
  links.sum(link => {
    is_between = leads(link.a, link.b, distinct, group, duplicates, labels)
      or leads(link.b, link.a, distinct, group, duplicates, labels)
    if is_between { Int(link.weight) } else { 0 }
  })
}

spec fn leads(
  from: Int,
  to: Int,
  distinct: Int,
  group: Int,
  duplicates: [Size],
  labels: [Size?],
) -> Bool {
  0 <= from < min(duplicates.size, labels.size)
    and 0 <= to < labels.size
    and duplicates[from] == distinct
    and labels[from] is none
    and labels[to] is some(own)
    and own == group
}

spec fn is_strongest(label: Size?, pulls: [Pull]) -> Bool {
  every other: Size {
    rival = total_for(other, pulls)
    if label is some(group) {
      own = total_for(group, pulls)
      own > 0 and (own > rival or (own == rival and group <= other))
    } else {
      rival == 0
    }
  }
}

spec fn total_for(group: Int, pulls: [Pull]) -> Int {
  pulls.sum(pull => if pull.group == group { Int(pull.weight) } else { 0 })
}

// Whether each item that has a group is on the same side as one of that group's kept items.
pub spec fn stay_on_their_sides(labels: [Size?], kept_labels: [Size?], sides: [Size]) -> Bool {
  labels.size == sides.size and kept_labels.size == sides.size and every item, label in labels {
    label is none or any other, own in kept_labels { own == label and sides[other] == sides[item] }
  }
}

// A stray's group has some weight, so a link leads there from the stray or one of its copies.
proof fn placing_follows_links(
  labels: [Size?],
  kept: KeptClustering,
  whole: Network,
  duplicates: [Size],
  sides: [Size],
) {
  require are_placed(labels, kept, whole.links, duplicates)
  require every item, label in kept.labels { label is none or labels[item] == label }
  require whole.is_uncut_by(sides), refines(duplicates, sides)

  claim stay_on_their_sides(labels, kept.labels, sides)

  prove every item, label in labels {
    label is none or any other, own in kept.labels { own == label and sides[other] == sides[item] }
  } by {
    if kept.labels[item] is none and label is some(group) {
      distinct = duplicates[item]
      prove weight_between(distinct, group, whole.links, duplicates, kept.labels) > 0
    }
  }
}

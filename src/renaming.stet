// Gives the kept items back their positions in the whole list, once they've been grouped.
import ./boundary { Boundary }
import ./diffusion { Accuracy }
import ./grouping { Clustering }
import ./network { Network }
import ./partition { are_groups_by, are_sets_of, refines }
import ./region { narrowing_twice }
import ./split { Split }
import ./strays { Sifted }

// A `Clustering` of the kept items, which names each by its position in the whole list.
pub data KeptClustering {
  labels: List<Size?>,  // Each item's group, or none for a stray that hasn't been placed.
  groups: List<List<Size>>,
  splits: List<Split>,
  boundaries: List<Boundary>,
}

// Takes a clustering of the kept network, and gives its items their positions in the whole list.
pub fn in_whole_list(sifted: Sifted, found: Clustering) -> KeptClustering {
  claim result.renames(found, sifted)
  claim if found.labels.size == sifted.kept.members.size
      and are_sets_of(found.groups, found.labels) {
    result.holds_each_once(sifted.strays)
  }

  claim every sets: List<Size> {
    if sets.size == sifted.item_count and refines(found.labels, sifted.sets_of_kept(sets)) {
      result.keeps_apart(sets)
    }
  }

  members = sifted.kept.members
  var labels = List<Size?>.filled(sifted.item_count, none)
  for place, item in members {
    invariant every stray in sifted.strays { labels[stray] is none }

    labels[item] = found.labels[place]
  }

  KeptClustering {
    labels,
    groups: found.groups.map(group => positions(group, members)),
    splits: found.splits.map(split => Split {
      ..split,
      members: positions(split.members, members),
    }),
    boundaries: found.boundaries,
  }
}

fn positions(places: [Size], members: [Size]) -> List<Size> {
  claim are_positions(result, places, members)

  places.map(place => members[place])
}

// Whether it only differs from a clustering of the kept network in how it names the items.
pub spec fn KeptClustering.renames(self, found: Clustering, sifted: Sifted) -> Bool {
  members = sifted.kept.members
  @labels.size == sifted.item_count
    and (every stray in sifted.strays { @labels[stray] is none })
    and (every place, item in members {
      place < found.labels.size and @labels[item] == found.labels[place]
    })
    and @groups.size == found.groups.size
    and (every label, group in @groups { are_positions(group, found.groups[label], members) })
    and @splits.size == found.splits.size
    and (every at, split in @splits {
      are_positions(split.members, found.splits[at].members, members)
        and identical(Split { ..split, members: found.splits[at].members }, found.splits[at])
    })
    and @boundaries == found.boundaries
}

// Whether each stray is in no group, and each other item is in just the one that its label names.
pub spec fn KeptClustering.holds_each_once(self, strays: [Size]) -> Bool {
  (every item, label in @labels { (label is none) == strays.any(stray => stray == item) })
    and are_groups_by(@groups, @labels)
}

// Whether items that share a group are always in the same set.
pub spec fn KeptClustering.keeps_apart(self, sets: [Size]) -> Bool {
  @labels.size == sets.size and every a, label in @labels {
    every b, other in @labels {
      if label is not none and label == other { sets[a] == sets[b] }
    }
  }
}

spec fn are_positions(items: [Size], places: [Size], members: [Size]) -> Bool {
  items.size == places.size
    and every i, place in places { place < members.size and items[i] == members[place] }
}

// The links among a split's members are the same in the kept network as in the whole one.
pub proof fn renamed_splits_are_sound(
  renamed: KeptClustering,
  found: Clustering,
  sifted: Sifted,
  accuracy: Accuracy,
) {
  require renamed.renames(found, sifted)
  require every split in found.splits { split.is_sound(sifted.kept.network, accuracy) }

  claim every whole: Network {
    if sifted.is_from(whole) {
      every split in renamed.splits { split.is_sound(whole, accuracy) }
    }
  }

  prove every whole: Network {
    every at, split in renamed.splits {
      if sifted.is_from(whole) { split.is_sound(whole, accuracy) }
    }
  } by {
    narrowing_twice(whole.links, sifted.kept.members, found.splits[at].members, split.members)
  }
}

// Items that are divided into numbered sets.

// `labels` has each item's set. Sets are numbered from 0, in the order of their first items.
pub type Partition { pub readonly labels: List<Size>, pub readonly count: Size }
  claim every label in @labels { label < @count }
  claim every label in 0..@count { @labels.has(label) }
  claim is_numbered_in_order(@labels)

// Puts items in the same set when they have the same key. It takes memory for every number up to
// the largest key.
pub fn Partition.by_key(keys: [Size]) -> Partition {
  claim result.labels.size == keys.size and result.count == different_count(keys)
  claim every a in 0..keys.size {
    every b in 0..keys.size {
      (result.labels[a] == result.labels[b]) == (keys[a] == keys[b])
    }
  }

  claim every key_count: Size {
    if uses_labels(keys, key_count) { result.count == key_count }
  }

  var label_of_key = List<Size?>.filled(1 + (keys.max() else 0), none)
  var labels = List<Size>(), count: Size = 0
  spec var key_of_label = List<Size>()
  for item, key in keys {
    invariant labels.size == item and key_of_label.size == count

    // Every key so far has its label, so the count only goes up for a new one.
    invariant count == different_count(keys[..item])
    invariant every i, label in labels {
      keys[i] < label_of_key.size and label_of_key[keys[i]] == label
    }

    // Each label stands for one key.
    invariant every i, label in labels { label < count and key_of_label[label] == keys[i] }

    // And only those keys have labels.
    invariant every k, known in label_of_key {
      if known is some(label) { label < count and key_of_label[label] == k }
    }

    // So this test says whether the key is new.
    prove (label_of_key[key] is not none) == keys[..item].has(key)
    if label_of_key[key] is some(label) {
      labels.push(label)
    } else {
      label_of_key[key] = count
      labels.push(count)
      count += 1
      spec key_of_label = key_of_label + [key]
    }
  }

  prove every key_count: Size {
    if uses_labels(keys, key_count) { count == key_count }
  } by {
    finer_has_more_sets(keys, key_count, labels, count)
    finer_has_more_sets(labels, count, keys, key_count)
  }

  Partition { labels, count }
}

// Puts all the items in the same set. With no items, there's no set.
internal fn Partition.one_set(item_count: Size) -> Partition {
  Partition.by_key(List.filled(item_count, 0))
}

// The items of each set, in rising order.
pub fn Partition.sets(self) -> List<List<Size>> {
  claim result.size == @count and are_sets_of(result, @labels)
  claim result.all(set => set.size > 0)

  var sets = List.filled(@count, List<Size>())
  for item, label in @labels { sets[label].push(item) }

  sets
}

// Whether each item is the first of its set.
pub fn Partition.firsts(self) -> List<Bool> {
  var firsts = List<Bool>(), sets_seen = 0
  for label in @labels {
    firsts.push(label == sets_seen)
    sets_seen = max(sets_seen, label + 1)
  }

  firsts
}

// The sets' labels in order of size. Of two that tie, the earlier is first.
pub fn Partition.largest_first(self) -> List<Size> {
  claim uses_labels(result, @count) and result.all_distinct(label => label)

  sets = @sets()
  List<Size>.filled_by(@count, label => label).sorted_by(label => -sets[label].size)
}

// How many different keys there are.
pub spec fn different_count(keys: [Size]) -> Int {
  last = keys.last() else return 0
  earlier = keys[..keys.size - 1]
  different_count(earlier) + Int(not earlier.has(last))
}

// Whether the labels are the numbers below `count`, with none left out.
pub spec fn uses_labels(labels: [Size], count: Int) -> Bool {
  (every label in labels { label < count }) and every label in 0..count {
    any used in labels { used == label }
  }
}

// Whether each label first appears after the one before it does.
pub spec fn is_numbered_in_order(labels: [Size]) -> Bool {
  every item, label in labels {
    label == 0 or any earlier in 0..item { labels[earlier] == label - 1 }
  }
}

// Whether items that share a label in `fine` always share one in `coarse`.
pub spec fn refines(fine: [Size], coarse: [Size]) -> Bool {
  fine.size == coarse.size and every a in 0..fine.size {
    every b in 0..fine.size {
      if fine[a] == fine[b] { coarse[a] == coarse[b] }
    }
  }
}

// Whether the members are all the items that have some label, and no others.
pub spec fn is_one_set(members: [Size], labels: [Size]) -> Bool {
  opaque
  every a in members {
    a < labels.size
      and every b, label in labels { members.any(member => member == b) == (label == labels[a]) }
  }
}

// Dividing sets makes more of them, so if there are no more, none was divided.
pub proof fn finer_has_more_sets(
  fine: [Size],
  fine_count: Size,
  coarse: [Size],
  coarse_count: Size,
) {
  require refines(fine, coarse), uses_labels(fine, fine_count), uses_labels(coarse, coarse_count)

  claim coarse_count <= fine_count
  claim if coarse_count == fine_count { refines(coarse, fine) }

  // Each coarse set has a fine one inside it, and no two have the same.
  inside = range_list(0, coarse_count).map(label => fine_label_in(label, fine, coarse))

  pigeonhole_in_range(inside, label => label, 0, fine_count)
  prove every item in 0..fine.size {
    if coarse_count == fine_count { inside[coarse[item]] == fine[item] }
  } by {
    if coarse_count == fine_count and inside.find_where(each => each == fine[item]) is some(label) {
      prove coarse[item] == label
    }
  }
}

spec fn fine_label_in(coarse_label: Int, fine: [Size], coarse: [Size]) -> Int {
  fine.get(coarse.find_where(label => label == coarse_label) else 0) else 0
}

// Whether each item is in the set that its label names, once, and in no other.
pub spec fn are_sets_of(sets: [List<Size>], labels: [Size]) -> Bool {
  (every item, label in labels { label < sets.size and sets[label].has(item) })
    and every label, set in sets {
      is_rising(set) and every item in set { item < labels.size and labels[item] == label }
    }
}

// The same for groups that may leave some items out, whose labels are none.
pub spec fn are_groups_by(groups: [List<Size>], labels: [Size?]) -> Bool {
  (every item, label in labels {
    if label is some(own) { own < groups.size and groups[own].has(item) }
  })
    and every label, group in groups {
      is_rising(group) and every item in group { item < labels.size and labels[item] == label }
    }
}

pub spec fn is_rising(items: [Size]) -> Bool {
  every j in 0..items.size {
    every i in 0..j { items[i] < items[j] }
  }
}

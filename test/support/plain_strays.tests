// A slow and obvious way to find and place strays, from a table of all pairs, for tests to compare
// with.
import ../../src/network { Link }

pub type PlainRules {
  weights: List<List<Int>>,
  duplicates: List<Size>,  // Copies have the same number here.
  pub readonly bar: Int,
  median_link: Int,
  least_size: Int,
}

pub fn PlainRules.new(
  links: [Link],
  duplicates: [Size],
  percentage: Int,
  least_size: Int,
) -> PlainRules {
  var weights = List.filled(duplicates.size, List.filled(duplicates.size, 0))
  for link in links {
    weights[link.a][link.b] += link.weight
    weights[link.b][link.a] += link.weight
  }

  // The medians come from a table with no row or column for a later copy.
  firsts = List
    .filled_by(duplicates.size, item => item)
    .filter(a => not duplicates[..a].has(duplicates[a]))
  rows = firsts.map(a => firsts.map(b => weights[a][b]))
  var pairs = List<Int>()
  for a, row in rows { pairs += row[..a] }
  bar = (percentage * median_above_zero(rows.map(row => row.sum())) + 99) / 100
  PlainRules { weights, duplicates, bar, median_link: median_above_zero(pairs), least_size }
}

fn median_above_zero(values: [Int]) -> Int {
  rising = values.filter(value => value > 0).sorted()
  rising.first_where(value => 2 * rising.count(other => other <= value) >= rising.size) else 0
}

// Whether an item passes both tests, among the kept items.
pub fn PlainRules.passes(self, item: Size, kept: [Size]) -> Bool {
  copies = kept.filter(other => @duplicates[other] == @duplicates[item])
  if copies.size < @duplicates.count(other => other == @duplicates[item]) { return false }
  if copies.sum(a => kept.sum(b => @weights[a][b])) < @bar { return false }

  var reached: List<Size> = [item], at = 0
  while at < reached.size < @least_size {
    for other in kept {
      weight = @weights[reached[at]][other]
      if weight > 0 and 100 * weight >= @median_link { reached.push_unique(other) }
    }

    at += 1
  }

  reached.size >= @least_size
}

// Drops one failing item at a time.
pub fn PlainRules.strays(self) -> List<Size> {
  items = List<Size>.filled_by(@duplicates.size, item => item)
  var kept = copy items
  while kept.find_where(item => not @passes(item, kept)) is some(at) { kept.remove(at) }
  items.filter(item => not kept.has(item))
}

// The group that a stray joins. Its copies' links only count if they wouldn't all choose the same.
pub fn PlainRules.group_for(self, stray: Size, groups: [List<Size>]) -> Size? {
  distinct_kept = Set.of(groups.flat_map(group => group.map(item => @duplicates[item]))).size
  if groups.size > distinct_kept { return none }

  copies = List<Size>
    .filled_by(@duplicates.size, item => item)
    .filter(item => @duplicates[item] == @duplicates[stray])
  own = @closest([stray], groups)
  if copies.all(other => @closest([other], groups) == own) { own } else { @closest(copies, groups) }
}

fn PlainRules.closest(self, items: [Size], groups: [List<Size>]) -> Size? {
  totals = groups.map(group => items.sum(a => group.sum(b => @weights[a][b])))
  totals.find_where(total => total > 0 and totals.all(other => other <= total))
}

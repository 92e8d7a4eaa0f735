# spectral

A Stet package that finds groups of any shape, such as rings and spirals, in any items that have a
distance or a similarity. It links each item to its near neighbors, computes the slowest patterns of
diffusion over those links (eigenvectors), and cuts along them where little link weight is lost. You
get the groups, the weakness of each boundary, and a suggested count with its evidence.

Add it to a project with `stet add DIR local/spectral`, where DIR is this folder.

```stet
import math { tau }
import local/spectral

data Point { x: F64, y: F64 }

fn ring(radius: F64, size: Size) -> List<Point> {
  List.filled_by(size, i => {
    angle = tau * F64(i) / F64(size)
    Point { x: radius * angle.cos(), y: radius * angle.sin() }
  })
}

fn main() {
  points = ring(1.0, 80) + ring(2.0, 60)
  network = spectral.link_by_distance(points, (a, b) => (a.x - b.x).hypot(a.y - b.y))

  suggestion = spectral.suggest_count(network)
  Console.print("{suggestion}")

  found = spectral.cluster(network, suggestion.count)
  Console.print("sizes {found.groups.map(group => group.size)}")
  for boundary in found.boundaries {
    Console.print("{boundary.groups}: conductance {boundary.cut.conductance().to_fixed(4)}")
  }
}
```
```text
2 groups: eigenvalue 3 is 18.0 times eigenvalue 2 (counts over 10 weren't considered)
sizes [80, 60]
(0, 1): conductance 0.0005
```

demo/main.stet draws rings, spirals and uneven blobs with their groups. To see it, run
`stet build demo/main.stet -o tmp/demo && tmp/demo`.

## Calls
Results name an item by its position in your list.

| Call | What it does |
|-|-|
| `link_by_distance(items, distance, neighbors: 10)` | Makes a `Network`. A distance is 0 for duplicates, and infinity for items that mustn't be linked. A negative one or a NaN fails with `BadDistance`. |
| `link_by_similarity(items, similarity, neighbors: 10)` | The same for a similarity, such as a cosine. It's 1 for duplicates, and 0 or less for items that mustn't be linked. More than 1 or a NaN for two different items fails with `BadSimilarity`. It may be asked about an item with itself (see Duplicates). For a score with no limit, pass `if score < 0.0 { 0.0 } else { score / (1.0 + score) }`, which leaves items unlinked if their score is 0 or less. Scale your scores down first if they come near 100,000, since those can count as duplicates. |
| `Network.new(item_count, links)` | Takes your own `Link { a, b, weight }`s, whose weights are whole numbers and aren't rescaled. It can fail with `UnknownItem`. |
| `suggest_count(network, max_groups: 10)` | Returns a `count` and its `reason`, with the `eigenvalues`, the `gaps` between them and the `piece_count`. `stopped_at` is the highest count that it considered, or none if a higher `max_groups` would consider no more. |
| `cluster(network, count)` | Returns each item's group in `labels`, each group's items in `groups`, the `splits` that made them and the `boundaries` between them. It fails with `BadGroupCount` if the items can't make that many groups. |
| `set_aside_strays(network, percentage: 40, least_size: 5)` | Returns a `Sifted`, with the `strays` in rising order and the `bar` (see Strays). It fails with `BadStraySetting` unless the percentage is from 0 to 100 and the least size is 1 or more. |
| `suggest_kept_count(sifted, max_groups: 10)` | `suggest_count` for the kept items. |
| `cluster_kept(sifted, count)` | `cluster` for the kept items, except that it also keeps your whole network's pieces apart (see Strays). `labels` has an entry for every item in your list, which is none for a stray. |
| `cluster_and_place(sifted, count)` | `cluster_kept`, after which each stray joins the group that it's most strongly linked to (see Placing strays). A label is none for a stray that can't be placed. |

Counting and clustering fail with `NotConverged` if a pattern doesn't settle, and that says how far off it was.
To try for longer, pass `accuracy: spectral.Accuracy { max_rounds: 5000 }`. The default is 1000
rounds, to a `tolerance` of 1e-6. A pattern has settled when its residual is at most the tolerance
times its eigenvalue, plus 1e-12. A looser tolerance only applies once 10 rounds are done, since
before that it could take noise for a pattern. Try one, such as 0.001, if many eigenvalues nearly tie,
as they do when one item is linked to all of a long ring.

## Reading the results
- A **cut** has the `weight` of its links, and the `volumes` of its sides, which add up the links of
  each of their items. `conductance()` is the weight over the smaller volume. Near 0 is a weak boundary.
- A **split** divided one group's `members` into `low_side()` and `high_side()`, at a `threshold`
  along `mode.pattern`. It has the least conductance of any along that group's five slowest patterns.
  Its `cut` only counts the links among those members. The weakest split that any group offers is
  made next. For a group that's in pieces, see below.
- A **boundary** is the `cut` between two of the final `groups`. Groups with no link have none.
- A **piece** is a set of items that links connect. If you ask for fewer groups than there are
  pieces, the largest get one each and the rest share one.
- The **suggested count** is at the last gap where one eigenvalue is at least 5 times the one before.
  With no such gap, it's the number of pieces.
- The suggestion's **limit** N is the larger of `max_groups` and the number of pieces. If there are
  more than N + 1 distinct items, `stopped_at` is N, and its text ends with "(counts over N weren't
  considered)". There may or may not be a clear gap further on.

The count is a hint. Groups that touch or are thinly sampled are often counted as one, and random
points along one line as several. If there are more weakly linked groups than `max_groups`, the count
can be as low as 1, so raise it when all the eigenvalues are tiny.

A group that's near others needs more than `neighbors / 2` items to stand out, so lower `neighbors`
for very small groups, and raise it if a shape falls into pieces. But two items that lie together,
far from the rest, do make a group, and use up one of those that you asked for, unless you set them
aside. Even then a group has no least size, so a remote item that's listed twice may get one.

### When a cut leaves a group in pieces
Items that a cut parts from the rest of their group stay on the side where it put them, until they have
the weakest boundary on offer. Each piece is judged by the share of its volume that earlier cuts took,
which is 1 for a lone item. The group offers the weaker of two splits, or the first if they tie:
- One **between its pieces**, which parts the two with the lowest shares, and deals out the rest in turn.
  It counts as having the higher of those two shares as its conductance, though its `cut` weighs 0.
- The weakest **within any one piece**, judged by that piece alone. Its pattern is 0 for the other
  pieces, so they all go to one side, and the threshold and the `cut` are those of the whole group.

The limit is that such items are never moved back to their neighbors. So a group can hold items that
have no link to the rest of it, and they do get groups of their own if you ask for enough.

## Strays
Items that belong to no group can spoil the count and the groups, so set them aside first. This uses
`ring` from above.

```stet
fn main() {
  far = [Point { x: 50.0, y: 0.0 }, Point { x: 50.0, y: 0.1 }, Point { x: 50.1, y: 0.0 }]
  points = far + ring(1.0, 80) + ring(2.0, 60)
  network = spectral.link_by_distance(points, (a, b) => (a.x - b.x).hypot(a.y - b.y))

  sifted = spectral.set_aside_strays(network)
  Console.print("strays {sifted.strays}")

  found = spectral.cluster_kept(sifted, spectral.suggest_kept_count(sifted).count)
  Console.print("sizes {found.groups.map(group => group.size)}")
  for item in [0, 3, 142] {
    match found.labels[item] {
      some(group) => Console.print("item {item} is in group {group}")
      none => Console.print("item {item} is a stray")
    }
  }
}
```
```text
strays [0, 1, 2]
sizes [80, 60]
item 0 is a stray
item 3 is in group 0
item 142 is in group 1
```

The **kept** items are the largest set in which each passes two tests, counting only links between
kept items. So losing one item can make a stray of another, and all of them may go.
1. Its **strength**, the total weight of its links, reaches the bar. An item and its copies pass or
   fail together, by the sum of their strengths, so a link between two of them counts at both ends.
2. Links that aren't faint connect it, by some path, to at least `least_size` items, counting itself
   and every copy.

The **bar** is `percentage` of the median strength, rounded up. That median leaves out items with no
links. A link is **faint** if it weighs less than a hundredth of the median link, where repeated links
between two items count as one, with their total weight. Both medians are worked out once, from the
whole network, as if each item's later copies and their links weren't in it. The median of an even
number of values is the lower of the middle two, and of none is 0.

The count and the groups are just those of a network of only the kept items, with the links between
them at their old weights, faint ones too. Nothing is measured again, and copies are still copies. So
you can't ask for more groups than there are kept items, and keeping none is like having no items.
Groups and splits still name each item by its position in your whole list. A percentage of 0 with a
least size of 1 keeps everything.

There's one exception, since losing a stray can break a piece in two. Count your whole network's pieces
that have a kept item. If you ask for at least that many groups, items from two of them never share one,
with or without placing. If that's still fewer groups than the kept items have pieces, each counted piece
starts as one group. Then the kept items' pieces take groups of their own, largest first, passing over
any that's already alone. No link between kept items is cut, so there are no splits or boundaries.

It has limits:
- **Clean data can lose a few items,** such as those at the thin edge of a group. A lower percentage
  keeps more.
- **A thin shape can break where they go,** and then counts as several pieces. It can even unravel:
  a chain of equal links is kept whole at 50 percent, and is all strays at 51.
- **Dense scatter can stay,** since its items hold each other up, and so can scatter that lies close
  to a group. In ten draws of two spirals of 500 points in all, with 50 more scattered over them, the
  defaults set aside 14 to 22 of the 50. Asking for 2 groups then parted the spirals in eight draws,
  but the suggested count was 2 in only two. With 250 scattered points, none came out right.

## Placing strays
To give the strays groups as well, call `cluster_and_place` in place of `cluster_kept`. With `sifted`
from above:

```stet
  found = spectral.cluster_and_place(sifted, 2)
  Console.print("sizes {found.groups.map(group => group.size)}")
  for item in sifted.strays {
    match found.labels[item] {
      some(group) => Console.print("stray {item} joined group {group}")
      none => Console.print("stray {item} has no group")
    }
  }
```
```text
sizes [80, 63]
stray 0 joined group 1
stray 1 joined group 1
stray 2 joined group 1
```

**A remote stray is placed too, however faint its links are.** These three are 48 away from the outer
ring, and still join it. So a stray's group only says which is closest, and `sifted.strays` still tells
you which items were strays.

The kept items are grouped first, just as by `cluster_kept`. Then each stray joins the group whose kept
items it has the most link weight to, or the lowest-numbered of several that tie.
- Faint links count, and repeated links add up. Links to other strays don't count, so a stray with no
  link to a kept item has no group, and its label is none.
- Each group's items are in rising order, with its strays. Groups keep their numbers, even if a stray
  becomes one's first item. The splits and boundaries are still those of the kept items.
- A stray and its copies are placed as one, by the total of all their links, so they share a group even
  if only one of them is linked to it.
- If you ask for more groups than there are distinct kept items, no stray is placed, because no group
  may then hold two different items (see Duplicates).

## Duplicates
Items with a distance of 0, or a similarity of 1, are copies of one distinct item.
- To allow for rounding, a similarity counts as 1 from 1e-12 under it to 0.00001 over.
- A cosine of F32 vectors can fall further under. So two items are also the same if their similarity
  is at least 0.99999, and is exactly what each gets with itself. Vectors that only nearly match may
  stay distinct, and many of those can become a group of their own.
- An item is only measured with itself when it's in a pair whose similarity is at least 0.99999 and
  doesn't count as 1, and then at most once for each such pair. Any other answer than the pair's,
  even a NaN or one over 1, just means that they aren't the same. If your measure fails, so does
  linking. Two different items are measured at most once, with the earlier first.
- Copies share a group, unless you ask for more groups than there are distinct items. Then you still
  get as many as you asked for, and no group holds two different items.
- `network.duplicates()` has a set for each distinct item, with its copies.
- Each copy has its own label and links, and counts in every weight and volume. It's linked to its
  original's neighbors, even one that your measure says the copy mustn't be linked to.
- Patterns and eigenvalues are those of the network with each item's copies merged into one, which
  has all their volume. Only a split that has to divide copies gives them different values.
- If your measure disagrees with itself, the order of the list decides. An item is a copy of the
  latest earlier item that it's the same as, leaving out those that are copies themselves. So if A is
  the same as B, and B as C, but A isn't the same as C, the list A, B, C has two distinct items: A
  with its copy B, and C.
- A network from `Network.new` has no duplicates, whatever its links weigh.

The suggested count is never more than the number of distinct items, and with only a few of those,
expect it to be low. There's one eigenvalue for each, so no gap follows the last, and a group for each
is only suggested if none of them are linked. Ninety 0s and ten 100s get a count of 1, since there's
no other distance to compare theirs with. Thirty each of 0, 1 and 100 get 2. If you want a group for
each value, ask for that many.

### Repeats and spacing
Links are scaled to each item's **spacing**, which is the distance that takes in half of its neighbors.
Copies don't count toward that, so repeating a shape's points leaves the links among them as they were.

The one exception is for large groups with few distinct values, such as 100 each of 0, 1, 2, 100, 101,
102, 200, 201 and 202. An item's **short spacing** stops at the first jump, where its next neighbor is
at least 4 times as far, by which it has taken in as many items once copies are counted. It gets that
spacing if at least three quarters of its neighbors, counting copies, have a short spacing of no more
than a quarter of its full one.

The rule has limits:
- **Groups with few values need that jump, and neighbors that are tight too.** With 100 each of 0, 1,
  2, 7, 8, 9, 14, 15 and 16, the count is 1. Lower `neighbors` for those: 4 gives a count of 3.
- **A shape that's made of tight pairs or bunches looks the same** once they're repeated, so it can fall
  apart into them. Link just its distinct items.
- **Copies still add weight.** A remote item that's repeated can take a group, and very uneven repeats
  can move a boundary. With a random tenth of the demo's 900 uneven blobs listed 20 times, the count was
  right in 16 draws of 20, and the groups were at least 99% right in 19.

## Speed
Linking measures every pair, so its time grows with the square of the items, though its memory
doesn't. For more than about 100,000, find the neighbors with an index and use `Network.new`.
bench/main.stet gave these times on four cores, for points in a plane.

| Items | Linking | Suggesting | Clustering into up to 3 groups |
|-|-|-|-|
| 10,000 | 0.4 s | 0.4 s | up to 0.4 s |
| 100,000 | 40 s | 5 to 8 s | up to 7 s |

In 16 dimensions each took about three times as long. Memory stayed under 400 MB.

Measuring items with themselves costs little, unless most pairs have a similarity of 0.99999 or more.
Then linking calls your measure two or three times as often.

Setting strays aside usually takes much less time than a suggestion. A chain of 200,000 items that go
one after another took 0.1 s, where a suggestion for it took 4 s. Networks with 2 million links took
0.4 to 1.4 s.

Placing takes one pass over the links. For 200,000 strays with 2 million links to kept items, it added
under 0.1 s.

Suggesting takes longer with a high `max_groups`. For 2000 points, 100 took 1 s and 250 took 9 s.
Dividing copies can shave off one at a time, so 1000 groups of 20,000 copies took 14 s.

## What's proved
The claims are on the functions in spectral.stet, so your own proofs can rely on them. They're about
the calls that return. They hold for the network's links, whatever those are, so they don't say that
the groups or the count suit your data.

For every network and count, whenever `cluster` returns groups:
- There are exactly as many as you asked for, numbered in the order of their first items. Each item
  is in just one, and none is empty.
- Items with no path of links between them never share a group, if you asked for at least as many
  groups as there are pieces. If you asked for no more than that, no link is cut.
- With at least as many groups as pieces, the groups are just what the reported splits make of the
  pieces. Each split divides one whole group, of those that the earlier splits left.
- No threshold along a split's pattern has a lower conductance than the one reported. Its weight and
  volumes are exactly what the network's links among its members add up to.
- Each pair of linked groups has one boundary, and no other pair has any. Its weight and volumes are
  exactly what the links add up to, and the weakest boundary is first.
- Duplicates share a group, if you asked for no more groups than there are distinct items. If you
  asked for at least that many, no group holds two different items.

`BadGroupCount` comes exactly when the count is impossible.

Whenever `suggest_count` returns:
- The count is at least the number of pieces, and at most the number of distinct items. Only pieces
  take it over `max_groups`.
- The gaps are the ratios of the eigenvalues that it reports. The count is at the last clear gap that
  it reports, or else is the number of pieces.
- `stopped_at` is the limit N if there are more than N + 1 distinct items, and otherwise none. No gap
  that's reported lies beyond it.
- Every search for eigenvalues was held to your `accuracy`, and none failed.

It's only tested that the eigenvalues are the network's lowest, and that every count up to the limit
is considered. So it isn't proved that a clear gap is never missed.

Whenever linking returns, if your measure has no side effects:
- Each copy is the same as its original by your measure, and once the copies are left out, no two
  items are the same. So if the measure agrees with itself, the duplicates are exactly the items that
  it calls the same.

"The same" means a distance of 0, a similarity that counts as 1, or a similarity of at least 0.99999
that's exactly what each of the two gets with itself. It's proved that a similarity within 1e-12 of 1
counts as 1, but only tested that a lower one doesn't.

Whenever `set_aside_strays` returns:
- Every kept item passes both tests, and no stray is in any set of items that passes, so none could be
  put back, alone or with others. Working out the bar, and which links are faint, is only tested.
- The strays are in rising order, and duplicates are all kept or all set aside.
- The kept items' network has exactly your network's links among them, and the same copies.

`BadStraySetting` comes exactly when a setting is out of range.

Whenever `suggest_kept_count` or `cluster_kept` returns:
- Its answer is that of `suggest_count` or `cluster` for the kept items' network, with each item named
  by its position in your list. So what's proved of those two holds for that network, and no stray's
  link counts in a boundary. The exception is a count that's enough for your whole network's pieces
  with a kept item, but not for the kept items' pieces. Then the call can't fail, no link between kept
  items is cut, there are no splits or boundaries, and groups are still numbered in order.
- Items from two pieces of your whole network never share a group, if you asked for at least as many
  groups as it has pieces with a kept item.
- Each item is either a stray, with no label, or in just one group. There are exactly as many groups
  as you asked for, and none is empty.
- No stray is in a split, and a split's weight and volumes are exactly what your network's links among
  its members add up to.

`BadGroupCount` comes from `cluster_kept` exactly when the kept items can't make that many groups.

Whenever `cluster_and_place` returns:
- Each kept item's group, the number of groups, the splits and the boundaries are those that
  `cluster_kept` gives.
- No item is in two groups. Each group has just the items with its label, in rising order.
- Items from two pieces of your whole network still never share a group, if you asked for at least as
  many groups as it has pieces with a kept item.
- A stray never joins a group unless a path of links connects it to one of that group's kept items.
- If you asked for no more groups than there are distinct kept items, each stray is in the group whose
  kept items it and its copies have the most link weight to, or the lowest of several that tie. It has
  no group just if they have no link to a kept item. If you asked for more, no stray has a group.
- A stray and its copies all have the same group, or all have none.

`cluster_and_place` fails exactly when `cluster_kept` does. It's only tested that both give the same
failure.

The compiler also checks that these calls use no clock, no outside random numbers and no other port,
apart from what your measure does.

Convergence is checked on every call. It's proved that no pattern is used unless its reported
residual is as small as your `accuracy` asks. Working out that residual is only tested, except for a
split between pieces, where it's proved to be 0.

The rest is only tested:
- the eigenvalues, the residuals, and that the patterns are the slowest. They're compared with a dense
  solver on drawn networks of up to 60 distinct items, with and without copies, and with known
  spectra on up to 100,000 items (test/large/rings.stet). Eigenvalues that differ by only a few times the
  tolerance can be taken for each other.
- which items get linked, and by what weights, and which is the original when a measure disagrees with
  itself. They're compared with a plain model.
- which pairs your measure is asked about, and when it's asked about an item with itself
- the bar, which links are faint, and that later copies count in neither median. The bar and the strays
  are compared with a plain model.
- the choice of which pattern and group to split, of when a group's pieces are parted, and of which
  pieces share a group
- that repeats don't spoil the demo's shapes, and that large groups with few values are found
- the suggestion's text, and that `stopped_at` is set just when a higher limit really gives more gaps
- the float that `conductance()` returns, and that the suggested count suits the data
- that a valid measure is accepted and a bad one refused, that ordinary networks converge, that calls
  end without a panic, and that the same input gives the same answer
- that a high `max_groups`, `count` or `neighbors` takes seconds for 2000 points (test/large/arguments.stet)
- that setting strays aside is quick when 200,000 go one after another, even if the two tests take
  turns or the least size is large, and so is grouping 50,000 pieces that strays broke (test/large/strays.stet)
- that placing 200,000 strays among 50,000 groups is quick (test/large/placing.stet)

# spectral

This is a Stet package that finds groups of any shape, such as rings and spirals, in any items that
have a distance or a similarity. It links each item to its near neighbors, computes the slowest
patterns of diffusion over those links (eigenvectors), and cuts along them where little link weight is
lost. You get the groups, the weakness of each boundary, and a suggested count with its evidence.

Start with [First steps](#first-steps), and read [Limits](#limits) before you trust an answer. The
exact rules and proofs are at the end.

## First steps
Add the package to your project with `stet add DIR local/spectral`, where DIR is this folder. If you
have no project yet, `stet new . tool empty` makes one in an empty folder. Put this in src/main.stet,
and run it with `stet run src/main.stet`. It links the points of two rings, asks how many groups they
make, and then finds those groups.

```stet
import math { tau }
import local/spectral

data Point { x: F64, y: F64 }

fn ring(radius: F64, size: Size) -> List<Point> {
  List.filled_by(size, i => {
    angle = tau * F64(i) / F64(size)
    Point { x: radius * angle.cos(), y: radius * angle.sin() }
  })
}

fn main() {
  points = ring(1.0, 80) + ring(2.0, 60)
  network = spectral.link_by_distance(points, (a, b) => (a.x - b.x).hypot(a.y - b.y))

  suggestion = spectral.suggest_count(network)
  Console.print("{suggestion}")

  found = spectral.cluster(network, suggestion.count)
  Console.print("sizes {found.groups.map(group => group.size)}")
  for boundary in found.boundaries {
    Console.print("{boundary.groups}: conductance {boundary.cut.conductance().to_fixed(4)}")
  }
}
```
```text
2 groups: eigenvalue 3 is 18.0 times eigenvalue 2 (counts over 10 weren't considered)
sizes [80, 60]
(0, 1): conductance 0.0005
```

Results name an item by its position in your list, so `found.groups[0]` has the positions of the first
group's points, and `found.labels[5]` is the group of `points[5]`.

For a picture, run `stet build demo/main.stet -o tmp/demo && tmp/demo` in this folder. It draws rings,
spirals and uneven blobs with their groups.

### Reading the results
- The **suggested count** is at the last gap where one eigenvalue is at least 5 times the one before.
  With no such gap, it's the number of pieces.
- A **piece** is a set of items that links connect. If you ask for fewer groups than there are
  pieces, the largest get one each and the rest share one.
- A **cut** has the `weight` of its links, and the `volumes` of its sides, which add up the links of
  each of their items. `conductance()` is the weight over the smaller volume. Near 0 is a weak boundary.
- A **boundary** is the `cut` between two of the final `groups`. Groups with no link have none.
- A **split** divided one group's `members` into `low_side()` and `high_side()`, at a `threshold`
  along `mode.pattern`. Its `cut` only counts the links among those members.
- **Duplicates** are items with a distance of 0, or a similarity of 1. They're copies of one **distinct
  item**, and share a group unless you ask for more groups than there are distinct items.

### Items that belong to no group
Such items can spoil the count and the groups, so set them aside first. A **stray** is an item whose
links are too light, or that's firmly connected to too few others. `cluster_kept` leaves the strays with
no group, and `cluster_and_place` puts each in the group that it's most strongly linked to.

```stet
import local/spectral

fn main() {
  // There are two runs of ten numbers, and then three that are far from both.
  numbers = List.filled_by(20, i => F64(i / 10 * 100 + i % 10)) + [900.0, 900.5, 901.0]
  network = spectral.link_by_distance(numbers, (a, b) => (a - b).abs())

  sifted = spectral.set_aside_strays(network)
  Console.print("strays {sifted.strays}")

  count = spectral.suggest_kept_count(sifted).count
  kept = spectral.cluster_kept(sifted, count)
  Console.print("sizes {kept.groups.map(group => group.size)}")

  placed = spectral.cluster_and_place(sifted, count)
  for item in sifted.strays {
    match placed.labels[item] {
      some(group) => Console.print("stray {item} joined group {group}")
      none => Console.print("stray {item} has no group")
    }
  }
}
```
```text
strays [20, 21, 22]
sizes [10, 10]
stray 20 joined group 1
stray 21 joined group 1
stray 22 joined group 1
```

## Calls
| Call | What it does |
|-|-|
| `link_by_distance(items, distance, neighbors: 10)` | It makes a `Network`. A distance is 0 for duplicates, and infinity for items that mustn't be linked. A negative one or a NaN fails with `BadDistance`. |
| `link_by_similarity(items, similarity, neighbors: 10)` | It does the same for a similarity, such as a cosine. That's 1 for duplicates, and 0 or less for items that mustn't be linked. More than 1 or a NaN for two different items fails with `BadSimilarity`. Your measure may be asked about an item with itself. |
| `Network.new(item_count, links)` | It takes your own `Link { a, b, weight }`s, whose weights are whole numbers and aren't rescaled. It can fail with `UnknownItem`. |
| `suggest_count(network, max_groups: 10)` | It returns a `count` and its `reason`, with the `eigenvalues`, the `gaps` between them and the `piece_count`. `stopped_at` is the highest count that it considered, or none if a higher `max_groups` would consider no more. |
| `cluster(network, count)` | It returns each item's group in `labels`, each group's items in `groups`, the `splits` that made them and the `boundaries` between them. It fails with `BadGroupCount` if the items can't make that many groups. |
| `set_aside_strays(network, percentage: 40, least_size: 5)` | It returns a `Sifted`, with the `strays` in rising order and the `bar` that a kept item's links reach. It fails with `BadStraySetting` unless the percentage is from 0 to 100 and the least size is 1 or more. |
| `suggest_kept_count(sifted, max_groups: 10)` | This is `suggest_count` for the kept items. |
| `cluster_kept(sifted, count)` | This is `cluster` for the kept items, except that it also keeps your whole network's pieces apart. `labels` has an entry for every item in your list, which is none for a stray. |
| `cluster_and_place(sifted, count)` | This is `cluster_kept`, after which each stray joins the group that it's most strongly linked to. A label is none for a stray that can't be placed. |

To link by a score with no limit, use `if score < 0.0 { 0.0 } else { score / (1.0 + score) }` as the
similarity. It leaves items unlinked if their score is 0 or less.

Counting and clustering fail with `NotConverged` if a pattern doesn't settle, and that says how far off
it was. To try for longer, pass `accuracy: spectral.Accuracy { max_rounds: 5000 }`. The default is 1000
rounds, to a `tolerance` of 1e-6.

## What's proved, and what's only tested
These things are proved of every call that returns:
- You get exactly as many groups as you asked for. None is empty, and no item is in two.
- Items with no path of links between them never share a group, if you ask for enough groups.
- Each split is at the best threshold along its pattern. The cost of a split or a boundary is exactly
  the weight of the links that it cuts, leaving out those of strays.
- Duplicates share a group, unless you ask for more groups than there are distinct items, not counting
  strays.
- The suggested count follows from the eigenvalues that are reported with it.
- Every kept item passes both of the tests under [Strays](#strays), and no stray could be put back so
  that it passes too. Placing strays changes no kept item's group.

Convergence is checked on every call, so you never get an answer from a pattern that didn't settle.

The numerical work and the choices are only tested. That includes which items get linked and by what
weights, the eigenvalues and their residuals, which pattern and group are split, the bar for strays, and
which links are faint. No proof says that the groups or the count suit your data.
[The proofs in full](#the-proofs-in-full) has the exact statements.

To run the proofs and the tests, use `stet prove` and `stet test --scripts` in this folder.

## Limits
### Counts
- **The count is a hint.** Groups that touch or are thinly sampled are often counted as one, and random
  points along one line as several.
- **It can miss groups beyond `max_groups`.** If there are more weakly linked groups than that, the count
  can be as low as 1, so raise it when all the eigenvalues are tiny.
- **It's low when there are only a few distinct items,** and never more than their number. There's one
  eigenvalue for each, so no gap follows the last, and a group for each is only suggested if none of them
  are linked. Ninety 0s and ten 100s get a count of 1, since there's no other distance to compare theirs
  with. Thirty each of 0, 1 and 100 get 2. If you want a group for each value, ask for that many.

### Small groups and long shapes
- **Tight groups of up to 5 can be cut through, however far apart they are.** A group needs more than
  `neighbors / 2` items to stand out, so fewer neighbors help. Three far groups of four points get a count
  of 1, and with `neighbors: 6` they're counted and found.
- **A shape can fall into pieces.** Raise `neighbors` if it does.
- **Two items that lie together, far from the rest, make a group,** and use up one of those that you asked
  for, unless you set them aside. Even then a group has no least size, so a remote item that's listed twice
  may get one.
- **A long shape can hide a boundary elsewhere, even in another piece.** The longer it is, the weaker a cut
  across it looks, so a long ring can be halved while two other groups stay together.
- **Items that a cut parts from the rest of their group are never moved back to their neighbors.** So a
  group can hold items that have no link to the rest of it, and they get groups of their own if you ask
  for enough.

### Setting strays aside
- **Clean data can lose a few items,** such as those at the thin edge of a group. A lower percentage
  keeps more.
- **A whole real group can be set aside for being small or lightly linked.** Take groups of 30 and 10, each
  with equal links between all its pairs, and one light link between them. `cluster` finds both, but all 10
  are strays.
- **A thin shape can break where its strays go,** and then counts as several pieces. It can even unravel:
  a chain of equal links is kept whole at 50 percent, and is all strays at 51.
- **Dense scatter can stay,** since its items hold each other up, and so can scatter that lies close
  to a group. In ten draws of two spirals of 500 points in all, with 50 more scattered over them, the
  defaults set aside 14 to 22 of the 50. Asking for 2 groups then parted the spirals in eight draws,
  but the suggested count was 2 in only two. With 250 scattered points, none came out right.
- **A remote stray is placed too, however faint its links are.** The three in the example are nearly 800
  away from their group. So a stray's group only says which is closest, and `sifted.strays` still tells you
  which items were strays.
- **Some strays can't be placed.** One gets no group if neither it nor a copy of it is linked to a kept
  item. None is placed if you ask for more groups than there are distinct kept items.

### Measures
- **An overlap coefficient, or a distance that skips missing fields, disagrees with itself.** It calls
  different items the same, and then the order of your list decides which are copies. That can part equal
  items: by their overlap, the sets {1, 2}, {1, 2, 3, 4}, {3, 4} and {1, 2, 3, 4} get the groups 0, 0, 1
  and 1. It can also make all items copies of one, as when an empty row is listed first.
- **Long F32 vectors of equal entries can round by more than 0.00001.** Then linking fails with
  `BadSimilarity`, as it did for 2000 entries, or misses their copies, as it did for 3000.
- **Vectors that only nearly match may stay distinct,** and many of those can become a group of their own.
- **Scores near 100,000 or over can count as duplicates,** so scale yours down before you turn them into
  similarities.

### Repeated items
- **Copies add weight.** A remote item that's repeated can take a group, and very uneven repeats
  can move a boundary. With a random tenth of the demo's 900 uneven blobs listed 20 times, the count was
  right in 16 draws of 20, and the groups were at least 99% right in 19.
- **A copy is linked to its original's neighbors,** even one that your measure says the copy mustn't be
  linked to.
- **Large groups with few values need a 4-fold jump in distance between them,** and neighbors that are
  tight too (see [Spacing](#spacing)). With 100 each of 0, 1, 2, 7, 8, 9, 14, 15 and 16, the count is 1.
  Lower `neighbors` for those, since 4 gives a count of 3.
- **A shape that's made of tight pairs or bunches looks like such groups** once they're repeated, so it
  can fall apart into them. Link just its distinct items.

### Speed and convergence
- **Linking measures every pair,** so its time grows with the square of the items, though its memory
  doesn't. For more than about 100,000, find the neighbors with an index and use `Network.new`.
- **A large network whose groups have no shape can take minutes.** A looser tolerance helps. For two groups
  of 100,000 items, each linked at random within itself, a tolerance of 0.1 gave the same groups several
  times as fast.
- **A pattern may not settle if many eigenvalues nearly tie,** as they do when one item is linked to all of
  a long ring. Try a looser tolerance, such as 0.001.
- **Eigenvalues that differ by only a few times the tolerance can be taken for each other.**
- **Suggesting takes longer with a high `max_groups`.** For 2000 points, 100 took 1 s and 250 took 9 s.
- **Dividing copies can shave off one at a time,** so 1000 groups of 20,000 copies took 14 s.
- **Linking calls your measure two or three times as often** if most pairs have a similarity of 0.99999 or
  more. Otherwise measuring items with themselves costs little.

## Usual times
bench/main.stet gave these times on four cores, for points in a plane. To run it, use
`stet build bench/main.stet -o tmp/bench && tmp/bench 10000`.

| Items | Linking | Suggesting | Clustering into up to 3 groups |
|-|-|-|-|
| 10,000 | 0.4 s | 0.4 s | up to 0.4 s |
| 100,000 | 40 s | 5 to 8 s | up to 7 s |

In 16 dimensions each took about three times as long. Memory stayed under 400 MB.

Setting strays aside usually takes much less time than a suggestion. A chain of 200,000 items that go
one after another took 0.1 s, where a suggestion for it took 4 s. Networks with 2 million links took
0.4 to 1.4 s.

Placing takes one pass over the links. For 200,000 strays with 2 million links to kept items, it added
under 0.1 s.

## The rules in full
NOTES.md has the finer points that this page leaves out.

### Counting and converging
The suggestion's **limit** N is the larger of `max_groups` and the number of pieces. If there are more
than N + 1 distinct items, `stopped_at` is N, and its text ends with "(counts over N weren't considered)".
There may or may not be a clear gap further on.

A pattern has settled when its residual is at most the tolerance times its eigenvalue, plus 1e-12. A
looser tolerance than the default only applies once 10 rounds are done, since before that it could take
noise for a pattern.

### Splitting
A connected group offers the split with the least conductance of any along its five slowest patterns.
The weakest split that any group offers is made next.

A cut can leave a group in pieces. Items that it parts from the rest of their group stay on the side where
it put them, until they have the weakest boundary on offer. Each piece is judged by the share of its
volume that earlier cuts took, which is 1 for a lone item. The group offers the weaker of two splits, or
the first if they tie:
- One **between its pieces**, which parts the two with the lowest shares, and deals out the rest in turn.
  It counts as having the higher of those two shares as its conductance, though its `cut` weighs 0.
- The weakest **within any one piece**, judged by that piece alone. Its pattern is 0 for the other
  pieces, so they all go to one side, and the threshold and the `cut` are those of the whole group.

### Strays
The **kept** items are the largest set in which each passes two tests, counting only links between
kept items. So losing one item can make a stray of another, and all of them may go.
1. Its **strength**, the total weight of its links, reaches the bar. An item and its copies pass or
   fail together, by the sum of their strengths, so a link between two of them counts at both ends.
2. Links that aren't faint connect it, by some path, to at least `least_size` items, counting itself
   and every copy.

The **bar** is `percentage` of the median strength, rounded up. That median leaves out items with no
links. A link is **faint** if it weighs less than a hundredth of the median link, where repeated links
between two items count as one, with their total weight. Both medians are worked out once, from the
whole network, as if each item's later copies and their links weren't in it. The median of an even
number of values is the lower of the middle two, and of none is 0.

The count and the groups are just those of a network of only the kept items, with the links between
them at their old weights, faint ones too. Nothing is measured again, and copies are still copies. So
you can't ask for more groups than there are kept items, and keeping none is like having no items.
Groups and splits still name each item by its position in your whole list. A percentage of 0 with a
least size of 1 keeps everything.

There's one exception, since losing a stray can break a piece in two. Count your whole network's pieces
that have a kept item. If you ask for at least that many groups, items from two of them never share one,
with or without placing. If that's still fewer groups than the kept items have pieces, each counted piece
starts as one group. Then the kept items' pieces take groups of their own, largest first, passing over
any that's already alone. No link between kept items is cut, so there are no splits or boundaries.

### Placing strays
The kept items are grouped first, just as by `cluster_kept`. Then each stray joins the group whose kept
items it has the most link weight to, or the lowest-numbered of several that tie.
- Faint links count, and repeated links add up. Links to other strays don't count, so a stray with no
  link to a kept item has no group, and its label is none.
- Each group's items are in rising order, with its strays. Groups keep their numbers, even if a stray
  becomes one's first item. The splits and boundaries are still those of the kept items.
- A stray and its copies are placed as one, by the total of all their links, so they share a group even
  if only one of them is linked to it.
- If you ask for more groups than there are distinct kept items, no stray is placed, because no group
  may then hold two different items.

### Duplicates
Items with a distance of 0, or a similarity of 1, are copies of one distinct item.
- To allow for rounding, a similarity counts as 1 from 1e-12 under it to 0.00001 over.
- A cosine of F32 vectors can fall further under. So two items are also the same if their similarity
  is at least 0.99999, and is exactly what each gets with itself.
- An item is only measured with itself when it's in a pair whose similarity is at least 0.99999 and
  doesn't count as 1, and then at most once for each such pair. Any other answer than the pair's,
  even a NaN or one over 1, just means that they aren't the same. If your measure fails, so does
  linking. Two different items are measured at most once, with the earlier first.
- Copies share a group, unless you ask for more groups than there are distinct items. Then you still
  get as many as you asked for, and no group holds two different items.
- `network.duplicates()` has a set for each distinct item, with its copies.
- Each copy has its own label and links, and counts in every weight and volume. It's linked to its
  original's neighbors.
- Patterns and eigenvalues are those of the network with each item's copies merged into one, which
  has all their volume. Only a split that has to divide copies gives them different values.
- If your measure disagrees with itself, the order of the list decides. An item is a copy of the
  latest earlier item that it's the same as, leaving out those that are copies themselves. So if A is
  the same as B, and B as C, but A isn't the same as C, the list A, B, C has two distinct items: A
  with its copy B, and C.
- A network from `Network.new` has no duplicates, whatever its links weigh.

### Spacing
Links are scaled to each item's **spacing**, which is the distance that takes in half of its neighbors.
Copies don't count toward that, so repeating a shape's points leaves the links among them as they were.

The one exception is for large groups with few distinct values, such as 100 each of 0, 1, 2, 100, 101,
102, 200, 201 and 202. An item's **short spacing** stops at the first jump, where its next neighbor is
at least 4 times as far, by which it has taken in as many items once copies are counted. It gets that
spacing if at least three quarters of its neighbors, counting copies, have a short spacing of no more
than a quarter of its full one.

## The proofs in full
The claims are on the functions in spectral.stet, so your own proofs can rely on them. They're about
the calls that return, and hold for the network's links, whatever those are.

For every network and count, whenever `cluster` returns groups:
- There are exactly as many as you asked for, numbered in the order of their first items. Each item
  is in just one, and none is empty.
- Items with no path of links between them never share a group, if you asked for at least as many
  groups as there are pieces. If you asked for no more than that, no link is cut.
- With at least as many groups as pieces, the groups are just what the reported splits make of the
  pieces. Each split divides one whole group, of those that the earlier splits left.
- No threshold along a split's pattern has a lower conductance than the one reported. Its weight and
  volumes are exactly what the network's links among its members add up to.
- Each pair of linked groups has one boundary, and no other pair has any. Its weight and volumes are
  exactly what the links add up to, and the weakest boundary is first.
- Duplicates share a group, if you asked for no more groups than there are distinct items. If you
  asked for at least that many, no group holds two different items.

`BadGroupCount` comes exactly when the count is impossible.

Whenever `suggest_count` returns:
- The count is at least the number of pieces, and at most the number of distinct items. Only pieces
  take it over `max_groups`.
- The gaps are the ratios of the eigenvalues that it reports. The count is at the last clear gap that
  it reports, or else is the number of pieces.
- `stopped_at` is the limit N if there are more than N + 1 distinct items, and otherwise none. No gap
  that's reported lies beyond it.
- Every search for eigenvalues was held to your `accuracy`, and none failed.

It's only tested that the eigenvalues are the network's lowest, and that every count up to the limit
is considered. So it isn't proved that a clear gap is never missed.

Whenever linking returns, if your measure has no side effects:
- Each copy is the same as its original by your measure, and once the copies are left out, no two
  items are the same. So if the measure agrees with itself, the duplicates are exactly the items that
  it calls the same. That last step is `duplicates_are_kinds`, in src/network.stet.

"The same" means a distance of 0, a similarity that counts as 1, or a similarity of at least 0.99999
that's exactly what each of the two gets with itself. It's proved that a similarity within 1e-12 of 1
counts as 1, but only tested that a lower one doesn't.

Whenever `set_aside_strays` returns:
- Every kept item passes both tests, and no stray is in any set of items that passes, so none could be
  put back, alone or with others. Working out the bar, and which links are faint, is only tested.
- The strays are in rising order, and duplicates are all kept or all set aside.
- The kept items' network has exactly your network's links among them, and the same copies.

`BadStraySetting` comes exactly when a setting is out of range.

Whenever `suggest_kept_count` or `cluster_kept` returns:
- Its answer is that of `suggest_count` or `cluster` for the kept items' network, with each item named
  by its position in your list. So what's proved of those two holds for that network, and no stray's
  link counts in a boundary. The exception is a count that's enough for your whole network's pieces
  with a kept item, but not for the kept items' pieces. Then the call can't fail, no link between kept
  items is cut, there are no splits or boundaries, and groups are still numbered in order.
- Items from two pieces of your whole network never share a group, if you asked for at least as many
  groups as it has pieces with a kept item.
- Each item is either a stray, with no label, or in just one group. There are exactly as many groups
  as you asked for, and none is empty.
- No stray is in a split, and a split's weight and volumes are exactly what your network's links among
  its members add up to.

`BadGroupCount` comes from `cluster_kept` exactly when the kept items can't make that many groups.

Whenever `cluster_and_place` returns:
- Each kept item's group, the number of groups, the splits and the boundaries are those that
  `cluster_kept` gives.
- No item is in two groups. Each group has just the items with its label, in rising order.
- Items from two pieces of your whole network still never share a group, if you asked for at least as
  many groups as it has pieces with a kept item.
- A stray never joins a group unless a path of links connects it to one of that group's kept items.
- If you asked for no more groups than there are distinct kept items, each stray is in the group whose
  kept items it and its copies have the most link weight to, or the lowest of several that tie. It has
  no group just if they have no link to a kept item. If you asked for more, no stray has a group.
- A stray and its copies all have the same group, or all have none.

`cluster_and_place` fails exactly when `cluster_kept` does. It's only tested that both give the same
failure.

The compiler also checks that these calls use no clock, no outside random numbers and no other port,
apart from what your measure does.

Convergence is checked on every call. It's proved that no pattern is used unless its reported
residual is as small as your `accuracy` asks. Working out that residual is only tested, except for a
split between pieces, where it's proved to be 0.

### What the tests check
The rest is only tested.
- The eigenvalues, the residuals, and that the patterns are the slowest, are compared with a dense
  solver on drawn networks of up to 60 distinct items, with and without copies. They're also compared
  with known spectra on up to 100,000 items (large/rings.stet).
- A plain model checks which items get linked, by what weights, and which is the original when a
  measure disagrees with itself. Tests also check which pairs your measure is asked about, and when
  it's asked about an item with itself.
- A plain model checks the bar and the strays, and so which links are faint. Later copies are tested to
  count in neither median.
- Tests check the choice of which pattern and group to split, of when a group's pieces are parted, and
  of which pieces share a group.
- They check that repeats don't spoil the demo's shapes, that large groups with few values are found,
  and that the suggested count suits the data.
- They check the suggestion's text, that `stopped_at` is set just when a higher limit really gives more
  gaps, and the float that `conductance()` returns.
- They check that a valid measure is accepted and a bad one refused, that ordinary networks converge,
  that calls end without a panic, and that the same input gives the same answer.
- A high `max_groups`, `count` or `neighbors` takes seconds for 2000 points (large/arguments.stet).
- Setting strays aside is quick when 200,000 go one after another, even if the two tests take turns or
  the least size is large. So is grouping 50,000 pieces that strays broke (large/strays.stet).
- Placing 200,000 strays among 50,000 groups is quick (large/placing.stet).
- The examples on this page print what it shows (test/readme.sh).

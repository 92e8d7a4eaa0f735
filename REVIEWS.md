# Reviews

## 2027-01-08, at f7c0f84
One bug was found. Settings are the defaults unless a case gives others.

### Bug: repeating the items spoils the groups and the count, with no warning
**Input.** Take points from demo/shapes.stet, and list them all five times:

```stet
once = Shape.uneven_blobs.points(900, seed: 1)
points = once + once + once + once + once
network = spectral.link_by_distance(points, distance)
// Then suggest_count(network) and cluster(network, 3).
```

**The right answer** is a count of 3, and the three blobs, with 1500 items each. That's what the same
points get when they're listed one, two or three times. Repeating every item equally moves no point and
favors no place, and README.md doesn't warn that it could matter. Any table in which each row
appears several times is like this.

**What it did.** It suggested 9 groups. Asked for 3, it put two whole blobs in one group, and gave a
group to two points of the third. Other shapes go the same way (all with seed 1):

| Points | Listed once: count, sizes | Listed five times: count, sizes |
|-|-|-|
| `uneven_blobs`, 900 | 3, [300, 300, 300] | 9, [3000, 1490, 10] |
| `uneven_blobs`, 3000 | 3, [999, 999, 1002] | 1, [14980, 10, 10] |
| `rings`, 500 | 3, [167, 167, 166] | 5, [825, 1665, 10] |
| `cloud`, 1000 | 1, [1000] | 8, [5000] |

The repeated lists have no strays, so setting those aside doesn't help. `neighbors: 50` mends the
second row. The harm begins with fewer copies. Of seeds 1 to 20, this many came out right:

| Times listed | 1 | 2 | 3 | 5 |
|-|-|-|-|-|
| The count for `spirals`, 1000 | 20 | 16 | 6 | 4 |
| The groups for `rings`, 300 | 20 | 19 | 14 | 2 |

### For the owner to decide
These follow the rules as they're written, but could hurt a user.
1. **Setting strays aside can put unconnected items in one group.** Take clumps of 0 to 6, 8 to 13 and
   14 to 18, with a link of 100 between each pair in a clump, and links of 30 from 7 to 6 and to 8.
   That's two pieces, and `cluster(network, 2)` gives them a group each. But 7 is a stray, so
   `cluster_kept` and `cluster_and_place` see three pieces, and for 2 groups put 8 to 18 together, with
   no link between the two clumps. Rule 15 allows that. Should SPEC.md's "disconnected pieces never
   share a group" hold for the whole network here?
2. **A whole real group can be set aside for being small.** With such clumps of 30 and 10, joined by a
   link of 1, `cluster` finds both. But all 10 are strays, the kept count is 1, and
   `cluster_and_place(sifted, 2)` halves the large clump and leaves 9 items with no group. README.md
   only warns that clean data can lose "a few items", and that thin shapes can unravel.
3. **README.md's `score / (1.0 + score)`, "for a score with no limit", is wrong below -1.** A score of
   -2 fails with `BadSimilarity`, and one of -200,000 silently makes its two items duplicates. Dot
   products and log-likelihoods can be that low. Should it say to raise negative scores to 0 first?
4. **Equal F32 vectors can round further than 0.00001.** Take a unit vector of equal entries, and add
   up its dot product with its copy in order, as an F32. With 2000 entries that's 1.0000187, and
   linking fails. With 3000 it's 0.9999696, and the two aren't duplicates.
5. **Asking for one more group can silently stop all placing,** as NOTES.md's second open question
   says. With twenty 0s, twenty 1s and a 50, the 50 is placed for 2 groups, and not for 3.
6. **Two values far apart count as one group.** Ninety 0s and ten 100s get 1, as README.md says.
7. **Hubs can fail to converge.** A ring of 8000 with one item linked to all of it did for 2 groups,
   and so did a drawn network of 600 items, mostly leaves of two hubs, for 8. Both said so, and a
   tolerance of 0.001 got an answer.

### What was tried, and held
- Strays, the bar and placing agreed with a separate model, written from README.md and the ticket, on
  6000 drawn inputs with ties, copies, repeated links and the largest weights.
- 150 networks of 2 to 40 planted clumps got the right count and groups, also at a tolerance of 0.5.
  A hypercube, a torus and a star got their known, repeated eigenvalues.
- 700 drawn inputs of up to 3000 items (trees, hubs, tag sets, counts, heavy tails, mixed scales) gave
  no panic, and no failure but the one in 7. Grids, one-hot vectors and rounded values ran too.
- Chains, stars and pairs of 100,000 to 200,000 items took at most 10 s a call. The slowest call was
  28 s, for 25 groups of 20,000 points in 50 dimensions, a quarter of them remote.
- No items, extreme settings, and units of 1e-150 and 1e150 were handled. One core and four gave the
  same answers. README.md's three examples print what it says, from a project that adds the package.

## 2027-01-08, a second look, at 7b3113a
No new bug was found. The one above is still open, since no code has changed. Settings are the defaults
unless a case gives others.

### For the owner to decide
These follow the rules as they're written, but could hurt a user. The worst is first.
1. **An item with one light link can be cut from it, and then take a whole group.** NOTES.md allows
   that, but README.md doesn't warn of it. Here are three groups of 100, with 300 leaves:

   ```stet
   var rng = random.new(8), links = List<Link>()
   for a in 0..300 {
     for _ in 0..4 { links.push(Link { a, b: a / 100 * 100 + rng.below(100), weight: 1000 }) }
   }
   for _ in 0..150 { links.push(Link { a: rng.below(300), b: rng.below(300), weight: 1000 }) }
   for a in 300..600 { links.push(Link { a, b: rng.below(300), weight: 1 }) }
   ```

   `cluster(Network.new(600, links), 3)` gives sizes [199, 400, 1], and 4 groups give
   [199, 203, 197, 1]. The lone item is 362. Its split shows a cost of 0, though its boundary has a
   conductance of 1. That's one seed in 100, and setting strays aside mends it.

   The tolerance of 0.001 that README.md suggests can bring it on. Take groups of 300, 200 links
   across, 900 leaves, weights of 1,000,000,000 and seed 2. The suggested count is 3, with a clear gap,
   and the default finds the three groups, but 0.001 gives [1195, 604, 1]. I didn't see it with
   linked points.
2. **One much-repeated remote row can hide strays.** Add 100 copies of (-999, -999), as for "no
   value", to README.md's three far points and two rings. Then there are no strays, the kept count is
   4, and `cluster_and_place(sifted, 3)` gives [3, 140, 100], with both rings in one group. With 80
   copies the strays are 0, 1 and 2, and the sizes are [80, 63, 80]. Should each copy's links count
   toward the median link, as NOTES.md says?
3. **A measure that calls different items the same can part equal ones, or merge everything.**
   README.md says that the order decides, but these are common measures:
   - By the overlap coefficient (shared tags over the smaller set's size), the list {1, 2},
     {1, 2, 3, 4}, {3, 4}, {1, 2, 3, 4} gets the labels [0, 0, 1, 1] for 2 groups. The two equal sets
     are parted.
   - With a distance that skips missing fields, an empty row is 0 from every other. Listed last, after
     three far blobs of 100, it does no harm. Listed first, it makes all 301 rows one distinct item, so
     the count is 1, and 3 groups are [299, 1, 1].
4. **A large network whose groups have no shape takes minutes.** Take two groups of 100,000, link each
   item to 5 at random in its own group, and add 100 links across, all of weight 1. On four cores,
   `cluster(network, 2)` took 112 s and `suggest_count` 210 s. A tolerance of 0.1 gave the same cut
   and count in 15 s and 20 s. README.md's times, of a few seconds for 100,000, are all for points.
5. **Groups of up to 5 can be cut through, however far apart they are.** Put four points, 0.001 apart
   along x, at each of (0, 0), (10, 0) and (20, 0). The count is 1, and 3 groups have sizes [4, 2, 6].
   `neighbors: 6` mends it, but README.md only gives that advice for a group "that's near others".
6. **A long shape can hide a boundary elsewhere, even in another piece.** Two normal blobs of 300, six
   deviations apart, are counted as 2 and parted. Add a far, even ring of 500, and the count is still
   2. With a ring of 8000, asking for 3 groups halves the ring and leaves the blobs together.

### What was tried, and held
- 1500 networks of 17 to 55 items, mixing weights from 1 to the largest, had the eigenvalues that a
  separate solver gave. None panicked or failed to converge, even at a tolerance of 0.
- 100 mixtures of rings and blobs, of very different sizes and scales, got the right count and groups,
  and the same strays when shuffled. Even lines, rings, strips and grids were counted as 1, with 2 to
  20 neighbors.
- Far blobs in 1 to 100 dimensions were parted, and so were blobs rounded to five different grids.
  Touching blobs with a remote point came out right at tolerances from 1e-6 to 0.5.
- Up to 5000 copies of one point inside a moon or a blob didn't spoil the groups. From 100 copies up
  they could change the count, which may be the bug above.
- From a project that adds the package, the largest `neighbors`, `max_groups`, `count` and
  `least_size` were handled, four tasks at once got the same answer, and a caller's own claim was
  proved from the package's.

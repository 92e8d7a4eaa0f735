# Reviews

## 2027-01-08, at f7c0f84
One bug was found. Settings are the defaults unless a case gives others.

### Bug: repeating the items spoils the groups and the count, with no warning
**Input.** Take points from demo/shapes.stet, and list them all five times:

```stet
once = Shape.uneven_blobs.points(900, seed: 1)
points = once + once + once + once + once
network = spectral.link_by_distance(points, distance)
// Then suggest_count(network) and cluster(network, 3).
```

**The right answer** is a count of 3, and the three blobs, with 1500 items each. That's what the same
points get when they're listed one, two or three times. Repeating every item equally moves no point and
favors no place, and README.md doesn't warn that it could matter. Any table in which each row
appears several times is like this.

**What it did.** It suggested 9 groups. Asked for 3, it put two whole blobs in one group, and gave a
group to two points of the third. Other shapes go the same way (all with seed 1):

| Points | Listed once: count, sizes | Listed five times: count, sizes |
|-|-|-|
| `uneven_blobs`, 900 | 3, [300, 300, 300] | 9, [3000, 1490, 10] |
| `uneven_blobs`, 3000 | 3, [999, 999, 1002] | 1, [14980, 10, 10] |
| `rings`, 500 | 3, [167, 167, 166] | 5, [825, 1665, 10] |
| `cloud`, 1000 | 1, [1000] | 8, [5000] |

The repeated lists have no strays, so setting those aside doesn't help. `neighbors: 50` mends the
second row. The harm begins with fewer copies. Of seeds 1 to 20, this many came out right:

| Times listed | 1 | 2 | 3 | 5 |
|-|-|-|-|-|
| The count for `spirals`, 1000 | 20 | 16 | 6 | 4 |
| The groups for `rings`, 300 | 20 | 19 | 14 | 2 |

### For the owner to decide
These follow the rules as they're written, but could hurt a user.
1. **Setting strays aside can put unconnected items in one group.** Take clumps of 0 to 6, 8 to 13 and
   14 to 18, with a link of 100 between each pair in a clump, and links of 30 from 7 to 6 and to 8.
   That's two pieces, and `cluster(network, 2)` gives them a group each. But 7 is a stray, so
   `cluster_kept` and `cluster_and_place` see three pieces, and for 2 groups put 8 to 18 together, with
   no link between the two clumps. Rule 15 allows that. Should SPEC.md's "disconnected pieces never
   share a group" hold for the whole network here?
2. **A whole real group can be set aside for being small.** With such clumps of 30 and 10, joined by a
   link of 1, `cluster` finds both. But all 10 are strays, the kept count is 1, and
   `cluster_and_place(sifted, 2)` halves the large clump and leaves 9 items with no group. README.md
   only warns that clean data can lose "a few items", and that thin shapes can unravel.
3. **README.md's `score / (1.0 + score)`, "for a score with no limit", is wrong below -1.** A score of
   -2 fails with `BadSimilarity`, and one of -200,000 silently makes its two items duplicates. Dot
   products and log-likelihoods can be that low. Should it say to raise negative scores to 0 first?
4. **Equal F32 vectors can round further than 0.00001.** Take a unit vector of equal entries, and add
   up its dot product with its copy in order, as an F32. With 2000 entries that's 1.0000187, and
   linking fails. With 3000 it's 0.9999696, and the two aren't duplicates.
5. **Asking for one more group can silently stop all placing,** as NOTES.md's second open question
   says. With twenty 0s, twenty 1s and a 50, the 50 is placed for 2 groups, and not for 3.
6. **Two values far apart count as one group.** Ninety 0s and ten 100s get 1, as README.md says.
7. **Hubs can fail to converge.** A ring of 8000 with one item linked to all of it did for 2 groups,
   and so did a drawn network of 600 items, mostly leaves of two hubs, for 8. Both said so, and a
   tolerance of 0.001 got an answer.

### What was tried, and held
- Strays, the bar and placing agreed with a separate model, written from README.md and the ticket, on
  6000 drawn inputs with ties, copies, repeated links and the largest weights.
- 150 networks of 2 to 40 planted clumps got the right count and groups, also at a tolerance of 0.5.
  A hypercube, a torus and a star got their known, repeated eigenvalues.
- 700 drawn inputs of up to 3000 items (trees, hubs, tag sets, counts, heavy tails, mixed scales) gave
  no panic, and no failure but the one in 7. Grids, one-hot vectors and rounded values ran too.
- Chains, stars and pairs of 100,000 to 200,000 items took at most 10 s a call. The slowest call was
  28 s, for 25 groups of 20,000 points in 50 dimensions, a quarter of them remote.
- No items, extreme settings, and units of 1e-150 and 1e150 were handled. One core and four gave the
  same answers. README.md's three examples print what it says, from a project that adds the package.

# Notes

## Rules that always hold
1. I get exactly as many groups as I asked for, and none is empty. Each item is in just one, except a
   stray. That's in none, unless I ask for strays to be placed, and then in at most one, which a path
   of links connects it to.
2. Items with no path of links between them in my whole network never share a group, if I ask for at
   least as many groups as it has pieces. Once strays are set aside, only the pieces with a kept item
   count, with or without placing.
3. No other threshold along a split's pattern gives a weaker boundary than the one I got.
4. The splits that I'm shown are the ones that made my groups. The cost that I'm shown for a split or
   a boundary is exactly the weight of the links that it cuts. No stray is in a split, and none of its
   links counts in any cost, even if it's placed.
5. I never get groups or a count from a calculation that didn't converge. I'm told that it didn't.
6. The same input always gives me the same answer.
7. Duplicates never get different groups, unless I ask for more groups than there are distinct items,
   not counting strays. Then no group holds two different items. An item and its copies are all kept
   or all set aside, and if they're strays, they all join one group or all have none. If my measure
   agrees with itself, equal items whose similarity is within 0.00001 of 1 are duplicates.
8. The suggested count is never more than the number of distinct items.
9. A suggestion says that higher counts weren't considered exactly when some higher limit would
   consider more.
10. When I set strays aside, every kept item passes both tests, and no strays could be put back,
    alone or together, so that they pass too. An item's later copies never count in the median
    strength or the median link.
11. The count and groups of what's kept are just those of a network of only the kept items, so the
    rules above hold for that network. Each item is still named by its position in my whole list.
    Only the choice of which pieces share a group differs, when I ask for enough groups for rule 2.
12. Placing strays never changes a kept item's group, a split or a boundary.

## Other rules
These are the ones that neither SPEC.md nor README.md gives.

### Linking
- Two items are linked if either is among the other's nearest. Of two that are equally near, the
  earlier in the list is taken.
- A link weighs 1,000,000,000 × exp(-distance² / the product of its items' spacings), rounded, and
  never less than 1.
- In an item's spacing, half of its neighbors is rounded down, but is at least one. An item with no
  jump has a short spacing that's the same as its full one.
- A similarity s stands for the distance sqrt(-ln s).
- A measure is taken to be symmetric. A distance is never asked about an item with itself.
- Of a pair that may be the same, the earlier item is measured with itself first, and the later only
  if that matched.
- A copy is linked to its original, and takes up no place among anyone's neighbors.
- `Network.new` leaves out links that have no weight or join an item to itself. Repeated links add up,
  in either direction.

### Counting and grouping
- No items make 0 groups.
- Of two pieces of the same size, the one with the earlier first item gets a group of its own first.
- A group of one item's copies offers no split until each distinct item has a group. After that it's
  split by its links, like any other.
- Pieces of a group that have lost the same share of their volume are dealt out largest first.
- Of splits that tie, the one that's taken needn't be the most even.
- Eigenvalues under 1e-12 count as equal when gaps are measured.
- The counts and the limit in a suggestion's text are written with commas, as in 1,200.

### Converging
- `cluster` fails if any pattern that it wants doesn't converge, even if slower ones did. For a
  group that's in pieces, it wants those of every piece.
- A group of up to 16 distinct items is solved whole, and needs no rounds. So is one with no more
  than about two for each pattern that's wanted.
- If a search hasn't settled after 100 rounds, a group of up to 200 distinct items is solved whole in
  the next. A larger one carries on until it runs out of rounds.

### Strays
- An item whose only links are to later copies is left out of the median strength.
- A least size of more than the number of items is allowed, and makes them all strays.
- If both settings are bad, the percentage is the one that's reported.

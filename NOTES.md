# Notes

## Open questions
- SPEC.md doesn't say what makes a threshold "best". The least link weight alone would shave off
  single items, so it's the least conductance: the weight cut, over the link weight of the lighter side.
- SPEC.md doesn't say which gap suggests the count. Differences between eigenvalues keep growing
  along a ring or a chain, so gaps are measured as ratios.

## Rules that always hold
1. I get exactly as many groups as I asked for. None is empty, and each item is in just one.
2. Items with no path of links between them never share a group, if I ask for at least as many
   groups as there are pieces.
3. No other threshold along a split's pattern gives a weaker boundary than the one I got.
4. The cost that I'm shown for a split or a boundary is exactly the weight of the links that it cuts.
5. I never get groups or a count from a calculation that didn't converge. I'm told that it didn't.
6. The same input always gives me the same answer.

# Notes

## Open questions
- **Should an id from another collection be refused?** It isn't. If two collections each begin with an entry whose key is 5, the first one's id removes the second one's entry, with no warning. The same can happen after going back to an earlier copy, with an id that was given since. Refusing it would take a tag in each collection and id, from the caller or from `Random`, and even that wouldn't tell two copies apart. For now README.md warns of it.
- **May two entries have the same key?** SPEC.md doesn't say. Its products can share a price and its events a time, so they may, and adding an entry never replaces another.
- **What if more picks without replacement are asked for than there are entries to pick?** The answer is all of them, as a catalog that wants five products and has three would show three.
- **Does a query have to list its subtrees?** SPEC.md says that it breaks each query into a few subtrees and divides the draws among them. A range's subtrees are next to each other, so a query only keeps where they begin and end, and the subtotals send each draw to one of them.

## Rules that must always hold
1. Every pick lies inside the ranges that I asked for.
2. An entry counts once, however many of my ranges cover it, in the picks and in the total weight.
3. An entry's chance in a draw is exactly its weight over the eligible total, so an entry of weight zero is never picked.
4. Picks without replacement never give me the same entry twice.
5. A query leaves my collection as it was.
6. An edit changes the entry that I named and no other, and one that's refused changes nothing.
7. A pick or an edit takes logarithmic time, whatever order my entries came in and however many lie in the ranges.

## Other rules
- Entries with the same key are ordered from oldest to newest.
- The same entries, ranges and seed give the same picks, whatever shape the tree has. Each pick makes one call of the generator's `below`.
- A program that imports the package doesn't have to prove any of it. A `must` line, or a `proved require` on a `pub` function, would break that, so a function that has a `proved require` is private or `internal`.
- A collection takes 2^56 adds in its life, and panics at the next.

# Notes

## Open questions
None.

## Rules that must always hold
1. Every pick, kept or drawn, lies inside the ranges that I asked for.
2. An entry counts once, however many of my ranges cover it, in the picks, the total weight, the counts and the pages.
3. An entry's chance in a draw is exactly its weight over the eligible total, and an entry of weight zero is never picked, or kept.
4. Picks without replacement, kept ones included, never give me the same entry twice.
5. A query leaves my collection as it was, and asking a pool for a count, a position or a page leaves the pool as it was.
6. An edit changes the entry that I named and no other, and one that's refused changes nothing.
7. A pick or an edit takes logarithmic time, whatever order my entries came in and however many lie in the ranges. So does each id that I ask to keep.
8. A pool's counts, positions and pages agree exactly with its list of entries.
9. If I page by ids from either end to the other, I meet no entry twice, and miss none that was in my ranges throughout, whatever is edited between pages.
10. Counting, or jumping to a page, never visits the entries in between. It takes at most logarithmic time for each range, each removed winner and each entry that I get back.
11. With nothing to keep, the same seed gives me the same picks as a pick without replacement.
12. Only fresh draws move the generator on.
13. Without replacement, every count from the number of pickable entries up gives me the same picks, and leaves the generator the same.
14. Counting never pays for removed winners, and a page by id never pays for each range or removed winner elsewhere in the pool.

## Other rules
- Entries with the same key are ordered from oldest to newest.
- A query doesn't list the subtrees that SPEC.md speaks of. It only keeps where each range's subtrees begin and end.
- A position or a limit can be any Int that isn't negative, even one that no collection could reach.
- The same entries, ranges and seed give the same picks, whatever shape the tree has. Each pick that's drawn makes one call of the generator's `below`.
- Kept entries come first, in the order that I gave, and count toward the count. An id is skipped, and takes up no place, if its entry is gone, lies outside the ranges, weighs zero or has already been kept. The rest are drawn as if the kept entries weighed nothing, but the total weight includes them.
- A program that imports the package doesn't have to prove any of it. A `must` line, or a `proved require` on a `pub` function, would break that, so a function that has a `proved require` is private or `internal`.
- A collection takes 2^56 adds in its life, and panics at the next.

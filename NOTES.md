# Notes

## Rules that must always hold
1. Every pick, kept or drawn, lies inside the ranges that I asked for.
2. An entry counts once, however many of my ranges cover it, in the picks, the total weight, the counts and the pages.
3. An entry's chance in a draw is exactly its weight over the eligible total, and an entry of weight zero is never picked, or kept.
4. Picks without replacement, kept ones included, never give me the same entry twice.
5. A query leaves my collection as it was, and asking a pool for a count, a position or a page leaves the pool as it was.
6. An edit changes the entry that I named and no other, and one that's refused changes nothing.
7. A pool's counts, positions and pages agree exactly with its list of entries.
8. If I page by ids from either end to the other, I meet no entry twice, and miss none that was in my ranges throughout, whatever is edited between pages.
9. The same entries, ranges and seed give me the same picks, whatever shape the tree has. Each fresh draw makes one call of the generator's `below`, and nothing else moves it on. So keeping nothing is the same as a pick without replacement, and without replacement every count from the number of pickable entries up gives the same picks and leaves the generator the same.
10. No call visits the entries that it counts or skips, whatever order they came in. It takes at most logarithmic time for each of these:
    - An edit, a pick, or an id that I ask to keep.
    - In a query or a count, each range. A count never pays for removed winners.
    - In a position, or a page from one, each range, each removed winner and each entry that I get back.
    - In a page by id, the id, each entry that I get back, and each range or removed winner that it passes over. It never pays for those elsewhere in the pool.
11. A program that imports the package doesn't have to prove any of it. A `must` line, or a `proved require` on a `pub` function, would break that, so a function that has a `proved require` is private or `internal`.

## Other rules
- A position or a limit can be any Int that isn't negative, even one that no collection could reach.

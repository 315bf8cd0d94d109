# Reviews

## 2027-01-08, at cb56d1f
One small bug, and no wrong answer or lost entry. Everything was tried from programs that import the package.

### Bugs
1. **A count above 2^56 panics, so the largest Int can't be used to ask for all the picks.**
   - Input: add (5, pen, 1) and (12, mug, 2). Read `count` from the command line as 9223372036854775807, or anything from 72057594037927937 up, and call `pick_without_replacement([Range.all()], count, edit rng)`.
   - Right answer: both entries. README.md says "If fewer than `count` have any weight, it returns all of those", and at this commit it named only a negative count as one that panics. `page(0, count)` takes the same number and returns both.
   - What it did: stopped with "not a valid Size" and exit code 101. So did `pick_keeping`, and `pick_with_replacement` on an empty range. A count of exactly 2^56 works. If `Int.max_value()` is written in the call, the program doesn't build, so the panic takes a number that's only known at run time.

### For the owner to decide
README.md or NOTES.md already names each of these, but they could hurt a user.
1. **An id from another copy acts on a different entry, with no warning.** Copy an empty shop, add (12, mug), go back to the copy, and add (12, cap). With the mug's id, `pick_keeping` keeps the cap, and `remove` removes it. A program with undo could do this.
2. **Counting gets slower with each removed winner.** Emptying a pool of 20,000 with `while pool.pickable_count() > 0` took 81 s, and four times as long for each doubling. With `while pool.total_weight > 0` it took 5 ms.
3. **A dismissed product can come straight back.** With six products of equal weight, show five, dismiss one and keep four. The dismissed one was the new pick in 4,997 of 10,000 tries. The cure in README.md, setting its weight to zero, hides it from every shopper who shares the collection.
4. **A new price makes a new entry,** since a key is changed by removing and adding. Read a page of pen (5) and mug (12), move the pen to 20, and the next page has the pen again. `pick_keeping` drops it too, unless it's given the new id.
5. **A kept product goes when it sells out or leaves the ranges.** This is NOTES.md's open question. Skipping it is the only answer that agrees with SPEC.md.

### What was tried
- Tens of thousands of random edits for each of twelve pairs of types, with picks, kept picks, removed winners, counts and pages compared with a plain list. Keys included the extreme Ints, u64, i128, Bool, `()`, odd Unicode, tuples, lists, a record, Decimals and Moments. Values included optionals, `()` and arrays. Weights were around the 16-bit limit, zero and huge. All agreed, natively and in smaller runs as JavaScript and Wasm.
- A million entries in seven orders, including all with one key, and three mixes of weights. Drawing all of them, keeping all of them, a million ranges, and paging through all of them each took under 3 s. Eight million entries took about ten times as long.
- Real draws from three weights of 2^61 came up evenly, with and without replacement.
- Values of 64 KB work, and so do the largest Int as a position or a limit, and README.md's first example and its loop over a pool.
- The compiler refuses to let a pool or a borrowed entry be used after an edit.

## 2027-01-08, at 3846dae
A second review of the same code, which looked where the first didn't. It found no new bug. The first review's bug and its five questions are still open.

### For the owner to decide
README.md states the rule behind each of these, but they could hurt a user.
1. **After a restart, a saved id can name a different entry, with no warning.** An id can be saved as JSON, but a collection can't be saved, so a program has to rebuild it, and that numbers its entries afresh. Add mug, cap and pad, all at 5, remove the mug, and rebuild from `entries()`. The cap's old id now gets and removes the pad, and `page_after` it misses the pad. This is the first review's question 1, but it takes no undo, only an id in a link or a session. README.md doesn't mention restarts.
2. **Paging through many ranges is slow, even in one pool.** Every page pays for every range again. With a million entries and one `Range.only` for each of 100,000 keys, reading the pool by `page_after` in pages of 20 took 164 s, against 26 ms for `entries()`. With 10,000 ranges it took 1.4 s.

### What was tried
- 60,000 random edits for each of eleven more pairs of types, with picks, kept picks, removed winners and pages compared with a plain list. Keys included dates, Durations, Chars, i8, u8, arrays, Frozen, Box, and distinct and refined Ints. Values included NaN, Maps, stored functions, a recursive variant and another collection. All agreed, and copies taken along the way weren't changed by later edits.
- About 190,000 values that can't be copied went through adds, `set_value` and removals, and each one's cleanup ran exactly once. Values of 1 MB work, in a task too.
- Four million entries were removed in three orders, and the counts, pages and picks stayed right down to the last.
- Eight long runs of 20 million steps each, such as a log that drops its oldest events, and an add and a removal that split and rejoin every level. Memory didn't grow, and a step took about as long as in a run of one million. Sixteen million picks in one call took 3 s.
- Several cores drew from one collection at once, and got the picks that one core gets. They also edited one behind a lock, and no entry was lost.
- `winner` with `Random.below` is fair when the total is the largest Int, over 30 million draws. Made-up ids that match no entry find nothing, and mark the right place for a page.
- A program with a claim that rests on the package's, and with `must only panic explicitly`, is released. `stet prove deps` passes there, in about five minutes.
- The compiler refuses to let a caller change a weight through `get` or `winner`, or a pool's total.

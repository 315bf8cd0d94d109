# Reviews

## 2027-01-08, at cb56d1f
One small bug, and no wrong answer or lost entry. Everything was tried from programs that import the package.

### Bugs
1. **A count above 2^56 panics, so the largest Int can't be used to ask for all the picks.**
   - Input: add (5, pen, 1) and (12, mug, 2). Read `count` from the command line as 9223372036854775807, or anything from 72057594037927937 up, and call `pick_without_replacement([Range.all()], count, edit rng)`.
   - Right answer: both entries. README.md says "If fewer than `count` have any weight, it returns all of those", and at this commit it named only a negative count as one that panics. `page(0, count)` takes the same number and returns both.
   - What it did: stopped with "not a valid Size" and exit code 101. So did `pick_keeping`, and `pick_with_replacement` on an empty range. A count of exactly 2^56 works. If `Int.max_value()` is written in the call, the program doesn't build, so the panic takes a number that's only known at run time.

### For the owner to decide
README.md or NOTES.md already names each of these, but they could hurt a user.
1. **An id from another copy acts on a different entry, with no warning.** Copy an empty shop, add (12, mug), go back to the copy, and add (12, cap). With the mug's id, `pick_keeping` keeps the cap, and `remove` removes it. A program with undo could do this.
2. **Counting gets slower with each removed winner.** Emptying a pool of 20,000 with `while pool.pickable_count() > 0` took 81 s, and four times as long for each doubling. With `while pool.total_weight > 0` it took 5 ms.
3. **A dismissed product can come straight back.** With six products of equal weight, show five, dismiss one and keep four. The dismissed one was the new pick in 4,997 of 10,000 tries. The cure in README.md, setting its weight to zero, hides it from every shopper who shares the collection.
4. **A new price makes a new entry,** since a key is changed by removing and adding. Read a page of pen (5) and mug (12), move the pen to 20, and the next page has the pen again. `pick_keeping` drops it too, unless it's given the new id.
5. **A kept product goes when it sells out or leaves the ranges.** This is NOTES.md's open question. Skipping it is the only answer that agrees with SPEC.md.

### What was tried
- Tens of thousands of random edits for each of twelve pairs of types, with picks, kept picks, removed winners, counts and pages compared with a plain list. Keys included the extreme Ints, u64, i128, Bool, `()`, odd Unicode, tuples, lists, a record, Decimals and Moments. Values included optionals, `()` and arrays. Weights were around the 16-bit limit, zero and huge. All agreed, natively and in smaller runs as JavaScript and Wasm.
- A million entries in seven orders, including all with one key, and three mixes of weights. Drawing all of them, keeping all of them, a million ranges, and paging through all of them each took under 3 s. Eight million entries took about ten times as long.
- Real draws from three weights of 2^61 came up evenly, with and without replacement.
- Values of 64 KB work, and so do the largest Int as a position or a limit, and README.md's first example and its loop over a pool.
- The compiler refuses to let a pool or a borrowed entry be used after an edit.

# rangepicks
rangepicks is a Stet package for picking things at random from part of a large, changing collection. A shop can use it to show five random products between two prices, and a log viewer to show a hundred random events from last Tuesday.

Each entry in the collection has a key, a value and a weight. You ask for one or more ranges of keys, and an entry in them is picked with a chance that's in proportion to its weight. A pick stays quick however many entries the ranges have, because it doesn't visit them. The package can also count the entries in those ranges, and page through them.

## Getting started
In your own project, run `stet add DIR local/rangepicks`, where DIR is this folder. Then put this program in src/main.stet, and run it with `stet run`. Every example on this page is a whole program, and is followed by what it prints.

```stet
import local/rangepicks { Collection, Range }
import random

fn main() {
  var shop = Collection<Int, Text>.new()
  _ = shop.add(5, "pen", 1)  // These are a key, a value and a weight.
  _ = shop.add(12, "mug", 2)
  _ = shop.add(12, "cap", 4)  // Entries may share a key.
  lamp = shop.add(30, "lamp", 8)
  _ = shop.add(90, "desk", 1)
  _ = shop.set_weight(lamp, 0)  // Now it's never picked.

  var rng = random.new(1)
  picks = shop.pick_without_replacement([Range.between(10, 50), Range.at_least(40)], 2, edit rng)
  Console.print("total weight {picks.total_weight}")
  for pick in picks.entries { Console.print("{pick.value} costs {pick.key}") }
}
```

```text
total weight 7
cap costs 12
mug costs 12
```

The total weight is that of the mug, the cap and the desk, so the cap has four chances in seven of being picked first. The same seed always gives the same picks. To get different ones on each run, write `random.new(Random.bytes(8).load_le64(0))`.

For a longer program, whose keys are prices and times, run `stet run demo/main.stet` in this folder.

## Calls
A key can be any ordered type that could be a Map's key, such as an Int, a Decimal, a Moment, a Text or a tuple, but not a float. A weight is an Int that isn't negative.

| On a `Collection<K, V>` | What it does |
|-|-|
| `add(key, value, weight)` | Adds an entry and returns its `Id`. It never replaces another. |
| `get(id)`, `remove(id)` | Return the `Entry`, which has a `key`, a `value`, a `weight` and an `id()`. |
| `set_weight(id, weight)`, `set_value(id, value)` | Change the entry, and return what it had before. To change a key, remove the entry and add it again. |
| `find(key)` | Returns the id of the oldest entry with that key, or none. |
| `size()` | Counts the entries. |
| `pick_with_replacement(ranges, count, edit rng)` | Makes `count` independent draws, or none if the ranges weigh nothing. |
| `pick_without_replacement(ranges, count, edit rng)` | Draws each pick from those not yet picked. If fewer than `count` have any weight, it returns all of those. |
| `pick_keeping(ranges, count, keep, edit rng)` | Picks without replacement too, but starts with the entries whose ids are in `keep`. |
| `within(ranges)` | Returns the `Pool` of entries in the ranges (see [Pools](#pools)). |

- Each kind of pick returns `Picks`, which has copies of the `entries` in the order kept or drawn, and the ranges' `total_weight`.
- A `count` can be any Int that isn't negative, so without replacement `Int.max_value()` asks for every entry that has weight. With replacement, asking for more picks than memory holds stops the program.
- A call that takes an id returns none if that entry has been removed. Read [Ids](#ids) before you store one.
- `add` and `set_weight` fail with `TooHeavy` if the collection's weights would add up to more than an Int holds.
- A collection takes 2^56 adds in its life, and panics at the next.

A `Range` is `all()`, `only(key)`, `between(low, high)` with both ends, `half_open(start, end)` without its end, `at_least(key)`, `greater_than(key)`, `at_most(key)` or `less_than(key)`. For other ends, write `Range { low: :excluding(1), high: :including(9) }`. Ranges may overlap and come in any order, and one that ends before it starts is empty.

### Keeping some picks
When a shopper asks for different products or for more, pass the ids of those that should stay.

```stet
import local/rangepicks { Collection, Range }
import random

fn main() {
  var shop = Collection<Int, Text>.new(), rng = random.new(1)
  for price, name in ["pen", "mug", "cap", "pad", "lamp", "desk"] { _ = shop.add(price, name, 1) }

  shown = shop.pick_without_replacement([Range.all()], 3, edit rng).entries
  Console.print(shown.map(pick => pick.value).join(" "))

  keep = shown[1..].map(pick => pick.id())  // Let the first one go, and show four in all.
  more = shop.pick_keeping([Range.all()], 4, keep, edit rng).entries
  Console.print(more.map(pick => pick.value).join(" "))
}
```

```text
lamp cap pad
cap pad mug desk
```

- The kept entries come first, in your order, with the values and weights that they have now. They count toward `count`, and if there are more than that you get the first ones.
- An id is skipped, and takes up no place, if its entry has been removed, lies outside the ranges, weighs zero or has already been kept.
- The other places get the draws that `pick_without_replacement` would make if the kept entries weighed nothing. Only those draws move the generator on. `total_weight` still includes the kept entries.
- An entry that you don't keep may be drawn again. To rule that out, dismiss it.

### Dismissing some entries
To leave entries out of one query, with no edit to the collection, keep them first and then drop them from the picks.

```stet
import local/rangepicks { Collection, Entry, Id, Range }
import random { Rng }

fn pick_except(
  shop: Collection<Int, Text>,
  ranges: [Range<Int>],
  count: Int,
  keep: [Id<Int>],
  dismissed: [Id<Int>],
  edit rng: Rng,
) -> List<Entry<Int, Text>> {
  require count >= 0

  // Only an entry that could be picked takes up a place, and only once.
  hidden = Set.of(dismissed).keys().filter(id => {
    shop.get(id) is some(entry) and entry.weight > 0 and ranges.any(range => range.has(entry.key))
  })

  picks = shop.pick_keeping(ranges, count.saturating_add(hidden.size), hidden + keep, edit rng)
  picks.entries[hidden.size..]
}

fn main() {
  var shop = Collection<Int, Text>.new(), rng = random.new(1)
  for price, name in ["pen", "mug", "cap", "pad", "lamp", "desk"] { _ = shop.add(price, name, 1) }

  shown = shop.pick_without_replacement([Range.all()], 5, edit rng).entries
  Console.print(shown.map(pick => pick.value).join(" "))

  ids = shown.map(pick => pick.id())  // Dismiss the first, and keep the other four.
  next = pick_except(shop, [Range.all()], 5, ids[1..], ids[..1], edit rng)
  Console.print(next.map(pick => pick.value).join(" "))
}
```

```text
lamp cap pad mug desk
cap pad mug desk pen
```

The picks and the generator are those that `pick_keeping` would give if the dismissed entries weighed nothing, so you get your count if enough are left. An id that's in both lists is dismissed.

### Pools
A `Pool` is the entries that lie in some ranges. It lets you draw one entry at a time, use your own random numbers, or pick values without copying them. It borrows the collection, so you can't edit that while the pool is in use.

A draw is like a raffle. Each entry holds as many tickets as its weight, and the tickets are numbered from 0. So a random number below `total_weight` makes a fair draw, and the entry that holds that ticket is the winner.

| On a `Pool<K, V>` | What it does |
|-|-|
| `total_weight` | Is the weight of the entries that are in the pool. |
| `winner(ticket)` | Returns the entry that holds the ticket. |
| `remove_winner(ticket)` | Also takes that entry out of the pool, but not out of the collection. The tickets that are left are numbered afresh. |
| `entries()` | Lists the entries in order, including those of weight zero. |

```stet
import local/rangepicks { Collection, Range }
import random

fn main() {
  var shop = Collection<Int, Text>.new(), rng = random.new(1)
  products = [(5, "pen", 1), (12, "mug", 2), (12, "cap", 4), (30, "lamp", 0), (90, "desk", 1)]
  for (price, name, stock) in products { _ = shop.add(price, name, stock) }

  // Keep drawing until one suits.
  var pool = shop.within([Range.at_most(50)])
  while pool.total_weight > 0 {
    pick = pool.remove_winner(rng.below(pool.total_weight))
    Console.print("drew {pick.value}")
    if pick.value != "cap" { break }
  }

  Console.print("left: {pool.entries().map(entry => entry.value).join(" ")}")
}
```

```text
drew cap
drew mug
left: pen lamp
```

For draws that nobody can predict, use `Random.below` in place of `rng.below`.

### Counts and pages
A pool's entries are in the order of their keys, and those that share a key go from oldest to newest. An entry's position is the number of the pool's entries that come before it, in all of its ranges together. An entry of weight zero has a position like any other. When you remove a winner, it no longer has a position in that pool, and the position of each entry after it goes down by one.

| On a `Pool<K, V>` | What it does |
|-|-|
| `size()` | Counts its entries. |
| `pickable_count()` | Counts those with a weight above zero. |
| `entry_at(position)` | Returns the entry without copying it, or none past the end. |
| `position_of(id)` | Returns the entry's position, or none if it isn't in the pool. |
| `page(position, limit)` | Returns copies of up to `limit` entries, from that position on. |
| `page_after(id, limit)`, `page_before(id, limit)` | Return copies of up to `limit` of the nearest entries on that side of the id, in the pool's order. They never include the id's own entry. |

For those last two, the id only marks a place. Its entry may be outside the ranges, a removed winner, or gone from the collection. Edits shift positions, so to read a collection that's changing, keep the last id of each page and ask a new pool for the next:

```stet
import local/rangepicks { Collection, Range }

fn main() {
  var shop = Collection<Int, Text>.new()
  products = [(5, "pen", 1), (12, "mug", 2), (12, "cap", 4), (30, "lamp", 0), (90, "desk", 1)]
  for (price, name, stock) in products { _ = shop.add(price, name, stock) }

  ranges = [Range.at_least(10)]
  pool = shop.within(ranges)
  Console.print("{pool.pickable_count()} of {pool.size()} in stock")

  var page = pool.page(0, 3)
  while page.last() is some(last) {
    Console.print(page.map(entry => entry.value).join(" "))
    _ = shop.remove(last.id())  // Any edit may come between two pages, even this one.
    page = shop.within(ranges).page_after(last.id(), 3)
  }
}
```

```text
3 of 4 in stock
mug cap lamp
desk
```

To read backward, start with `pool.page(max(pool.size() - limit, 0), limit)`, and ask for the page before each page's first id.

No call visits the entries that it counts or skips.
- A count takes logarithmic time for each range, and none for removed winners.
- A page after or before an id takes logarithmic time, and that again for each entry that it returns and each range or removed winner that it passes over. Making a pool pays for every range, so while nothing is edited, keep one pool for all of your pages.
- `entry_at`, `position_of` and `page` take logarithmic time for each range, each removed winner and each entry that they return.

### Ids
An id names one entry of one collection. Use it only with the collection that it came from, or with a copy that was made after its entry was added. Nothing checks this, and the proofs don't catch it. In any other collection, an id may find nothing, or it may find, change or remove a different entry that has the same key. A page beside it may then miss or repeat entries.

- If you go back to an earlier copy of a collection, drop the ids that you've been given since.
- Don't save an id. A collection that's rebuilt from its entries, as it is after a restart, is a different collection. The next section shows what to save.
- If you change a key by removing the entry and adding it again, that's a new entry with a new id. So someone who is paging may meet the same product twice or miss it, and `pick_keeping` skips its old id.

### Restarts
To find a product again after a restart, give each product a number that no other will ever have, make that the last part of its key, and save the key. It finds the same product, or nothing if that's gone, and it marks the product's place either way.

```stet
import local/rangepicks { Collection, Range }

// A product's price and then its number. This is what a link or a session holds.
type Saved = (Int, Int)
type Catalog = Collection<Saved, Text>

fn add_product(edit catalog: Catalog, number: Int, price: Int, name: Str) -> Saved {
  _ = catalog.add((price, number), name, 1)
  (price, number)
}

fn remove_product(edit catalog: Catalog, saved: Saved) {
  if catalog.find(saved) is some(id) { _ = catalog.remove(id) }
}

fn look_up(catalog: Catalog, saved: Saved) -> Text? { catalog.get(try catalog.find(saved))?.value }

fn page_on(catalog: Catalog, saved: Saved, limit: Int) -> List<Text> {
  catalog.within([Range.greater_than(saved)]).page(0, limit).map(entry => entry.value)
}

// A real program would write the entries out, and add them again when it starts.
fn restart(catalog: Catalog) -> Catalog {
  var rebuilt = Catalog.new()
  for entry in catalog.within([Range.all()]).entries() {
    _ = rebuilt.add(entry.key, entry.value, entry.weight)
  }

  rebuilt
}

fn main() {
  var catalog = Catalog.new()
  mug = add_product(edit catalog, 1, 5, "mug")
  cap = add_product(edit catalog, 2, 5, "cap")
  _ = add_product(edit catalog, 3, 5, "pad")
  remove_product(edit catalog, mug)

  catalog = restart(catalog)
  for saved in [cap, mug] {
    found = look_up(catalog, saved) else "nothing"
    Console.print("{found}, then {page_on(catalog, saved, 20).join(" ")}")
  }
}
```

```text
cap, then pad
nothing, then cap pad
```

- Products that share a price are in the order of their numbers.
- The prices from 10 to 50 are `Range.between((10, Int.min_value()), (50, Int.max_value()))`. To page on within a range, change its low end to `:excluding(saved)`.
- A new price is a new key, so the one that you saved then finds nothing.

## How it works
The entries are in a balanced tree with up to 62 children or entries to a node, and each node keeps the running totals of their weights. A query joins its overlapping ranges, and follows the path to each of their ends. The few subtrees between two such paths hold one unbroken run of tickets, so a pool only keeps those runs. Each draw follows the totals down to one entry. A draw without replacement then cuts its winner's tickets out of the pool's runs, and keeping an entry does the same. Each branch also counts the entries below it, which is how a count or a page skips them.

| For | Read |
|-|-|
| The collection and its calls | rangepicks.stet, entry.stet and range.stet |
| Making a pool, and the words that the code uses | pool.stet, edge.stet, runs.stet and segments.stet |
| Drawing, and keeping picks | draws.stet and keeping.stet |
| A pool's entries, counts, positions and pages | pages.stet, members.stet and nearby.stet |
| The tree and its edits | branch.stet, leaf.stet, sums.stet, tallies.stet, cells.stet and bits.stet |
| Finding and reading entries in the tree | search.stet, indexes.stet and collect.stet |
| The definitions and lemmas that only the proofs use | proofs/ and proved.stet |

With n entries, an edit takes O(log n) time. Once its r ranges are sorted, a query for k picks takes O((r + k) log n), however uneven the weights are, and each id to keep adds O(log n). These times are from bench/main.stet on a busy machine, with Int keys and values. There an entry takes about 70 bytes, and even the smallest collection takes over 1 KB.

| Entries | `add` | 5 picks without replacement | 100 picks with replacement | 100 without | Both counts | A page of 100 |
|-:|-:|-:|-:|-:|-:|-:|
| 1,000 | 0.2 µs | 0.6 µs | 3 µs | 9 µs | 0.7 µs | 2 µs |
| 1,000,000 | 0.6 µs | 2 µs | 11 µs | 20 µs | 2 µs | 7 µs |

bench/load.stet runs a catalog and a log of a million entries each, with 6.5 million picks, in about 3 s and 108 MB. bench/unusual.stet times tiny collections, texts as keys and huge weights, and bench/pools.stet times each way of reading a pool.

## What's proved
Stet's compiler proves these of the code that ships, for every input. To check them, run `stet prove --thorough` in this folder. The claims are in rangepicks.stet, pool.stet, draws.stet, pages.stet and proved.stet.

Ranges and picks:
- A `Range` has just the keys between its ends, and includes or excludes each end as described above.
- A query covers exactly the entries in its ranges, each counted once, and its total weight is theirs.
- Every pick is one of the collection's entries, lies inside a requested range, and has a weight above zero.
- An entry's chance in a draw is exactly its weight over the total, if the random numbers are fair. That goes for `winner` and `remove_winner` too.
- Picks without replacement never repeat an entry, and each is drawn from those that are left.
- You get as many picks as you asked for, unless there's nothing left to draw.
- Without replacement, kept picks or not, every count from the number of pickable entries up gives the same picks, and leaves the generator the same.
- Each draw moves the generator on by one call of `below`, and nothing else moves it.

Keeping some picks:
- `pick_keeping` keeps and skips ids as described above, draws the rest as if the kept entries weighed nothing, and never repeats an entry.
- If an id is among the first `count` that you give, and its entry can still be picked, that entry keeps its place or moves up.
- With nothing to keep, it does just what `pick_without_replacement` does.

Counts and pages:
- `entries()` lists a pool's entries in order, less any removed winners. Its counts, positions and pages agree exactly with that list.
- If you page by ids from either end to the other, you meet no entry twice, and miss none that was in your ranges throughout, whatever is edited between pages.

Edits:
- An edit adds, removes or changes just the one entry. It's refused only if the total wouldn't fit, and then it changes nothing.
- `get`, `find` and `size` give what the table says.
- A removed entry's id never finds a later entry.

Limits:
- Every subtotal and count is right, and none overflows.
- The edits, `get`, `find`, `within`, every kind of pick, and a pool's counts, positions and pages always end. They don't panic, unless you give an argument that's out of range (see the last section), run out of memory or stack, or `add` more than 2^56 times.
- The tree stays balanced. With n entries, the way down to a pick is at most 3 + log2(n + 1) levels deep, however many winners have been removed.

The compiler ensures that queries leave the collection unchanged, and that counts, positions and pages leave the pool unchanged, since they can only read them.

### Where the proofs stop
- They cover Int keys with Int values, and Decimal, Moment and Text keys with Text values (proved.stet). Other types run the same code, which only needs their `<` and `==` to be a total order. Stet compares every key type part by part, so they are.
- They follow an entry by its id, in the collection that it came from. They don't rule out the mistakes that [Ids](#ids) warns of.
- They assume the claims of std and `random`. They don't show that the generator is fair.
- They limit how many levels deep a pick lies, and not any call's running time.

Each node has `ProofOnly` fields that say which list it stands for, and claims that tie those to its real fields. A build drops them. Most of the lemmas are in proofs/.

## What's only tested
These are tried on some inputs, and aren't proved. To run the tests, use `stet test --thorough --scripts` in this folder.

- All running times are only measured. test/large_picks.stet, test/large_keeping.stet and test/large_pages_one_range.stet run a million entries, which would take hours if a pick, a count or a page visited the entries in its ranges. test/large_pages_ranges_and_winners.stet checks that a count doesn't pay for removed winners, and that a page by id doesn't pay for the ranges or removed winners elsewhere in its pool.
- Every example on this page runs and prints what's shown (test/readme.sh).
- Dismissing entries as shown gives the picks that weights of zero would (demo/dismissing.tests).
- A saved key finds its product and its place after any edits and restarts (demo/restarts.tests).
- Real draws come up as often as they should.
- A program with a key type of its own can add the package and be released, with nothing to prove (test/importer.sh).

The tests also compare the package with a plain list (tests/). test/load.sh checks that an optimized build, which uses the processor's vector instructions, still gives the recorded answers to the millions of picks and edits in bench/load.stet.

## What's checked at run time
A negative weight, count, position or limit, or a ticket outside the pool, is the caller's mistake, and panics. `stet add` also reports over 220 guards, which are checks at run time, and a few panics inside the package. It doesn't use the claims, which rule those out as described above.

# rangepicks
An editable ordered collection that draws weighted random entries from any union of key ranges, without visiting the entries in between. Use it for five random products between two prices, or a hundred random events from last Tuesday.

Add it to a program with `stet add DIR local/rangepicks`, where DIR is this folder.

```stet
import local/rangepicks { Collection, Range }
import random

fn main() {
  var shop = Collection<Int, Text>.new()
  _ = shop.add(5, "pen", 1)  // These are a key, a value and a weight.
  _ = shop.add(12, "mug", 2)
  _ = shop.add(12, "cap", 4)  // Entries may share a key.
  lamp = shop.add(30, "lamp", 8)
  _ = shop.add(90, "desk", 1)
  _ = shop.set_weight(lamp, 0)  // Now it's never picked.

  var rng = random.new(Random.bytes(8).load_le64(0))  // A fixed seed repeats its picks.
  picks = shop.pick_without_replacement([Range.between(10, 50), Range.at_least(40)], 2, edit rng)
  Console.print("total weight {picks.total_weight}")  // 7, from the mug, the cap and the desk
  for pick in picks.entries { Console.print("{pick.value} costs {pick.key}") }
}
```

demo/main.stet is a longer program, whose keys are prices and times.

## Calls
A key can be any ordered type that could be a Map's key, such as an Int, a Decimal, a Moment, a Text or a tuple, but not a float. A weight is an Int that isn't negative.

| On a `Collection<K, V>` | What it does |
|-|-|
| `add(key, value, weight)` | Adds an entry and returns its `Id`. It never replaces another. |
| `get(id)`, `remove(id)` | Return the `Entry`, which has a `key`, a `value`, a `weight` and an `id()`. |
| `set_weight(id, weight)`, `set_value(id, value)` | Change the entry, and return what it had before. To change a key, remove the entry and add it again. |
| `find(key)` | Returns the id of the oldest entry with that key, or none. |
| `size()` | Counts the entries. |
| `pick_with_replacement(ranges, count, edit rng)` | Makes `count` independent draws, or none if the ranges weigh nothing. |
| `pick_without_replacement(ranges, count, edit rng)` | Draws each pick from those not yet picked. If fewer than `count` have any weight, it returns all of those. |
| `within(ranges)` | Returns the `Pool` of entries in the ranges. |

- Both kinds of pick return `Picks`, which has copies of the `entries` in the order drawn, and the ranges' `total_weight`.
- A call that takes an id returns none if that entry has been removed. Use an id only with the collection that it came from.
- `add` and `set_weight` fail with `TooHeavy` if the collection's weights would add up to more than an Int holds.

A `Range` is `all()`, `only(key)`, `between(low, high)` with both ends, `half_open(start, end)` without its end, `at_least(key)`, `greater_than(key)`, `at_most(key)` or `less_than(key)`. For other ends, write `Range { low: :excluding(1), high: :including(9) }`. Ranges may overlap and come in any order, and one that ends before it starts is empty.

A `Pool` lets you draw one entry at a time, use your own random numbers, or pick values without copying them. It borrows the collection. Each entry holds as many tickets as its weight, so a random number below `total_weight` makes a fair draw.

| On a `Pool<K, V>` | What it does |
|-|-|
| `total_weight` | The weight of the entries that are in the pool. |
| `winner(ticket)` | Returns the entry that holds the ticket. |
| `remove_winner(ticket)` | Also takes that entry out of the pool, but not out of the collection. |
| `entries()` | Lists the entries in order, including those of weight zero. |

```stet
  // Keep drawing until one suits, with numbers that nobody can predict.
  var pool = shop.within([Range.at_most(50)])
  while pool.total_weight > 0 {
    pick = pool.remove_winner(Random.below(pool.total_weight))
    Console.print("drew {pick.value}")
    if pick.value != "cap" { break }
  }
```

## How it works
The entries are in a balanced tree with up to 62 children or entries to a node, and each node keeps the running totals of their weights (branch.stet, leaf.stet and sums.stet).

A query joins its overlapping ranges (edge.stet), and follows the path to each of their ends (search.stet). The few subtrees between two such paths hold one unbroken run of tickets, so a pool only keeps those runs (pool.stet and runs.stet). Each draw follows the subtotals down to one of the subtrees, and then to one entry. A draw without replacement cuts its winner's tickets out of the pool's runs. Draws are made in batches, so that their waits for memory overlap (draws.stet).

With n entries, an edit takes O(log n) time. Once its r ranges are sorted, a query for k picks takes O((r + k) log n), however uneven the weights are. These times are from bench/main.stet on a busy machine, with Int keys and values. There an entry takes about 70 bytes, and even the smallest collection takes over 1 KB.

| Entries | `add` | 5 picks without replacement | 100 picks with replacement | 100 without |
|-:|-:|-:|-:|-:|
| 1,000 | 0.2 µs | 0.6 µs | 3 µs | 9 µs |
| 1,000,000 | 0.6 µs | 2 µs | 11 µs | 20 µs |

bench/load.stet runs a catalog and a log of a million entries each, with 6.5 million picks, in about 3 s and 108 MB. bench/unusual.stet times tiny collections, texts as keys and huge weights.

## What's proved
- Each kind of `Range` has just the keys that its name says, for Int keys (proved.stet).
- In a plain list, an entry holds exactly as many tickets as its weight (tickets.stet). That the package draws as such a list does is only tested.
- An `add` or a `set_weight` that's refused changes nothing. That's checked for Int keys with Int values, and for Decimal, Moment and Text keys with Text values.

The compiler ensures that queries leave the collection unchanged, since they can only read it.

## What's only tested
These are `tested claim`s in rangepicks.stet and pool.stet, which are checked on a sample of the tests' calls. They haven't been proved since the tree was rewritten for speed.
- Every pick is one of the collection's entries, lies inside a requested range, and has a weight above zero.
- A query's pool and total weight are those of exactly the entries in its ranges, each counted once.
- Each pick is the holder of the ticket that the generator drew. So its chance is its weight over the total, if the generator is fair.
- Picks without replacement never repeat an entry. Both kinds return as many picks as the table says, and neither panics.
- An edit adds, removes or changes just the one entry, and is refused only if the total wouldn't fit.
- The tree stays balanced with the right subtotals, and is at most three levels deep for each bit of the collection's size.

The tests also compare the package with a plain list (tests/), count how often real draws come up, and check that bench/load.stet gives the answers that it did before the rewrite (test/load.sh). Running times are only measured (test/large.stet).

A negative weight or count, or a ticket outside the pool, is the caller's mistake, and is checked at run time with a panic.

# rangepicks
An editable ordered collection that draws weighted random entries from any union of key ranges, without visiting the entries in between. Use it for five random products between two prices, or a hundred random events from last Tuesday.

Add it to a program with `stet add DIR local/rangepicks`, where DIR is this folder.

```stet
import local/rangepicks { Collection, Range }
import random

fn main() {
  var shop = Collection<Int, Text>.new()
  _ = shop.add(5, "pen", 1)  // These are a key, a value and a weight.
  _ = shop.add(12, "mug", 2)
  _ = shop.add(12, "cap", 4)  // Entries may share a key.
  lamp = shop.add(30, "lamp", 8)
  _ = shop.add(90, "desk", 1)
  _ = shop.set_weight(lamp, 0)  // Now it's never picked.

  var rng = random.new(Random.bytes(8).load_le64(0))  // A fixed seed repeats its picks.
  picks = shop.pick_without_replacement([Range.between(10, 50), Range.at_least(40)], 2, edit rng)
  Console.print("total weight {picks.total_weight}")  // 7, from the mug, the cap and the desk
  for pick in picks.entries { Console.print("{pick.value} costs {pick.key}") }
}
```

demo/main.stet is a longer program, whose keys are prices and times.

## Calls
A key can be any ordered type that could be a Map's key, such as an Int, a Decimal, a Moment, a Text or a tuple, but not a float. A weight is an Int that isn't negative.

| On a `Collection<K, V>` | What it does |
|-|-|
| `add(key, value, weight)` | Adds an entry and returns its `Id`. It never replaces another. |
| `get(id)`, `remove(id)` | Return the `Entry`, which has a `key`, a `value`, a `weight` and an `id()`. |
| `set_weight(id, weight)`, `set_value(id, value)` | Change the entry, and return what it had before. To change a key, remove the entry and add it again. |
| `find(key)` | Returns the id of the oldest entry with that key, or none. |
| `size()` | Counts the entries. |
| `pick_with_replacement(ranges, count, edit rng)` | Makes `count` independent draws, or none if the ranges weigh nothing. |
| `pick_without_replacement(ranges, count, edit rng)` | Draws each pick from those not yet picked. If fewer than `count` have any weight, it returns all of those. |
| `within(ranges)` | Returns the `Pool` of entries in the ranges. |

- Both kinds of pick return `Picks`, which has copies of the `entries` in the order drawn, and the ranges' `total_weight`.
- A call that takes an id returns none if that entry has been removed. Use an id only with the collection that it came from.
- `add` and `set_weight` fail with `TooHeavy` if the collection's weights would add up to more than an Int holds.

A `Range` is `all()`, `only(key)`, `between(low, high)` with both ends, `half_open(start, end)` without its end, `at_least(key)`, `greater_than(key)`, `at_most(key)` or `less_than(key)`. For other ends, write `Range { low: :excluding(1), high: :including(9) }`. Ranges may overlap and come in any order, and one that ends before it starts is empty.

A `Pool` lets you draw one entry at a time, use your own random numbers, or pick values without copying them. It borrows the collection. Each entry holds as many tickets as its weight, so a random number below `total_weight` makes a fair draw.

| On a `Pool<K, V>` | What it does |
|-|-|
| `total_weight` | The weight of the entries that are in the pool. |
| `winner(ticket)` | Returns the entry that holds the ticket. |
| `remove_winner(ticket)` | Also takes that entry out of the pool, but not out of the collection. |
| `entries()` | Lists the entries in order, including those of weight zero. |

```stet
  // Keep drawing until one suits, with numbers that nobody can predict.
  var pool = shop.within([Range.at_most(50)])
  while pool.total_weight > 0 {
    pick = pool.remove_winner(Random.below(pool.total_weight))
    Console.print("drew {pick.value}")
    if pick.value != "cap" { break }
  }
```

## How it works
The entries are in a balanced tree that keeps each subtree's weight (tree.stet). A query sends all of its ranges down the tree together (span.stet), and joins the subtrees that lie wholly inside them into a pool (pool.stet). Each draw then follows the subtotals down to one subtree and one entry. A draw without replacement lowers the pool's own copies of the subtotals on its path.

With n entries, an edit takes O(log n) time, and k picks from r ranges take O((r + k) log n), however uneven the weights are. These times are from bench/main.stet, with Int keys and values, where an entry takes about 80 bytes.

| Entries | `add` | 5 picks without replacement | 100 picks with replacement | 100 without |
|-:|-:|-:|-:|-:|
| 1,000 | 0.4 µs | 3 µs | 10 µs | 21 µs |
| 1,000,000 | 2 µs | 15 µs | 140 µs | 190 µs |

## What's proved
- Every pick is one of the collection's entries, lies inside a requested range, and has a weight above zero.
- A query's pool and total weight are those of exactly the entries in its ranges, each counted once.
- Each pick is the holder of the ticket that the generator drew, and an entry holds exactly as many of the eligible tickets as its weight (tickets.stet). So its chance is its weight over the total, if the generator is fair.
- Picks without replacement never repeat an entry. Both kinds return as many picks as the table says.
- An edit adds, removes or changes just the one entry. It's refused only if the total wouldn't fit, and then changes nothing.
- The tree stays balanced, and a draw goes down at most three levels for each bit of the collection's size.
- No subtotal overflows, and both kinds of pick end without a panic, given enough stack and memory.

The proofs are checked for Int keys with Int values, and for Decimal, Moment and Text keys with Text values (proved.stet). The compiler ensures that queries leave the collection unchanged, since they can only read it.

A negative weight or count, or a ticket outside the pool, is the caller's mistake, and is checked at run time with a panic. Running times, including the time to break up the ranges, are only measured (test/large.stet). The tests also compare the package with a plain list, and count how often real draws come up.

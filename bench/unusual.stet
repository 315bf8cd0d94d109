// Times what the other benchmarks don't have: tiny collections, texts as keys, huge weights, one
// key for every entry, and picking everything.

import random { Rng }
import rangepicks { Collection, Range }
import ./timing { timed }

const size = 200_000

fn main() {
  var rng = random.new(1)
  timed("make a million collections of three, and pick from each", () => {
    for n in 0..1_000_000 {
      var few = Collection<Int, Int>.new()
      for key in 0..3 { _ = few.add((n + key) % 3, n, 1 + key) }
      expect_picks(few.pick_without_replacement([Range.at_least(1)], 1, edit rng).entries.size, 1)
    }
  })

  time_calls("texts as keys", n => "name {n * 7919 % size}", 100, edit rng)
  time_calls("huge weights", n => n * 7919 % size, 1 << 40, edit rng)
  time_calls("falling keys", n => -n, 100, edit rng)
  time_calls("one key", _ => 7, 100, edit rng)
}

fn time_calls<K: Key + Ordered + Copy + Owned>(
  name: Literal,
  key_of: fn(Int) -> K,
  max_weight: Int,
  edit rng: Rng,
) {
  var collection = Collection<K, Int>.new()
  timed("add, with {name}", () => {
    for n in 0..size { _ = collection.add(key_of(n), n, 1 + rng.below(max_weight)) }
  })

  timed("pick one at a time, with {name}", () => {
    for n in 0..size {
      picks = collection.pick_with_replacement([Range.at_least(key_of(n))], 1, edit rng)
      expect_picks(picks.entries.size, 1)
    }
  })

  timed("pick and remove everything, with {name}", () => {
    picks = collection.pick_without_replacement([Range.all()], size, edit rng)
    expect_picks(picks.entries.size, size)
    for pick in picks.entries { _ = collection.remove(pick.id()) }
  })
}

fn expect_picks(found: Size, wanted: Size) {
  if found != wanted { panic("some picks are missing") }
}

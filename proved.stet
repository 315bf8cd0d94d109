// This file is only here for its proofs, and the package's users can't import it.

import random { Rng }
import ./entry { has_id }
import ./rangepicks { Collection, Entry, Id, Range, Weight }

// The other claims say "inside a range" by calling `has`, so this pins down what that means.
pub proof fn ranges_mean_what_they_say<K: Key + Ordered + Copy>(low: K, high: K, key: K) {
  claim Range<K>.all().has(key)
  claim Range.between(low, high).has(key) == (low <= key <= high)
  claim Range.half_open(low, high).has(key) == (low <= key < high)
  claim Range.only(low).has(key) == (key == low)
  claim Range.at_least(low).has(key) == (key >= low)
  claim Range.greater_than(low).has(key) == (key > low)
  claim Range.at_most(high).has(key) == (key <= high)
  claim Range.less_than(high).has(key) == (key < high)

  // These two have no function of their own, so callers write them by hand.
  claim Range<K> { low: :excluding(low), high: :including(high) }.has(key) == (low < key <= high)
  claim Range<K> { low: :excluding(low), high: :excluding(high) }.has(key) == (low < key < high)
}

// The code and the claims both call `has_id`, so this ties it to the id that a caller sees.
pub proof fn an_id_names_its_entry<K: Equal + Copy, V>(entry: Entry<K, V>, id: Id<K>) {
  claim has_id(entry, id) == (entry.id() == id)
}

// A generic function is proved for the types that it's called with, which these functions choose.

pub type Price = Decimal(2)

pub fn with_numbers(key: Int, value: Int, weight: Weight, edit rng: Rng) {
  call_all(key, value, weight, edit rng)
}

pub fn with_prices(key: Price, value: Text, weight: Weight, edit rng: Rng) {
  call_all(key, value, weight, edit rng)
}

pub fn with_times(key: Moment, value: Text, weight: Weight, edit rng: Rng) {
  call_all(key, value, weight, edit rng)
}

pub fn with_names(key: Text, value: Text, weight: Weight, edit rng: Rng) {
  call_all(key, value, weight, edit rng)
}

fn call_all<K: Key + Ordered + Copy + Owned, V: Owned + Copy>(
  key: K,
  value: V,
  weight: Weight,
  edit rng: Rng,
) {
  var collection = Collection<K, V>.new()
  id = collection.add(key, value, weight)
  entry = collection.get(id) else return

  // Keep these if `--prune` drops them, or their claims will only be proved for Int.
  proof ranges_mean_what_they_say(key, key, key)
  proof an_id_names_its_entry(entry, id)

  _ = collection.find(key)
  _ = collection.set_weight(id, weight)
  _ = collection.set_value(id, value)

  ranges = [Range.only(key)]
  var pool = collection.within(ranges)
  if pool.total_weight > 0 {
    _ = pool.winner(0)
    _ = pool.remove_winner(0)
  }

  _ = pool.entries()
  _ = (pool.size(), pool.pickable_count(), pool.entry_at(0), pool.position_of(id))
  _ = (pool.page(0, 1), pool.page_after(id, 1), pool.page_before(id, 1))
  _ = collection.pick_with_replacement(ranges, collection.size(), edit rng)
  _ = collection.pick_without_replacement(ranges, collection.size(), edit rng)
  _ = collection.remove(id)
}

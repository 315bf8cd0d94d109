// The claims about several calls together, and the types that the package is proved for. Users
// can't import this file. It can't go in proofs/ with the others that are never compiled, since
// Stet takes a proved.stet to stand for the modules in its own folder and below.

import random { Rng }
import ./entry {
  are_distinct, are_in_order, comes_after, comes_before, has_id, is_among, pickable_in,
}
import ./pool { eligible }
import ./rangepicks { Collection, Entry, Id, Picks, Range, Weight }
import ./proofs/kept { keeping_stops_at_all }
import ./proofs/tickets { draws_stop_at_all }

// The other claims say "inside a range" by calling `has`, so this pins down what that means.
pub proof fn ranges_mean_what_they_say<K: Key + Ordered + Copy>(low: K, high: K, key: K) {
  claim Range<K>.all().has(key)
  claim Range.between(low, high).has(key) == (low <= key <= high)
  claim Range.half_open(low, high).has(key) == (low <= key < high)
  claim Range.only(low).has(key) == (key == low)
  claim Range.at_least(low).has(key) == (key >= low)
  claim Range.greater_than(low).has(key) == (key > low)
  claim Range.at_most(high).has(key) == (key <= high)
  claim Range.less_than(high).has(key) == (key < high)

  // These two have no function of their own, so callers write them by hand.
  claim Range<K> { low: :excluding(low), high: :including(high) }.has(key) == (low < key <= high)
  claim Range<K> { low: :excluding(low), high: :excluding(high) }.has(key) == (low < key < high)
}

// The code and the claims both call `has_id`, so this ties it to the id that a caller sees.
pub proof fn an_id_names_its_entry<K: Equal + Copy, V>(entry: Entry<K, V>, id: Id<K>) {
  claim has_id(entry, id) == (entry.id() == id)
}

// No kind of pick refuses a count that isn't negative.
fn pick_any_count<K: Key + Ordered + Copy + Owned, V: Owned + Copy>(
  collection: Collection<K, V>,
  ranges: [Range<K>],
  count: Int,
  keep: [Id<K>],
  edit rng: Rng,
) {
  require count >= 0
  claim never panics except ["deep recursion"]

  _ = collection.pick_with_replacement(ranges, count, edit rng)
  _ = collection.pick_without_replacement(ranges, count, edit rng)
  _ = collection.pick_keeping(ranges, count, keep, edit rng)
}

// Picks without replacement from two copies of a generator, once with a count of all that can be
// picked and once with any larger count, and returns the picks and the generator of each.
fn pick_all_and_more<K: Key + Ordered + Copy + Owned, V: Owned + Copy>(
  collection: Collection<K, V>,
  ranges: [Range<K>],
  more: Int,
  keep: [Id<K>]?,
  rng: Rng,
) -> ((Picks<K, V>, Rng), (Picks<K, V>, Rng)) {
  spec candidates = eligible(collection.contents(), ranges)

  proved require more >= pickable_in(candidates)
  claim identical(result.0, result.1) and result.1.0.entries.size == pickable_in(candidates)

  all = collection.within(ranges).pickable_count()
  var all_rng = copy rng, more_rng = copy rng
  prove are_distinct(candidates)
  if keep is some(ids) {
    proof keeping_stops_at_all(ids, candidates, more, rng)
    all_picks = collection.pick_keeping(ranges, all, ids, edit all_rng)
    more_picks = collection.pick_keeping(ranges, more, ids, edit more_rng)
    ((all_picks, all_rng), (more_picks, more_rng))
  } else {
    proof draws_stop_at_all(candidates, more, rng)
    all_picks = collection.pick_without_replacement(ranges, all, edit all_rng)
    more_picks = collection.pick_without_replacement(ranges, more, edit more_rng)
    ((all_picks, all_rng), (more_picks, more_rng))
  }
}

// Reads a page from each version of a collection in turn, and returns the entries that it met, or
// none if it hasn't reached the end. The versions can differ in any way at all.
fn read_forward<K: Key + Ordered + Copy + Owned, V: Owned + Copy>(
  versions: [Collection<K, V>],
  ranges: [Range<K>],
  limit: Int,
  id: Id<K>,
) -> List<Entry<K, V>>? {
  require limit > 0
  claim if result is some(met) { are_distinct(met) and misses_none(met, versions, ranges, id) }

  spec stays = is_always_in(versions, ranges, id)
  var met = List<Entry<K, V>>()
  for version in versions {
    invariant are_in_order(met)
    invariant if stays and met.last() is some(last) {
      is_among(met, id) or comes_before(last, id.key, id.serial)
    }

    pool = version.within(ranges)
    prove are_in_order(pool.contents())
    prove if stays { is_among(pool.contents(), id) }
    page = if met.last() is some(last) {
      pool.page_after(last.id(), limit)
    } else {
      pool.page(0, limit)
    }

    spec rest = if met.last() is some(last) {
      pool.contents().filter(entry => comes_after(entry, last.key, last.serial))
    } else {
      pool.contents()
    }

    prove are_in_order(rest) and page.is_prefix_of(rest) and (page.size > 0 or rest.size == 0)
    prove if stays { is_among(met, id) or is_among(rest, id) }
    prove if met.last() is some(last) {
      every entry in page { comes_after(entry, last.key, last.serial) }
    }

    if page.is_empty() { return met }
    prove if is_among(rest, id) {
      is_among(page, id) or comes_before(page[page.size - 1], id.key, id.serial)
    }

    met = met + page
  }

  none
}

// The same, from the other end.
fn read_backward<K: Key + Ordered + Copy + Owned, V: Owned + Copy>(
  versions: [Collection<K, V>],
  ranges: [Range<K>],
  limit: Int,
  id: Id<K>,
) -> List<Entry<K, V>>? {
  require limit > 0
  claim if result is some(met) { are_distinct(met) and misses_none(met, versions, ranges, id) }

  spec stays = is_always_in(versions, ranges, id)
  var met = List<Entry<K, V>>()
  for version in versions {
    invariant are_in_order(met)
    invariant if stays and met.first() is some(first) {
      is_among(met, id) or comes_after(first, id.key, id.serial)
    }

    pool = version.within(ranges)
    prove are_in_order(pool.contents())
    prove if stays { is_among(pool.contents(), id) }
    page = if met.first() is some(first) {
      pool.page_before(first.id(), limit)
    } else {
      pool.page(max(pool.size() - limit, 0), limit)
    }

    spec rest = if met.first() is some(first) {
      pool.contents().filter(entry => comes_before(entry, first.key, first.serial))
    } else {
      pool.contents()
    }

    prove are_in_order(rest)
      and page.size <= rest.size
      and identical(page, rest[rest.size - page.size..])
      and (page.size > 0 or rest.size == 0)
    prove if stays { is_among(met, id) or is_among(rest, id) }
    prove if met.first() is some(first) {
      every entry in page { comes_before(entry, first.key, first.serial) }
    }

    if page.is_empty() { return met }
    prove if is_among(rest, id) {
      is_among(page, id) or comes_after(page[0], id.key, id.serial)
    }

    met = page + met
  }

  none
}

// The reader met the entry with this id, if that was in its ranges throughout.
spec fn misses_none<K: Key + Ordered + Copy + Owned, V: Owned>(
  met: [Entry<K, V>],
  versions: [Collection<K, V>],
  ranges: [Range<K>],
  id: Id<K>,
) -> Bool {
  not is_always_in(versions, ranges, id) or is_among(met, id)
}

spec fn is_always_in<K: Key + Ordered + Copy + Owned, V: Owned>(
  versions: [Collection<K, V>],
  ranges: [Range<K>],
  id: Id<K>,
) -> Bool {
  ranges.any(range => range.has(id.key)) and every version in versions { version.has(id) }
}

// A generic function is proved for the types that it's called with, which these functions choose.

pub type Price = Decimal(2)

pub fn with_numbers(key: Int, value: Int, weight: Weight, edit rng: Rng) {
  call_all(key, value, weight, edit rng)
}

pub fn with_prices(key: Price, value: Text, weight: Weight, edit rng: Rng) {
  call_all(key, value, weight, edit rng)
}

pub fn with_times(key: Moment, value: Text, weight: Weight, edit rng: Rng) {
  call_all(key, value, weight, edit rng)
}

pub fn with_names(key: Text, value: Text, weight: Weight, edit rng: Rng) {
  call_all(key, value, weight, edit rng)
}

fn call_all<K: Key + Ordered + Copy + Owned, V: Owned + Copy>(
  key: K,
  value: V,
  weight: Weight,
  edit rng: Rng,
) {
  var collection = Collection<K, V>.new()
  id = collection.add(key, value, weight)
  entry = collection.get(id) else return

  // Keep these if `--prune` drops them, or their claims will only be proved for Int.
  proof ranges_mean_what_they_say(key, key, key)
  proof an_id_names_its_entry(entry, id)

  _ = collection.find(key)
  _ = collection.set_weight(id, weight)
  _ = collection.set_value(id, value)

  ranges = [Range.only(key)]
  var pool = collection.within(ranges)
  if pool.total_weight > 0 {
    _ = pool.winner(0)
    _ = pool.remove_winner(0)
  }

  _ = pool.entries()
  _ = (pool.size(), pool.pickable_count(), pool.entry_at(0), pool.position_of(id))
  _ = (pool.page(0, 1), pool.page_after(id, 1), pool.page_before(id, 1))
  pick_any_count(collection, ranges, collection.size(), [id], edit rng)
  _ = pick_all_and_more(collection, ranges, Int.max_value(), some([id]), rng)
  _ = read_forward([collection], ranges, 1, id)
  _ = read_backward([collection], ranges, 1, id)
  _ = collection.remove(id)
}

// An editable ordered collection that draws weighted random entries from any union of key ranges.

pub module

import random { Rng }
import ./branch { Branch }
import ./edge { Edge }
import ./entry as entries {
  are_distinct, are_in_order, has_id, is_among, only_one_has_id, weight_of,
}
import ./pool as pools { eligible, is_logarithmic }
import ./range
import ./proofs/kept {
  can_draw, draws_ignore_kept, kept_by, kept_never_move_down, nothing_is_kept, picks_never_repeat,
  with_no_weight,
}
import ./proofs/parts { between }
import ./proofs/tickets {
  draws_are_eligible, draws_never_repeat, draws_with_replacement, draws_without_replacement,
  rng_with_replacement, rng_without_replacement,
}

// The keys from `low` to `high`. A query takes a list of ranges, which stands for their union.
pub type Range<K: Key + Ordered> = range.Range<K>

// One end of a Range: `:unbounded`, `:including(key)` or `:excluding(key)`.
pub type Bound<K> = range.Bound<K>

// How likely an entry is to be picked, compared with the others. It's an Int that isn't negative.
pub type Weight = entries.Weight

// A `key`, a `value` and a `weight`. Its `id()` names it in the collection that it came from.
pub type Entry<K, V> = entries.Entry<K, V>

// Names one entry, and finds nothing once that's removed. Nothing ties it to one collection, so use
// it only with the one that it came from.
pub type Id<K> = entries.Id<K>

// The entries in some ranges, to draw from, count or page through. It borrows the collection, which
// can't be edited while the pool is in use.
pub type Pool<K: Owned, V: Owned> = pools.Pool<K, V>

// Weighted entries in the order of their keys. Any number of them may have the same key.
pub type Collection<K: Key + Ordered + Copy + Owned, V: Owned> {
  tree: Branch<K, V>,
  count: Size,
  next_serial: Size,
}
  claim @tree.is_valid_root() and are_in_order(@tree.entries())
  claim @tree.newest <= @next_serial
    and every entry in @tree.entries() { entry.serial < @next_serial }
  claim @count == @tree.entries().size <= @next_serial
  claim every pub method except [add] { @add_count() == (old self).add_count() }
  // An id that a caller kept can't come to name a later entry.
  claim every pub method { @keeps_removals_of(old self) }

// The entries in order, as the claims speak of them.
pub spec fn Collection.contents(self) -> [Entry<K, V>] { @tree.entries() }

// The number of entries that have ever been added, including those that have been removed.
pub spec fn Collection.add_count(self) -> Int { @next_serial }

// One of the entries has this id.
pub spec fn Collection.has(self, id: Id<K>) -> Bool {
  any entry in @contents() { has_id(entry, id) }
}

// No entry has this id, and it's too old for `add` to give out.
pub spec fn Collection.has_removed(self, id: Id<K>) -> Bool {
  id.serial < @add_count() and not @has(id)
}

spec fn Collection.keeps_removals_of(self, earlier: Collection<K, V>) -> Bool {
  every id: Id<K> {
    if earlier.has_removed(id) { @has_removed(id) }
  }
}

// The entries that were picked, in the order that they were kept or drawn, and the total weight of
// all the entries in the ranges. They're copies, so the collection can be edited while they're in
// use.
pub data Picks<K, V> { entries: List<Entry<K, V>>, total_weight: Weight }

// An edit was refused because the collection's total weight wouldn't fit in an Int.
pub data TooHeavy {}

TooHeavy is Shown {
  fn text(self) -> LogLine { "the weights would add up to more than {Int.max_value()}" }
}

pub fn Collection.new() -> Collection<K, V> {
  claim result.contents().size == 0 and result.add_count() == 0

  Collection { tree: Branch.new(), count: 0, next_serial: 0 }
}

// The number of entries, including those of weight zero.
pub fn Collection.size(self) -> Size {
  claim result == @contents().size

  @count
}

// Returns the entry with this id, or none if it has been removed.
pub fn Collection.get(self, id: Id<K>) -> read Entry<K, V>? {
  from self
  claim (result is not none) == @has(id)
  claim every entry in @contents() {
    if has_id(entry, id) { result is some(found) and identical(found, entry) }
  }

  claim never panics except ["deep recursion"]
  claim terminates

  proof only_one_has_id(@contents(), id)
  @tree.get(id)
}

// Returns the id of the oldest entry that has this key, or none if no entry has it.
pub fn Collection.find(self, key: K) -> Id<K>? {
  claim if result is some(id) {
    id.key == key and any entry in @contents() { has_id(entry, id) }
  }

  claim every entry in @contents() {
    if entry.key == key { result is some(id) and id.serial <= entry.serial }
  }

  claim never panics except ["deep recursion"]
  claim terminates

  entry = try @tree.first_after(Edge.before(key))
  if entry.key == key { entry.id() } else { none }
}

// Adds an entry, after any others that have the same key, and returns its id.
pub fn Collection.add(edit self, take key: K, take value: V, weight: Weight) -> Id<K>
    fails TooHeavy {
  spec before = (old self).contents()

  claim fails == (weight_of(before) + weight > Int.max_value())
  claim if fails { identical(self, old self) }
  claim if succeeds {
    every entry in before { not has_id(entry, result) and entry.serial < result.serial }
  }

  claim if succeeds {
    any at, entry in @contents() {
      has_id(entry, result)
        and entry.key == old key
        and identical(entry.value, old value)
        and entry.weight == weight
        and identical(@contents().without(at), before)
    }
  }

  claim @add_count() == (old self).add_count() + Int(succeeds)
  claim before out_of_serials() { (old self).add_count() == 1 << 56 }
  claim never panics except [out_of_serials, "deep recursion"]
  claim terminates

  @check_room(weight)
  id = Id<K> { key, serial: @next_serial }
  @next_serial = Size.of(@next_serial + 1) else out_of_serials()
  @count += 1
  @tree.add(Entry { key, value, weight, serial: id.serial })
  id
}

// Removes an entry and returns it, or returns none if it had already been removed.
pub fn Collection.remove(edit self, id: Id<K>) -> Entry<K, V>? {
  spec before = (old self).contents()

  claim if (old self).has(id) { @has_removed(id) }
  claim if not (old self).has(id) { result is none and identical(self, old self) }
  claim every at, entry in before {
    if has_id(entry, id) {
      identical(result, some(entry)) and identical(@contents(), before.without(at))
    }
  }

  claim never panics except ["deep recursion"]
  claim terminates

  removed = try @tree.remove(id)
  @count -= 1
  removed
}

// Gives an entry a new weight, and returns its old one, or none if the entry has been removed.
pub fn Collection.set_weight(edit self, id: Id<K>, weight: Weight) -> Weight? fails TooHeavy {
  spec before = (old self).contents()

  claim if fails { identical(self, old self) }
  claim if not (old self).has(id) { succeeds and result is none and identical(self, old self) }

  claim every at, entry in before {
    if has_id(entry, id) {
      if weight_of(before) - entry.weight + weight > Int.max_value() {
        fails
      } else {
        succeeds
          and result == entry.weight
          and identical(@contents(), before.with_item_at(at, Entry { ..entry, weight }))
      }
    }
  }

  claim never panics except ["deep recursion"]
  claim terminates

  // The old weight is only looked up first if the new one wouldn't fit beside it.
  if weight > @room() { @check_room(weight - (try @tree.get(id)).weight) }
  @tree.set_weight(id, weight)
}

// Gives an entry a new value, and returns its old one, or none if the entry has been removed.
pub fn Collection.set_value(edit self, id: Id<K>, take value: V) -> V? {
  spec before = (old self).contents()

  claim if not (old self).has(id) { result is none and identical(self, old self) }
  claim every at, entry in before {
    if has_id(entry, id) {
      identical(result, some(entry.value))
        and identical(@contents(), before.with_item_at(at, Entry { ..entry, value: old value }))
    }
  }

  claim never panics except ["deep recursion"]
  claim terminates

  proof only_one_has_id(before, id)
  @tree.set_value(id, value)
}

// Returns the entries that lie in at least one of the ranges, each once, without visiting them. The
// ranges may overlap and come in any order. It takes logarithmic time for each range.
pub fn Collection.within(self, ranges: [Range<K>]) -> Pool<K, V> {
  from self
  claim identical(result.contents(), eligible(@contents(), ranges))
  claim result.total_weight == weight_of(eligible(@contents(), ranges))
  claim result.collection_size() == @size() and is_logarithmic(result.depth(), @size())
  claim result.is_in_order()
  claim never panics except ["deep recursion"]
  claim terminates

  pools.within(@tree, ranges)
}

// Makes `count` independent draws from the ranges, so an entry may be picked more than once. There
// are no picks if the ranges' total weight is zero.
pub fn Collection.pick_with_replacement<K: Key + Ordered + Copy + Owned, V: Owned + Copy>(
  self,
  ranges: [Range<K>],
  count: Int,
  edit rng: Rng,
) -> Picks<K, V> {
  spec candidates = eligible(@contents(), ranges)

  require count >= 0
  claim identical(result.entries, draws_with_replacement(candidates, count, old rng))
  claim identical(rng, rng_with_replacement(candidates, count, old rng))
  claim result.total_weight == weight_of(candidates)
  claim result.entries.size == if result.total_weight > 0 { count } else { 0 }
  claim every pick in result.entries { @may_pick(pick, ranges) }
  claim never panics except ["deep recursion"]
  claim terminates

  pool = @within(ranges)
  proof draws_are_eligible(candidates, count, rng)
  Picks { total_weight: pool.total_weight, entries: pool.draw_with_replacement(count, edit rng) }
}

// Picks `count` different entries from the ranges. Each draw is among those that haven't been
// picked yet. If fewer than `count` have any weight, it returns all of those.
pub fn Collection.pick_without_replacement<K: Key + Ordered + Copy + Owned, V: Owned + Copy>(
  self,
  ranges: [Range<K>],
  count: Int,
  edit rng: Rng,
) -> Picks<K, V> {
  spec candidates = eligible(@contents(), ranges)

  require count >= 0
  claim identical(result.entries, draws_without_replacement(candidates, count, old rng))
  claim identical(rng, rng_without_replacement(candidates, count, old rng))
  claim result.total_weight == weight_of(candidates)
  claim result.entries.size == min(count, candidates.count(entry => entry.weight > 0))
  claim every pick in result.entries { @may_pick(pick, ranges) }
  claim are_distinct(result.entries)
  claim never panics except ["deep recursion"]
  claim terminates

  var pool = @within(ranges)
  prove are_distinct(candidates)
  proof draws_never_repeat(candidates, count, rng)
  Picks { total_weight: pool.total_weight, entries: pool.draw_without_replacement(count, edit rng) }
}

// Picks `count` different entries from the ranges, starting with those in `keep`, in that order.
// The rest are drawn without replacement. An id is skipped, and takes up no place, if its entry is
// gone, lies outside the ranges, weighs nothing or has already been kept.
pub fn Collection.pick_keeping<K: Key + Ordered + Copy + Owned, V: Owned + Copy>(
  self,
  ranges: [Range<K>],
  count: Int,
  keep: [Id<K>],
  edit rng: Rng,
) -> Picks<K, V> {
  spec candidates = eligible(@contents(), ranges)
  spec first = kept_by(keep, candidates, count)
  spec others = with_no_weight(first, candidates)

  require count >= 0
  claim identical(
    result.entries,
    first + draws_without_replacement(others, count - first.size, old rng),
  )
  claim identical(rng, rng_without_replacement(others, count - first.size, old rng))
  claim result.total_weight == weight_of(candidates)
  claim result.entries.size == min(count, candidates.count(entry => entry.weight > 0))
  claim every pick in result.entries { @may_pick(pick, ranges) }
  claim are_distinct(result.entries)

  // An entry that could still be picked, and that there's room for, never goes or moves down.
  claim every n, id in keep {
    if n < count and can_draw(candidates, id) { is_among(between(result.entries, 0, n + 1), id) }
  }

  claim if keep.is_empty() {
    identical(result.entries, draws_without_replacement(candidates, count, old rng))
      and identical(rng, rng_without_replacement(candidates, count, old rng))
  }

  claim never panics except ["deep recursion"]
  claim terminates

  var pool = @within(ranges)
  proof {
    prove are_distinct(candidates)
    nothing_is_kept(candidates)
    kept_never_move_down(keep, candidates, count)
    draws_ignore_kept(first, candidates, count - first.size, rng)
    picks_never_repeat(keep, candidates, count, rng)
  }

  total_weight = pool.total_weight
  kept = pool.keep(keep, count)
  fresh = pool.draw_without_replacement(count - kept.size, edit rng)
  Picks { total_weight, entries: kept + fresh }
}

// A pick is one of the collection's entries, lies inside a range, and doesn't have a weight of
// zero.
pub spec fn Collection.may_pick(self, pick: Entry<K, V>, ranges: [Range<K>]) -> Bool {
  (any entry in @contents() { identical(entry, pick) })
    and ranges.any(range => range.has(pick.key))
    and pick.weight > 0
}

fn out_of_serials() -> never { panic("a collection takes at most 2^56 adds") }

fn Collection.check_room(self, extra_weight: Int) fails TooHeavy {
  if extra_weight > @room() { fail TooHeavy {} }
}

// The weight that can be added before the total stops fitting in an Int.
fn Collection.room(self) -> Int { Int.max_value() - @tree.total_weight() }

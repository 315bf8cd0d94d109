// Which entries some ids keep, defined on a plain list. Nothing here is compiled. The code that
// keeps them is in keeping.stet.

import random { Rng }
import ../entry { Entry, Id, are_distinct, has_id, index_of, is_among, pickable_in, weight_of }
import ./parts { between }
import ./tickets {
  are_picks_from, draws_ignore_weightless, draws_never_repeat, draws_stop_at_all,
  draws_without_replacement, rng_without_replacement, with_weight,
}

// Each id in turn keeps its entry, if there's room and that has weight and isn't already kept.
pub spec fn kept_by<K: Equal, V>(
  ids: [Id<K>],
  entries: [Entry<K, V>],
  count: Int,
) -> [Entry<K, V>] {
  claim result.size <= min(ids.size, max(count, 0))

  id = ids.last() else return []
  earlier = kept_by(ids[..ids.size - 1], entries, count)
  at = index_of(entries, id)
  if earlier.size >= count or at == entries.size { return earlier }
  if entries[at].weight == 0 or is_among(earlier, id) { earlier } else { earlier + [entries[at]] }
}

spec fn is_kept<K: Equal, V>(entry: Entry<K, V>, kept: [Entry<K, V>]) -> Bool {
  any other in kept { other.key == entry.key and other.serial == entry.serial }
}

// The entries, as if the kept ones weighed nothing.
pub spec fn with_no_weight<K: Equal, V>(
  kept: [Entry<K, V>],
  entries: [Entry<K, V>],
) -> [Entry<K, V>] {
  entries.map(entry => if is_kept(entry, kept) { Entry { ..entry, weight: 0 } } else { entry })
}

// The entries that aren't kept.
pub spec fn apart_from<K: Equal, V>(kept: [Entry<K, V>], entries: [Entry<K, V>]) -> [Entry<K, V>] {
  entries.filter(entry => not is_kept(entry, kept))
}

// One of the entries has this id, and has some weight.
pub spec fn can_draw<K: Equal, V>(entries: [Entry<K, V>], id: Id<K>) -> Bool {
  any entry in entries { has_id(entry, id) and entry.weight > 0 }
}

pub proof fn nothing_is_kept<K: Equal, V>(entries: [Entry<K, V>]) {
  claim identical(apart_from([], entries), entries)
  claim identical(with_no_weight([], entries), entries)
}

// While there's room, an id keeps its entry just if that could be drawn from those that are left.
pub proof fn next_id_is_kept<K: Equal, V>(
  ids: [Id<K>],
  n: Int,
  entries: [Entry<K, V>],
  count: Int,
  at: Int,
) {
  spec kept = kept_by(ids[..n], entries, count)
  spec rest = apart_from(kept, entries)

  require are_distinct(entries), 0 <= n < ids.size, kept.size < count
  require 0 <= at < rest.size, has_id(rest[at], ids[n]), rest[at].weight > 0

  claim identical(kept_by(ids[..n + 1], entries, count), kept + [rest[at]])
  claim identical(apart_from(kept + [rest[at]], entries), rest.without(at))

  one_more_is_kept(kept, entries, at)
}

pub proof fn next_id_is_skipped<K: Equal, V>(
  ids: [Id<K>],
  n: Int,
  entries: [Entry<K, V>],
  count: Int,
) {
  spec kept = kept_by(ids[..n], entries, count)

  require 0 <= n < ids.size, not can_draw(apart_from(kept, entries), ids[n])

  claim identical(kept_by(ids[..n + 1], entries, count), kept)
}

proof fn one_more_is_kept<K: Equal, V>(kept: [Entry<K, V>], entries: [Entry<K, V>], at: Int) {
  spec rest = apart_from(kept, entries)

  require are_distinct(entries), 0 <= at < rest.size

  claim identical(apart_from(kept + [rest[at]], entries), rest.without(at))

  prove are_distinct(rest)
  filters_add_up(kept, rest[at], entries)
}

proof fn filters_add_up<K: Equal, V>(
  kept: [Entry<K, V>],
  next: Entry<K, V>,
  entries: [Entry<K, V>],
) {
  claim identical(apart_from(kept + [next], entries), apart_from([next], apart_from(kept, entries)))
  decreases entries.size

  if entries.size > 0 { filters_add_up(kept, next, entries[..entries.size - 1]) }
}

// Later ids only add to what's kept.
pub proof fn kept_stay<K: Equal, V>(ids: [Id<K>], n: Int, entries: [Entry<K, V>], count: Int) {
  require 0 <= n <= ids.size
  claim kept_by(ids[..n], entries, count).is_prefix_of(kept_by(ids, entries, count))
  decreases ids.size

  if n < ids.size { kept_stay(ids[..ids.size - 1], n, entries, count) }
}

pub proof fn kept_never_move_down<K: Equal, V>(ids: [Id<K>], entries: [Entry<K, V>], count: Int) {
  require are_distinct(entries)
  claim every n, id in ids {
    if n < count and can_draw(entries, id) {
      is_among(between(kept_by(ids, entries, count), 0, n + 1), id)
    }
  }
}

proof fn kept_are_eligible<K: Equal, V>(ids: [Id<K>], entries: [Entry<K, V>], count: Int) {
  spec kept = kept_by(ids, entries, count)

  require are_distinct(entries)

  claim are_picks_from(kept, entries) and are_distinct(kept)
  claim kept.size + pickable_in(apart_from(kept, entries)) == pickable_in(entries)

  decreases ids.size

  if ids.size > 0 {
    spec n = ids.size - 1
    spec earlier = kept_by(ids[..n], entries, count)
    spec rest = apart_from(earlier, entries)
    kept_are_eligible(ids[..n], entries, count)
    if kept.size > earlier.size {
      spec at = index_of(rest, ids[n])
      prove at < rest.size and identical(rest[at], entries[index_of(entries, ids[n])])
      one_more_is_kept(earlier, entries, at)
      prove pickable_in(rest.without(at)) == pickable_in(rest) - 1
    }
  }
}

pub proof fn picks_never_repeat<K: Equal, V>(
  ids: [Id<K>],
  entries: [Entry<K, V>],
  count: Int,
  rng: Rng,
) {
  spec kept = kept_by(ids, entries, count)
  spec rest = apart_from(kept, entries)
  spec fresh = draws_without_replacement(rest, count - kept.size, rng)

  require count >= 0, weight_of(entries) <= Int.max_value(), are_distinct(entries)

  claim kept.size + fresh.size == min(count, pickable_in(entries))
  claim are_picks_from(kept + fresh, entries) and are_distinct(kept + fresh)

  kept_are_eligible(ids, entries, count)
  draws_never_repeat(rest, count - kept.size, rng)
  prove every pick in fresh { not is_kept(pick, kept) }
}

// It makes no difference to the draws whether the kept entries are left out or weigh nothing.
pub proof fn draws_ignore_kept<K: Equal, V>(
  kept: [Entry<K, V>],
  entries: [Entry<K, V>],
  count: Int,
  rng: Rng,
) {
  spec rest = apart_from(kept, entries)
  spec weightless = with_no_weight(kept, entries)

  claim identical(
    draws_without_replacement(rest, count, rng),
    draws_without_replacement(weightless, count, rng),
  )
  claim identical(
    rng_without_replacement(rest, count, rng),
    rng_without_replacement(weightless, count, rng),
  )

  same_have_weight(kept, entries)
  draws_ignore_weightless(rest, count, rng)
  draws_ignore_weightless(weightless, count, rng)
}

proof fn same_have_weight<K: Equal, V>(kept: [Entry<K, V>], entries: [Entry<K, V>]) {
  claim identical(
    with_weight(apart_from(kept, entries)),
    with_weight(with_no_weight(kept, entries)),
  )
  decreases entries.size

  if entries.size > 0 { same_have_weight(kept, entries[..entries.size - 1]) }
}

// Once there's room for every entry that has weight, a larger count changes nothing.
pub proof fn keeping_stops_at_all<K: Equal, V>(
  ids: [Id<K>],
  entries: [Entry<K, V>],
  count: Int,
  rng: Rng,
) {
  spec all = pickable_in(entries)
  spec kept = kept_by(ids, entries, all)
  spec others = with_no_weight(kept, entries)

  require are_distinct(entries), count >= all

  claim identical(kept_by(ids, entries, count), kept)
  claim identical(
    draws_without_replacement(others, count - kept.size, rng),
    draws_without_replacement(others, all - kept.size, rng),
  )
  claim identical(
    rng_without_replacement(others, count - kept.size, rng),
    rng_without_replacement(others, all - kept.size, rng),
  )

  kept_are_eligible(ids, entries, all)
  draws_stop_at_all(apart_from(kept, entries), count - kept.size, rng)
  draws_ignore_kept(kept, entries, count - kept.size, rng)
  draws_ignore_kept(kept, entries, all - kept.size, rng)
}

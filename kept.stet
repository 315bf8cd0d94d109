// Which entries some ids keep, defined on a plain list. Nothing here is compiled.

part proofs/kept

import random { Rng }
import ./entry { Entry, Id, are_distinct, has_id, index_of, is_among, pickable_in, weight_of }
import ./parts { between }
import ./tickets {
  are_from, draws_ignore_weightless, draws_never_repeat, draws_stop_at_all,
  draws_without_replacement, rng_without_replacement, with_weight,
}

// Each id in turn keeps its entry, if there's room and that has weight and isn't already kept.
pub spec fn kept_by<K: Equal, V>(
  ids: [Id<K>],
  entries: [Entry<K, V>],
  count: Int,
) -> [Entry<K, V>] {
  claim result.size <= min(ids.size, max(count, 0))

  id = ids.last() else return []
  earlier = kept_by(ids[..ids.size - 1], entries, count)
  at = index_of(entries, id)
  if earlier.size >= count or at == entries.size { return earlier }
  if entries[at].weight == 0 or is_among(earlier, id) { earlier } else { earlier + [entries[at]] }
}

spec fn is_kept<K: Equal, V>(entry: Entry<K, V>, kept: [Entry<K, V>]) -> Bool {
  any other in kept { other.key == entry.key and other.serial == entry.serial }
}

// The entries, as if the kept ones weighed nothing.
pub spec fn with_no_weight<K: Equal, V>(
  kept: [Entry<K, V>],
  entries: [Entry<K, V>],
) -> [Entry<K, V>] {
  entries.map(entry => if is_kept(entry, kept) { Entry { ..entry, weight: 0 } } else { entry })
}

// The entries that aren't kept.
pub spec fn apart_from<K: Equal, V>(kept: [Entry<K, V>], entries: [Entry<K, V>]) -> [Entry<K, V>] {
  entries.filter(entry => not is_kept(entry, kept))
}

// One of the entries has this id, and has some weight.
pub spec fn can_draw<K: Equal, V>(entries: [Entry<K, V>], id: Id<K>) -> Bool {
  any entry in entries { has_id(entry, id) and entry.weight > 0 }
}

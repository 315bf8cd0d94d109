// The lemmas for nearby.stet.

part of pool

// The number of the tree's entries before this span, or all of them if there's no such span.
spec fn start_of<K: Owned, V: Owned>(spans: [Span], tree: Branch<K, V>, n: Int) -> Int {
  if 0 <= n < spans.size { spans[n].first_index(tree) } else { tree.entries().size }
}

// The list is `left`, and then those that were met from its end back.
spec fn is_read_back<K, V>(all: [Entry<K, V>], left: [Entry<K, V>], met: [Entry<K, V>]) -> Bool {
  left.is_prefix_of(all)
    and left.size + met.size == all.size
    and every k, entry in met { identical(entry, all[all.size - 1 - k]) }
}

// The pool has nothing in any part of the gap before span `n`.
proof fn part_of_gap_is_empty<K: Owned, V: Owned>(pool: Pool<K, V>, n: Int, low: Int, high: Int) {
  require 0 <= n <= pool.spans.size
  require end_before(pool.spans, pool.tree, n) <= low <= high <= start_of(pool.spans, pool.tree, n)
  claim identical(pool.subset.entries(high), pool.subset.entries(low))
}

proof fn segment_is_full<K: Owned, V: Owned>(
  pool: Pool<K, V>,
  n: Int,
  segment: Segment,
  entries: [Entry<K, V>],
) {
  spec subset = pool.subset

  require 0 <= n < pool.spans.size
  require pool.spans[n].first_index(pool.tree) <= segment.first <= segment.end
  require segment.end <= pool.spans[n].end_index(pool.tree)
  require identical(entries, subset.all[segment.first..segment.end])
  require pool.removed_count == 0 or entries.all(entry => entry.weight == 0)

  claim identical(
    subset.entries(segment.end),
    subset.entries(segment.first) + subset.all[segment.first..segment.end],
  )

  subset.has_all_between(segment.first, segment.end)
}

// The pool's tickets that are below an entry's first in the collection are those of its entries
// before that one.
proof fn tickets_before_origin<K: Owned, V: Owned>(pool: Pool<K, V>, at: Int, count: Int) {
  spec subset = pool.subset

  require 0 <= at <= subset.all.size, 0 <= count <= pool.runs.tickets().size
  require every ticket, number in pool.runs.tickets() {
    (number < subset.origin(at)) == (ticket < count)
  }

  claim min(count, pool.total_weight) == weight_of(subset.entries(at))

  subset.grows_at_its_end(at, subset.all.size)
  subset.tickets_are_below(at)
  next_ticket_is_later(pool, at)
  spec own = subset.tickets(at)
  spec tickets = pool.runs.tickets()
  if count < own.size { prove tickets[count] == own[count] < subset.origin(at) }
}

// An id's place in the whole list divides the subset's entries among the first `end` too.
proof fn id_has_sides<K: Ordered, V>(subset: Subset<K, V>, id: Id<K>, own: Segment, end: Int) {
  spec entries = subset.entries(end)

  require own.is_of(id, subset.all), 0 <= end <= subset.all.size

  claim identical(
    entries.filter(entry => comes_before(entry, id.key, id.serial)),
    subset.entries(min(end, own.first)),
  )
  claim identical(
    entries,
    subset.entries(min(end, own.end))
      + entries.filter(entry => comes_after(entry, id.key, id.serial)),
  )

  decreases end

  if end > 0 { id_has_sides(subset, id, own, end - 1) }
}

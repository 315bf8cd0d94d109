// The lemmas for nearby.stet.

part of pool

// One of the pool's tickets has this number in the collection.
spec fn Pool.has_origin(self, origin: Int) -> Bool { @subset.tickets(@subset.all.size).has(origin) }

// The number of the tree's entries before this span, or all of them if there's no such span.
spec fn start_of<K: Owned, V: Owned>(spans: [Span], tree: Branch<K, V>, n: Int) -> Int {
  if 0 <= n < spans.size { spans[n].first(tree) } else { tree.entries().size }
}

// The list is `left`, and then those that were met from its end back.
spec fn is_read_back<K, V>(all: [Entry<K, V>], left: [Entry<K, V>], met: [Entry<K, V>]) -> Bool {
  left.is_prefix_of(all)
    and left.size + met.size == all.size
    and every k, entry in met { identical(entry, all[all.size - 1 - k]) }
}

// The pool has nothing in any part of the gap before span `n`.
proof fn part_of_gap_is_empty<K: Owned, V: Owned>(pool: Pool<K, V>, n: Int, low: Int, high: Int) {
  require 0 <= n <= pool.spans.size
  require end_before(pool.spans, pool.tree, n) <= low <= high <= start_of(pool.spans, pool.tree, n)
  claim identical(pool.subset.entries(high), pool.subset.entries(low))

  pool.subset.grows_at_its_end(high, start_of(pool.spans, pool.tree, n))
}

proof fn segment_is_full<K: Owned, V: Owned>(pool: Pool<K, V>, n: Int, segment: Segment) {
  spec subset = pool.subset

  require pool.removed_count == 0, 0 <= n < pool.spans.size
  require pool.spans[n].first(pool.tree) <= segment.first <= segment.end
  require segment.end <= pool.spans[n].last(pool.tree)

  claim identical(
    subset.entries(segment.end),
    subset.entries(segment.first) + subset.all[segment.first..segment.end],
  )

  subset.has_all_between(segment.first, segment.end)
}

// A span's entry is in the pool unless it has tickets, and the pool doesn't have the first of them.
proof fn member_has_its_tickets<K: Owned, V: Owned>(pool: Pool<K, V>, n: Int, at: Int) {
  spec subset = pool.subset
  spec origin = subset.origin(at)
  spec tickets = subset.tickets(subset.all.size)

  require 0 <= n < pool.spans.size,
    pool.spans[n].first(pool.tree) <= at < pool.spans[n].last(pool.tree)

  claim subset.has(at) == (subset.all[at].weight == 0 or pool.has_origin(origin))
  claim 0 <= origin and subset.origin(at + 1) == origin + subset.all[at].weight <= Int.max_value()

  member_has_next_ticket(pool, n, at)
  prove every ticket, number in tickets {
    if number == origin and subset.all[at].weight > 0 { subset.has(at) }
  } by {
    subset.has_same_holder(ticket)
    tickets_are_in_a_row(subset.all, at, origin)
  }
}

proof fn kept_tickets_are_in<K: Owned, V: Owned>(
  pool: Pool<K, V>,
  ticket: Int,
  origin: Weight,
  kept: Int,
) {
  require pool.keeps(ticket, origin, kept)
  claim origin + kept <= Int.max_value()
  claim every number in origin..origin + kept { pool.has_origin(number) } by {
    prove pool.is_origin(number, ticket + number - origin)
  }

  pool.tree.total_fits()
  if kept > 0 { pool.subset.has_same_holder(ticket + kept - 1) }
}

// An id's place in the whole list divides the subset's entries among the first `end` too.
proof fn id_has_sides<K: Ordered, V>(subset: Subset<K, V>, id: Id<K>, own: Segment, end: Int) {
  spec entries = subset.entries(end)

  require own.is_of(id, subset.all), 0 <= end <= subset.all.size

  claim identical(
    entries.filter(entry => comes_before(entry, id.key, id.serial)),
    subset.entries(min(end, own.first)),
  )
  claim identical(
    entries,
    subset.entries(min(end, own.end))
      + entries.filter(entry => comes_after(entry, id.key, id.serial)),
  )

  decreases end

  if end > 0 { id_has_sides(subset, id, own, end - 1) }
}

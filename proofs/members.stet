// The lemmas for members.stet.

part of pool

// The segments have the pool's entries that come before an index, and `ticket` is the next ticket.
spec fn Pool.is_covered_up_to(self, segments: [Segment], index: Int, ticket: Int) -> Bool {
  identical(entries_in(segments, @tree.entries()), @subset.entries(index))
    and ticket == @subset.tickets(index).size
    and every segment in segments { segment.fits(@tree.entries().size) }
}

// Just `count` of its tickets from `ticket` on are the collection's from `origin` on.
spec fn Pool.has_in_a_row(self, ticket: Int, origin: Int, count: Int) -> Bool {
  (every k in ticket..ticket + count { @is_origin(origin + k - ticket, k) })
    and not @is_origin(origin + count, ticket + count)
}

// Its run from `ticket` on has the collection's tickets from `start` up to but not including `end`.
spec fn Pool.has_run_from(self, ticket: Int, start: Int, end: Int) -> Bool {
  @has_in_a_row(ticket, start, end - start)
    and if ticket < @total_weight { start < end } else { start == end == Int.max_value() }
}

// A span's entry is in the pool just if it has no tickets, or has the pool's next one.
proof fn member_has_next_ticket<K: Owned, V: Owned>(pool: Pool<K, V>, n: Int, at: Int) {
  spec subset = pool.subset
  spec ticket = weight_of(subset.entries(at))

  require 0 <= n < pool.spans.size,
    pool.spans[n].first_index(pool.tree) <= at < pool.spans[n].end_index(pool.tree)

  claim subset.has(at)
    == (subset.all[at].weight == 0
      or (ticket < pool.total_weight and pool.is_origin(subset.origin(at), ticket)))
  claim subset.origin(at + 1) == subset.origin(at) + subset.all[at].weight <= Int.max_value()
  claim 0 <= ticket <= subset.origin(at)

  subset.has_a_ticket_per_weight(at)
  subset.has_a_ticket_per_weight(subset.all.size)
  pool.tree.total_fits()
  if subset.has(at) {
    subset.has_entry_at(at)
  } else {
    subset.grows_at_its_end(at + 1, subset.all.size)
  }
}

// The pool's next ticket after its entries before an index doesn't belong to any earlier entry.
proof fn next_ticket_is_later<K: Owned, V: Owned>(pool: Pool<K, V>, at: Int) {
  spec subset = pool.subset
  spec ticket = subset.tickets(at).size

  require 0 <= at <= subset.all.size

  claim ticket == weight_of(subset.entries(at))
  claim subset.tickets(subset.all.size).size == pool.total_weight
  claim ticket >= pool.total_weight or subset.tickets(subset.all.size)[ticket] >= subset.origin(at)

  subset.has_a_ticket_per_weight(subset.all.size)
  subset.grows_at_its_end(at, subset.all.size)
}

// The pool has a span's entries from `first` up to `end` if it has all of their tickets.
proof fn row_has_its_entries<K: Owned, V: Owned>(
  pool: Pool<K, V>,
  n: Int,
  first: Int,
  in_a_row: Int,
  end: Int,
) {
  spec subset = pool.subset

  require 0 <= n < pool.spans.size
  require pool.spans[n].first_index(pool.tree) <= first <= end <= pool.spans[n].end_index(pool.tree)
  require pool.has_in_a_row(subset.tickets(first).size, subset.origin(first), in_a_row)
  require subset.origin(end) <= subset.origin(first) + in_a_row

  claim every at in first..end { subset.has(at) }
  claim subset.tickets(end).size
    == subset.tickets(first).size + subset.origin(end) - subset.origin(first)

  decreases end - first

  if first < end {
    subset.origins_never_fall(first, end - 1)
    member_has_next_ticket(pool, n, end - 1)
    row_has_its_entries(pool, n, first, in_a_row, end - 1)
    subset.has_a_ticket_per_weight(end - 1)
    subset.has_a_ticket_per_weight(subset.all.size)
  }
}

// The first ticket that's missing from a span is a removed winner's first.
proof fn gap_is_a_winner<K: Owned, V: Owned>(pool: Pool<K, V>, n: Int, first: Int, in_a_row: Int) {
  spec subset = pool.subset
  spec end = pool.spans[n].end_index(pool.tree)
  spec missing = subset.origin(first) + in_a_row
  spec winner = holder(subset.all, missing)

  require 0 <= n < pool.spans.size,
    pool.spans[n].first_index(pool.tree) <= first <= end,
    in_a_row >= 0
  require pool.has_in_a_row(subset.tickets(first).size, subset.origin(first), in_a_row)
  require missing < subset.origin(end)

  claim 0 <= missing < weight_of(subset.all) and first <= winner < end
  claim not subset.has(winner) and every at in first..winner { subset.has(at) }
  claim subset.origin(winner) == missing
  claim subset.origin(winner + 1) == missing + subset.all[winner].weight <= Int.max_value()
  claim identical(subset.entries(winner + 1), subset.entries(winner))
  claim subset.tickets(winner + 1).size == subset.tickets(winner).size

  tickets_are_in_a_row(subset.all, winner, missing)
  subset.origins_never_fall(first, winner)
  row_has_its_entries(pool, n, first, in_a_row, winner)
  if subset.has(winner) { subset.has_entry_at(winner) }

  member_has_next_ticket(pool, n, winner)
  subset.has_a_ticket_per_weight(winner)
  subset.has_a_ticket_per_weight(subset.all.size)
}

proof fn segment_is_next<K: Owned, V: Owned>(
  pool: Pool<K, V>,
  segments: [Segment],
  first: Size,
  end: Int,
  ticket: Int,
) {
  spec subset = pool.subset
  spec next_ticket = ticket + subset.origin(end) - subset.origin(first)

  require first <= end <= subset.all.size, every at in first..end { subset.has(at) }
  require pool.is_covered_up_to(segments, first, ticket)

  claim end <= Size.largest() and ticket <= next_ticket <= Int.max_value()
  claim pool.is_covered_up_to(segments + [Segment { first, end }], end, next_ticket)

  pool.tree.total_fits()
  subset.has_all_between(first, end)
  subset.has_a_ticket_per_weight(end)
}

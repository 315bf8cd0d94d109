// What a pool's spans stand for, and the lemmas for pool.stet, draws.stet and keeping.stet.

part of pool

// The number of the tree's entries before the span, as a Segment's `first` is.
spec fn Span.first_index<K: Owned, V: Owned>(self, tree: Branch<K, V>) -> Int {
  tree.index_at(@start.path)
}

// The number of the tree's entries before the span or in it, as a Segment's `end` is.
spec fn Span.end_index<K: Owned, V: Owned>(self, tree: Branch<K, V>) -> Int {
  tree.index_at(@end.path)
}

// The same, for the span that comes before this one.
spec fn end_before<K: Owned, V: Owned>(spans: [Span], tree: Branch<K, V>, n: Int) -> Int {
  if 0 < n <= spans.size { spans[n - 1].end_index(tree) } else { 0 }
}

spec fn is_covered<K: Owned, V: Owned>(at: Int, spans: [Span], tree: Branch<K, V>) -> Bool {
  any span in spans { span.first_index(tree) <= at < span.end_index(tree) }
}

// The spans are in order, and the subset has their entries, apart from some that have weight.
spec fn are_spans_of<K: Owned, V: Owned>(
  spans: [Span],
  tree: Branch<K, V>,
  subset: Subset<K, V>,
) -> Bool {
  opaque

  (every j, span in spans {
    span.start.is_at(tree, span.first_index(tree))
      and span.end.is_at(tree, span.end_index(tree))
      and span.first_index(tree) <= span.end_index(tree)
      and every i in 0..j { spans[i].end_index(tree) <= span.first_index(tree) }
  })
    and every at, entry in subset.all {
      if is_covered(at, spans, tree) {
        subset.has(at) or entry.weight > 0
      } else {
        not subset.has(at)
      }
    }
}

// No winner has been removed yet.
spec fn fills<K: Owned, V: Owned>(subset: Subset<K, V>, spans: [Span], tree: Branch<K, V>) -> Bool {
  opaque

  every span in spans {
    every at in span.first_index(tree)..span.end_index(tree) { subset.has(at) }
  }
}

// The entries of the first `count` spans, including any removed winners.
spec fn spanned<K: Owned, V: Owned>(
  spans: [Span],
  tree: Branch<K, V>,
  count: Int,
) -> [Entry<K, V>] {
  decreases count

  if count <= 0 or count > spans.size { return [] }
  span = spans[count - 1]
  spanned(spans, tree, count - 1)
    + between(tree.entries(), span.first_index(tree), span.end_index(tree))
}

// The spans have `removed` more entries than the list does, and as many more that have weight.
spec fn has_all_but<K: Owned, V: Owned>(
  removed: Int,
  entries: [Entry<K, V>],
  spans: [Span],
  tree: Branch<K, V>,
) -> Bool {
  opaque

  all = spanned(spans, tree, spans.size)
  all.size <= Size.largest()
    and all.size == entries.size + removed
    and pickable_in(all) == pickable_in(entries) + removed
}

// Each span lies between the two edges of its stretch.
spec fn are_at<K: Ordered + Owned, V: Owned>(
  spans: [Span],
  stretches: [Stretch<K>],
  tree: Branch<K, V>,
) -> Bool {
  spans.size == stretches.size and every n, stretch in stretches {
    spans[n].start.is_at(tree, stretch.low.index_in(tree.entries()))
      and spans[n].end.is_at(tree, stretch.high.index_in(tree.entries()))
  }
}

spec fn subset_within<K: Key + Ordered, V>(all: [Entry<K, V>], ranges: [Range<K>]) -> Subset<K, V> {
  Subset { all, is_in: all.map(entry => ranges.any(range => range.has(entry.key))) }
}

proof fn subset_is_eligible<K: Key + Ordered, V>(all: [Entry<K, V>], ranges: [Range<K>], end: Int) {
  require 0 <= end <= all.size
  claim identical(subset_within(all, ranges).entries(end), eligible(all[..end], ranges))
  decreases end

  if end > 0 { subset_is_eligible(all, ranges, end - 1) }
}

proof fn spans_cover_stretches<K: Ordered + Owned, V: Owned>(
  tree: Branch<K, V>,
  stretches: [Stretch<K>],
  spans: [Span],
  subset: Subset<K, V>,
) {
  spec all = tree.entries()

  require are_in_order(all), are_apart(stretches), are_at(spans, stretches, tree)
  require identical(subset.all, all)
  require every at, entry in all { subset.has(at) == any_has(stretches, entry.key) }

  claim are_spans_of(spans, tree, subset) and fills(subset, spans, tree)

  prove every n, span in spans { span.first_index(tree) <= span.end_index(tree) } by {
    edges_keep_their_order(stretches[n].low, stretches[n].high, all)
  }

  prove every j in 0..spans.size {
    every i in 0..j { spans[i].end_index(tree) <= spans[j].first_index(tree) }
  } by {
    // The spans are in order because their stretches are.
    edges_keep_their_order(stretches[i].high, stretches[j].low, all)
  }
}

proof fn span_is_placed<K: Owned, V: Owned>(
  spans: [Span],
  tree: Branch<K, V>,
  subset: Subset<K, V>,
  n: Int,
) {
  spec span = spans[n]

  require are_spans_of(spans, tree, subset),
    identical(subset.all, tree.entries()),
    0 <= n < spans.size

  claim span.start.is_at(tree, span.first_index(tree))
    and span.end.is_at(tree, span.end_index(tree))
  claim end_before(spans, tree, n) <= span.first_index(tree) <= span.end_index(tree)
  claim span.start.ticket == subset.origin(span.first_index(tree))
  claim span.end.ticket == subset.origin(span.end_index(tree))
}

// The subset has nothing between this span and the one before it, or after the last.
proof fn gap_is_empty<K: Owned, V: Owned>(
  spans: [Span],
  tree: Branch<K, V>,
  subset: Subset<K, V>,
  n: Int,
) {
  spec low = end_before(spans, tree, n)
  spec high = if n < spans.size { spans[n].first_index(tree) } else { subset.all.size }

  require are_spans_of(spans, tree, subset),
    identical(subset.all, tree.entries()),
    0 <= n <= spans.size

  claim low <= high
  claim identical(subset.entries(high), subset.entries(low))
    and subset.tickets(high) == subset.tickets(low)

  subset.has_none_between(low, high)
}

proof fn span_is_full<K: Owned, V: Owned>(
  spans: [Span],
  tree: Branch<K, V>,
  subset: Subset<K, V>,
  n: Int,
) {
  spec low = spans[n].first_index(tree)
  spec high = spans[n].end_index(tree)

  require fills(subset, spans, tree), 0 <= n < spans.size, low <= high

  claim subset.entries(high).size == subset.entries(low).size + high - low
  claim subset.tickets(high)
    == subset.tickets(low) + range_list(subset.origin(low), subset.origin(high))

  subset.has_all_between(low, high)
}

proof fn first_spans_are_in<K: Owned, V: Owned>(
  spans: [Span],
  tree: Branch<K, V>,
  subset: Subset<K, V>,
  n: Int,
) {
  require are_spans_of(spans, tree, subset), fills(subset, spans, tree)
  require identical(subset.all, tree.entries()), 0 <= n <= spans.size
  claim identical(spanned(spans, tree, n), subset.entries(end_before(spans, tree, n)))
  decreases n

  if n > 0 {
    first_spans_are_in(spans, tree, subset, n - 1)
    gap_is_empty(spans, tree, subset, n - 1)
    subset.has_all_between(spans[n - 1].first_index(tree), spans[n - 1].end_index(tree))
  }
}

proof fn spans_are_all_in<K: Owned, V: Owned>(
  spans: [Span],
  tree: Branch<K, V>,
  subset: Subset<K, V>,
) {
  require are_spans_of(spans, tree, subset), fills(subset, spans, tree)
  require identical(subset.all, tree.entries()), subset.all.size <= Size.largest()
  claim has_all_but(0, subset.entries(subset.all.size), spans, tree)

  first_spans_are_in(spans, tree, subset, spans.size)
  gap_is_empty(spans, tree, subset, spans.size)
  subset.has_a_ticket_per_weight(subset.all.size)
}

proof fn one_more_is_removed<K: Owned, V: Owned>(
  removed: Int,
  entries: [Entry<K, V>],
  spans: [Span],
  tree: Branch<K, V>,
  at: Int,
) {
  require has_all_but(removed, entries, spans, tree), 0 <= at < entries.size, entries[at].weight > 0
  claim removed < Size.largest() and has_all_but(removed + 1, entries.without(at), spans, tree)
}

proof fn gap_is_cut_out(done: [Int], gap: Int, start: Int, end: Int, total: Int) {
  spec tickets = done + range_list(gap, total)

  require gap <= start <= end <= total

  claim has_run(tickets, done.size, start - gap)
  claim without_run(tickets, done.size, start - gap)
    == done + range_list(start, end) + range_list(end, total)
}

proof fn run_is_cut_out(tickets: [Int], longer: [Int], first: Int, count: Int) {
  require tickets.is_prefix_of(longer), has_run(tickets, first, count)
  claim has_run(longer, first, count)
  claim without_run(tickets, first, count).is_prefix_of(without_run(longer, first, count))
}

proof fn spans_outlast_winner<K: Owned, V: Owned>(
  spans: [Span],
  tree: Branch<K, V>,
  subset: Subset<K, V>,
  at: Int,
) {
  require are_spans_of(spans, tree, subset), subset.has(at), subset.all[at].weight > 0
  claim are_spans_of(spans, tree, subset.without(at))
}

proof fn holder_has_entry<K: Owned, V: Owned>(
  found: Holder<K, V>,
  all: [Entry<K, V>],
  ticket: Int,
) {
  require found.is_for(all, ticket)
  claim is_same_ticket(found.leaf.entries, found.offset, all, ticket)
}

// An entry can be drawn just if the pool has the first of its tickets.
proof fn id_has_tickets<K: Ordered + Owned, V: Owned>(pool: Pool<K, V>, id: Id<K>) {
  spec subset = pool.subset
  spec at = index_of(subset.all, id)
  spec origin = weight_of(subset.all[..at])
  spec has_weight = at < subset.all.size and subset.all[at].weight > 0
  spec tickets = pool.runs.tickets()
  spec first = subset.tickets(at).size

  require pool.is_in_order()

  claim pool.total_weight <= tickets.size
  claim if can_draw(pool.contents(), id) {
    has_weight and first < pool.total_weight and tickets[first] == origin
  }

  claim every ticket in 0..pool.total_weight {
    if has_weight and tickets[ticket] == origin {
      has_id(pool.contents()[holder(pool.contents(), ticket)], id)
    }
  } by {
    subset.has_same_holder(ticket)
    if has_weight { tickets_are_in_a_row(subset.all, at, origin) }
  }

  entries_are_in_order(pool.tree)
  subset.has_a_ticket_per_weight(subset.all.size)
  subset.has_only_its_own(subset.all.size)
  if subset.has(at) { subset.has_entry_at(at) }
}

proof fn depth_is_logarithmic(runs: Runs, tree_height: Int, size: Int) {
  require runs.run_count() <= size + 1, is_shallow(tree_height, size)
  claim is_logarithmic(runs.height() + tree_height, size)

  runs_are_shallow(runs)
  runs_grow_fast(runs.height(), size + 1)
  if tree_height > 2 { entries_grow_fast(tree_height, size + 1) }
}

proof fn runs_grow_fast(height: Int, count: Int) {
  require fewest_runs(height) <= count
  claim 2 * (height - 1) <= log2(count)
  decreases height

  if height > 1 { runs_grow_fast(height - 1, count / 2 / 2) }
}

proof fn entries_grow_fast(height: Int, count: Int) {
  require fewest_entries(height) <= count
  claim 2 * (height - 1) <= log2(count)
  decreases height

  if height > 1 { entries_grow_fast(height - 1, count / 2 / 2) }
}

// A pool is the entries that a query may pick. This file makes one. Its parts draw from it
// (draws.stet), keep picks (keeping.stet) and list its entries (pages.stet).
//
// The paths to a range's two ends break it into a few subtrees, which are those that lie between
// the paths. They're next to each other, so their tickets are all in a row, and the subtotals along
// the paths say where that row begins and ends. A pool only keeps that much. Each draw then follows
// the tree's own subtotals to one of those subtrees, and down it.
//
// A caller's `Range` takes four other forms. An `end` is always just past the last item.
//
// - A `Stretch` is of keys (edge.stet). Ranges that overlap are joined into one stretch, so no two
//   stretches share a key. It doesn't depend on what the tree holds.
// - A `Span` is a stretch once it's found in the tree, as the path and the ticket at each end. It
//   still has its removed winners.
// - A `Segment` is of indexes (segments.stet). It's all or part of a span, and is only worked out
//   for a count, a position or a page.
// - A `Run` is of tickets (runs.stet). It's what is left of the spans' tickets between two gaps or
//   removed winners, and it's all that a draw needs. Entries of weight zero have no part in it.
//
// An entry has a *position* in a pool, an *index* in the tree, and a *lane* in its leaf. A ticket
// of the pool has another number in the collection, which is its *origin*.

part draws
part keeping
part pages
part members
part nearby
part proofs/pool
part proofs/pages
part proofs/members
part proofs/nearby

import random { Rng }
import ./branch {
  Branch, Holder, Place, entries_are_in_order, fewest_entries, group_size, is_shallow, max_height,
  valid_tree_is_shallow,
}
import ./edge { Stretch, any_has, are_apart, edges_keep_their_order, union }
import ./entry {
  Entry, Id, Weight, are_distinct, are_in_order, comes_after, comes_before, has_id, index_of,
  only_one_has_id, pickable_in, weight_of,
}
import ./leaf { Leaf, weights_add_up }
import ./range { Range }
import ./runs { Run, Runs, fewest_runs, has_run, runs_are_shallow, without_run }
import ./segments { Segment, entries_in, id_in_more_entries, one_more_segment }
import ./sums { Lane }
import ./proofs/kept {
  apart_from, can_draw, kept_by, kept_stay, next_id_is_kept, next_id_is_skipped, nothing_is_kept,
}
import ./proofs/parts { between }
import ./proofs/subset { Subset }
import ./proofs/tickets {
  draws_are_eligible, draws_with_replacement, draws_without_replacement, has_this_ticket, holder,
  is_same_ticket, rng_with_replacement, rng_without_replacement, tickets_are_in_a_row,
}

pub type Pool<K: Owned, V: Owned> {
  pub readonly total_weight: Weight,
  tree: read Branch<K, V>,
  // The union of the ranges, in order.
  spans: List<Span>,
  // The first `total_weight` of these are the spans' tickets, less those of any removed winners.
  runs: Runs,
  // The number of winners that have been removed.
  removed_count: Size,
  // The tree's entries that are in the pool.
  subset: ProofOnly<Subset<K, V>>,
}
  claim identical(@subset.all, @tree.entries())
  claim @total_weight == weight_of(@contents())
  claim @runs.has_room() and @subset.tickets(@subset.all.size).is_prefix_of(@runs.tickets())
  claim are_spans_of(@spans, @tree, @subset)
  claim has_all_but(@removed_count, @contents(), @spans, @tree)
  claim @removed_count > 0 or fills(@subset, @spans, @tree)
  // Each cut in the runs has left out at least one entry.
  claim @runs.run_count() <= 1 + @subset.all.size - @contents().size
  claim @tree.height <= max_height and is_shallow(@tree.height, @subset.all.size)
  // A draw stays quick however many ranges there were, and however many winners have been removed.
  claim is_logarithmic(@depth(), @collection_size())

// The entries that lie between two places in the tree.
data Span { start: Place, end: Place }

// The pool's entries in order, as the claims speak of them.
pub spec fn Pool.contents(self) -> [Entry<K, V>] { @subset.entries(@subset.all.size) }

// Its collection's tree is in order, as is proved of every pool that a caller can get. This isn't a
// claim on the type, which would then need `K: Ordered` in every caller's generic code.
pub spec fn Pool.is_in_order<K: Ordered + Owned, V: Owned>(self) -> Bool { @tree.is_valid_root() }

// Both pools came from the same collection. `remove_winner` claims this of the pool before and
// after, so that a caller's proof still knows `is_in_order`, which the claims of `position_of` and
// the pages beside an id depend on. It can't claim that itself, since it doesn't ask for
// `K: Ordered`.
pub spec fn Pool.has_collection_of(self, other: Pool<K, V>) -> Bool { identical(@tree, other.tree) }

// The number of nodes that a draw passes through, first in the pool's runs and then in the tree.
pub spec fn Pool.depth(self) -> Int { @runs.height() + @tree.height }

// The number of entries in the collection that the pool came from.
pub spec fn Pool.collection_size(self) -> Int { @tree.entries().size }

// It takes twice the entries to get one node deeper.
pub spec fn is_logarithmic(depth: Int, size: Int) -> Bool { depth <= 3 + log2(size + 1) }

pub spec fn log2(n: Int) -> Int {
  decreases n
  claim result >= 0

  if n <= 1 { 0 } else { 1 + log2(n / 2) }
}

// The entries that lie in at least one of the ranges.
pub spec fn eligible<K: Key + Ordered, V>(
  entries: [Entry<K, V>],
  ranges: [Range<K>],
) -> [Entry<K, V>] {
  entries.filter(entry => ranges.any(range => range.has(entry.key)))
}

internal fn within<K: Key + Ordered + Owned, V: Owned>(
  tree: Branch<K, V>,
  ranges: [Range<K>],
) -> Pool<K, V> {
  from tree
  proved require tree.is_valid_root() and tree.entries().size <= Size.largest()
  claim identical(result.contents(), eligible(tree.entries(), ranges))
  claim result.collection_size() == tree.entries().size and result.is_in_order()
  claim never panics except ["deep recursion"]
  claim terminates

  proof valid_tree_is_shallow(tree)
  proof entries_are_in_order(tree)
  stretches = union(ranges)
  spans = spans_of(tree, stretches)
  spec subset = subset_within(tree.entries(), ranges)
  proof {
    subset_is_eligible(tree.entries(), ranges, tree.entries().size)
    spans_cover_stretches(tree, stretches, spans, subset)
  }

  Pool.of_spans(tree, spans, proof_only(subset))
}

// Every search is taken as far as its leaf before any of them waits for one.
inline fn spans_of<K: Ordered + Owned, V: Owned>(
  tree: Branch<K, V>,
  stretches: [Stretch<K>],
) -> List<Span> {
  proved require tree.is_valid_root() and tree.height <= max_height
  claim are_at(result, stretches, tree)
  claim never panics

  searches = stretches.map(stretch => (tree.search(stretch.low), tree.search(stretch.high)))
  prove every n, stretch in stretches {
    searches[n].0.leads_to(tree, stretch.low.index_in(tree.entries()))
      and searches[n].1.leads_to(tree, stretch.high.index_in(tree.entries()))
  }

  for (low, high) in searches {
    low.prefetch_leaf()
    high.prefetch_leaf()
  }

  for (low, high) in searches {
    low.prefetch_keys()
    high.prefetch_keys()
  }

  searches.map(((low, high)) => Span { start: low.finish(), end: high.finish() })
}

inline fn Pool.of_spans(
  tree: Branch<K, V>,
  take spans: List<Span>,
  subset: ProofOnly<Subset<K, V>>,
) -> Pool<K, V> {
  from tree
  proved require identical(subset.all, tree.entries())
  proved require tree.height <= max_height and is_shallow(tree.height, subset.all.size)
  proved require are_spans_of(spans, tree, subset) and fills(subset, spans, tree)
  claim identical(result.subset, subset) and identical(result.tree, tree)
  claim never panics except ["deep recursion"]

  var end = spans.first()?.start.ticket else 0
  spec var done = if spans.size == 0 { 0 } else { spans[0].first_index(tree) }
  proof gap_is_empty(spans, tree, subset, 0)

  var runs = Runs.new(end, tree.total_weight()), total_weight = 0
  for n, span in spans {
    invariant done
      == if n > 0 {
        end_before(spans, tree, n)
      } else if spans.size > 0 {
        spans[0].first_index(tree)
      } else {
        0
      }

    invariant 0 <= done <= subset.all.size and end == subset.origin(done)
    invariant total_weight == subset.tickets(done).size
    invariant runs.tickets() == subset.tickets(done) + range_list(end, weight_of(subset.all))
    invariant runs.has_room() and runs.run_count() <= 1 + done - subset.entries(done).size

    spec first = span.first_index(tree)
    spec end_index = span.end_index(tree)
    proof {
      span_is_placed(spans, tree, subset, n)
      gap_is_empty(spans, tree, subset, n)
      span_is_full(spans, tree, subset, n)
      subset.origins_never_fall(done, first)
      subset.origins_never_fall(first, end_index)
      subset.has_a_ticket_per_weight(end_index)
      gap_is_cut_out(
        subset.tickets(done),
        end,
        span.start.ticket,
        span.end.ticket,
        weight_of(subset.all),
      )
    }

    runs.remove(total_weight, span.start.ticket - end)
    total_weight += span.end.ticket - span.start.ticket
    end = span.end.ticket
    spec done = end_index
  }

  proof gap_is_empty(spans, tree, subset, spans.size)
  proof subset.has_a_ticket_per_weight(subset.all.size)
  proof depth_is_logarithmic(runs, tree.height, subset.all.size)
  proof spans_are_all_in(spans, tree, subset)
  Pool { total_weight, tree, spans, runs, removed_count: 0, subset }
}

// Returns the number that one of the pool's tickets has in the collection.
inline fn Pool.origin_of(self, ticket: Int) -> Int {
  proved require 0 <= ticket < @total_weight
  claim @is_origin(result, ticket) and is_same_ticket(@contents(), ticket, @tree.entries(), result)
  claim never panics
  claim terminates

  proof @subset.has_a_ticket_per_weight(@subset.all.size)
  proof @subset.has_same_holder(ticket)
  @runs.origin_of(ticket)
}

spec fn Pool.is_origin(self, origin: Int, ticket: Int) -> Bool {
  0 <= ticket < @subset.tickets(@subset.all.size).size
    and origin == @subset.tickets(@subset.all.size)[ticket]
}

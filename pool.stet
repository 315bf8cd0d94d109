// The entries that a query may pick.
//
// The paths to a range's two ends break it into a few subtrees, which are those that lie between
// the paths. They're next to each other, so their tickets are all in a row, and the subtotals along
// the paths say where that row begins and ends. A pool only keeps that much. Each draw then follows
// the tree's own subtotals to one of those subtrees, and down it.

part draws

import random { Rng }
import ./branch { Branch, Holder, Place, group_size }
import ./edge { union }
import ./entry { Entry, Weight }
import ./leaf { Leaf }
import ./range { Range }
import ./runs { Runs }
import ./subset { Subset }
import ./sums { Lane }
import ./tickets { holder }

pub type Pool<K: Owned, V: Owned> {
  pub readonly total_weight: Weight,
  tree: read Branch<K, V>,
  // The union of the ranges, in order.
  spans: List<Span>,
  // The first `total_weight` of these are the spans' tickets, less those of any removed winners.
  runs: Runs,
}

data Span { start: Place, end: Place }

// The pool's entries in order, as the claims speak of them.
pub spec fn Pool.contents(self) -> [Entry<K, V>] { @members().map(entry => entry) }

// The number of the tree's nodes that a draw passes through.
pub spec fn Pool.depth(self) -> Int { @tree.height }

// The entries that lie in at least one of the ranges.
pub spec fn eligible<K: Key + Ordered, V>(
  entries: [Entry<K, V>],
  ranges: [Range<K>],
) -> [Entry<K, V>] {
  entries.filter(entry => ranges.any(range => range.has(entry.key)))
}

internal fn within<K: Key + Ordered + Owned, V: Owned>(
  tree: Branch<K, V>,
  ranges: [Range<K>],
) -> Pool<K, V> {
  from tree

  // Every search is taken as far as its leaf before any of them waits for one.
  searches = union(ranges).map(stretch => (tree.search(stretch.low), tree.search(stretch.high)))
  for (low, high) in searches {
    low.prefetch_leaf()
    high.prefetch_leaf()
  }

  for (low, high) in searches {
    low.prefetch_keys()
    high.prefetch_keys()
  }

  spans = searches.map(((low, high)) => Span { start: low.finish(), end: high.finish() })
  var end = spans.first()?.start.ticket else 0
  var runs = Runs.new(end, tree.total_weight()), total_weight = 0
  for span in spans {
    runs.remove(total_weight, span.start.ticket - end)
    total_weight += span.end.ticket - span.start.ticket
    end = span.end.ticket
  }

  Pool { total_weight, tree, spans, runs }
}

// Returns the entry that holds a ticket. Each entry holds as many tickets as its weight, and
// they're numbered from 0 in the entries' order. So a random number below `total_weight` makes a
// fair draw.
pub fn Pool.winner(self, ticket: Int) -> read Entry<K, V> {
  require 0 <= ticket < @total_weight
  tested claim identical(result, @contents()[holder(@contents(), ticket)])

  Holder { leaf, offset } = @tree.leaf_with(@runs.origin_of(ticket))
  leaf.entry(leaf.position_with(offset))
}

// Returns a ticket's winner and takes it out of the pool, whose other tickets are numbered afresh.
// The collection keeps the entry.
pub fn Pool.remove_winner(edit self, ticket: Int) -> read Entry<K, V> {
  spec before = (old self).contents()

  require 0 <= ticket < @total_weight
  tested claim identical(result, before[holder(before, ticket)])
  tested claim identical(@contents(), before.without(holder(before, ticket)))
  tested claim @depth() <= (old self).depth()

  winner = @remove_from(@tree.leaf_with(@runs.origin_of(ticket)), ticket)
  winner.leaf.entry(winner.position)
}

// Returns a copy of each entry in order, including those of weight zero.
pub fn Pool.entries<K: Owned + Copy, V: Owned + Copy>(self) -> List<Entry<K, V>> {
  claim identical(result, @contents())

  @members().map(entry => copy entry)
}

fn Pool.members(self) -> List<read Entry<K, V>> {
  var members = List<read Entry<K, V>>(), ticket = 0
  for span in @spans {
    var origin = span.start.ticket
    for entry in @tree.entries_between(span.start, span.end) {
      // An entry is still in the pool if it would get the pool's next ticket.
      if entry.weight == 0 or (ticket < @total_weight and @runs.origin_of(ticket) == origin) {
        members.push(entry)
        ticket += entry.weight
      }

      origin += entry.weight
    }
  }

  members
}

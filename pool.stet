// The entries that a query may pick, held as a few subtrees that are borrowed from the collection.
//
// A pool has the shape of the top of the collection's tree. It has a node of its own only where a
// subtree is partly in and partly out, so it's never deeper than the tree.

part proofs/pool

import ./entry { Entry, Weight, are_in_order, weight_of }
import ./range { Range }
import ./span { Span }
import ./tickets { holder, holder_of_joined }
import ./tree { Tree }

pub type Pool<K: Owned, V: Owned> { pub readonly total_weight: Weight, shape: Shape<K, V> }
  claim @total_weight == weight_of(@shape.contents())
  claim if @shape is :whole(tree) { tree.is_valid() }

type Shape<K: Owned, V: Owned> = empty | whole(read Tree<K, V>) | split(Box<Split<K, V>>)

// The entry is none if the tree's node has one that isn't in the pool.
type Split<K: Owned, V: Owned> { left: Pool<K, V>, entry: read Entry<K, V>?, right: Pool<K, V> }

// The pool's entries in order, as the claims speak of them.
pub spec fn Pool.contents(self) -> [Entry<K, V>] { @shape.contents() }

spec fn Shape.contents(self) -> [Entry<K, V>] {
  match self {
    :empty => []
    :whole(tree) => tree.entries()
    :split(parts) => parts.left.shape.contents() + parts.middle() + parts.right.shape.contents()
  }
}

spec fn Split.middle(self) -> [Entry<K, V>] {
  if @entry is some(entry) { [entry] } else { [] }
}

// The most nodes that a draw can pass through, in the pool and then in the tree.
pub spec fn Pool.depth(self) -> Int {
  claim result >= 0

  match @shape {
    :empty => 0
    :whole(tree) => tree.depth()
    :split(parts) => 1 + max(parts.left.depth(), parts.right.depth())
  }
}

// The entries that lie in at least one of the ranges.
pub spec fn eligible<K: Key + Ordered, V>(
  entries: [Entry<K, V>],
  ranges: [Range<K>],
) -> [Entry<K, V>] {
  entries.filter(entry => ranges.any(range => range.has(entry.key)))
}

internal fn within<K: Key + Ordered + Owned, V: Owned>(
  tree: Tree<K, V>,
  ranges: [Range<K>],
) -> Pool<K, V> {
  from tree
  proved require tree.is_valid() and are_in_order(tree.entries())
  claim identical(result.contents(), eligible(tree.entries(), ranges))
  claim result.depth() <= tree.depth()

  spans = ranges.map(range => Span.of_range(range))
  proof filter_same(
    tree.entries(),
    entry => spans.any(span => span.has(entry.key)),
    entry => ranges.any(range => range.has(entry.key)),
  )
  cover(tree, spans)
}

// All the spans go down the tree together, so a node is met once however many of them overlap
// there. Each span only follows the paths to its two ends.
fn cover<K: Key + Ordered + Owned, V: Owned>(tree: Tree<K, V>, spans: [Span<K>]) -> Pool<K, V> {
  from tree
  proved require tree.is_valid() and are_in_order(tree.entries())
  claim identical(result.contents(), covered(tree.entries(), spans))
  claim result.depth() <= tree.depth()

  if spans.is_empty() { return empty() }
  node = tree.root else return empty()
  if spans.any(span => span.is_whole()) { return whole(tree) }

  key = node.entry.key
  left_spans = spans.filter_map(span => span.up_to(key))
  right_spans = spans.filter_map(span => span.onward_from(key))
  proof {
    cover_the_same(node.left.entries(), left_spans, spans)
    cover_the_same(node.right.entries(), right_spans, spans)
    covered_in_parts(node.left.entries(), node.entry, node.right.entries(), spans)
  }

  left = cover(node.left, left_spans)
  right = cover(node.right, right_spans)
  if spans.any(span => span.has(key)) { return split(Split { left, entry: node.entry, right }) }
  if left.shape is :empty { return right }
  if right.shape is :empty { return left }
  split(Split { left, entry: none, right })
}

fn empty<K: Owned, V: Owned>() -> Pool<K, V> { Pool { total_weight: 0, shape: :empty } }

fn whole<K: Owned, V: Owned>(tree: Tree<K, V>) -> Pool<K, V> {
  proved require tree.is_valid()

  Pool { total_weight: tree.weight, shape: :whole(tree) }
}

fn split<K: Owned, V: Owned>(take parts: Split<K, V>) -> Pool<K, V> {
  proved require parts.left.total_weight + weight_of(parts.middle()) + parts.right.total_weight
    <= Int.max_value()

  total_weight = parts.left.total_weight + (parts.entry?.weight else 0) + parts.right.total_weight
  Pool { total_weight, shape: :split(Box.of(parts)) }
}

// Returns the entry that holds a ticket. Each entry holds as many tickets as its weight, and
// they're numbered from 0 in the entries' order. So a random number below `total_weight` makes a
// fair draw.
pub fn Pool.winner(self, ticket: Int) -> read Entry<K, V> {
  require 0 <= ticket < @total_weight
  claim identical(result, @contents()[holder(@contents(), ticket)])

  if @shape is :whole(tree) { return tree.winner(ticket) }
  :split(parts) = @shape else panic("an empty pool has no tickets")
  proof holder_in_parts(parts, ticket)
  right_start = @total_weight - parts.right.total_weight
  if ticket < parts.left.total_weight { return parts.left.winner(ticket) }
  if ticket < right_start {
    return parts.entry else panic("a missing entry has no tickets")
  }

  parts.right.winner(ticket - right_start)
}

// Returns a ticket's winner and takes it out of the pool, whose other tickets are numbered afresh.
// The collection keeps the entry.
pub fn Pool.remove_winner(edit self, ticket: Int) -> read Entry<K, V> {
  spec before = (old self).contents()

  require 0 <= ticket < @total_weight
  claim identical(result, before[holder(before, ticket)])
  claim identical(@contents(), before.without(holder(before, ticket)))
  claim @depth() <= (old self).depth()
  decreases @depth()

  if @shape is :whole(tree) { self = split_at_root(tree) }
  :split(parts) = edit @shape else panic("an empty pool has no tickets")
  proof holder_in_parts(parts, ticket)
  right_start = @total_weight - parts.right.total_weight
  winner = if ticket < parts.left.total_weight {
    // allow(may-not-terminate): Each call goes one level down a balanced tree.
    parts.left.remove_winner(ticket)
  } else if ticket < right_start {
    parts.entry.take() else panic("a missing entry has no tickets")
  } else {
    parts.right.remove_winner(ticket - right_start)
  }

  @total_weight -= winner.weight
  winner
}

// The tree's own subtotals mustn't change, so a removal first gives the pool its own along the
// path.
fn split_at_root<K: Owned, V: Owned>(tree: Tree<K, V>) -> Pool<K, V> {
  proved require tree.is_valid()
  claim identical(result.contents(), tree.entries())
  claim result.depth() <= tree.depth()

  node = tree.root else return empty()
  split(Split { left: whole(node.left), entry: node.entry, right: whole(node.right) })
}

// Returns a copy of each entry in order, including those of weight zero.
pub fn Pool.entries<K: Owned + Copy, V: Owned + Copy>(self) -> List<Entry<K, V>> {
  claim identical(result, @contents())

  var entries = List<Entry<K, V>>()
  @copy_to(edit entries)
  entries
}

fn Pool.copy_to<K: Owned + Copy, V: Owned + Copy>(self, edit out: List<Entry<K, V>>) {
  claim identical(out, old out + @contents())

  match @shape {
    :empty => {}
    :whole(tree) => tree.copy_to(edit out)
    :split(parts) => {
      parts.left.copy_to(edit out)
      if parts.entry is some(entry) { out.push(entry) }
      parts.right.copy_to(edit out)
    }
  }
}

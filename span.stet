// A query's ranges on their way down the tree. At each node a range is cut in two at the node's
// key.

import ./range { Range }

// The part of a range that matters within one subtree. An end that's known to lie beyond all of the
// subtree's keys no longer needs checking.
pub type Span<K: Key + Ordered> { range: read Range<K>, checks_low: Bool, checks_high: Bool }

pub fn Span.of_range(range: Range<K>) -> Span<K> {
  Span { range, checks_low: range.low is not :unbounded, checks_high: range.high is not :unbounded }
}

// Whether the span has every key in its subtree.
pub fn Span.is_whole(self) -> Bool { not @checks_low and not @checks_high }

pub fn Span.has(self, key: K) -> Bool { not @starts_after(key) and not @ends_before(key) }

// Returns the part that matters for the keys up to `pivot`, or none if it has none of those.
pub fn Span.up_to(self, pivot: K) -> Span<K>? {
  from self

  if @starts_after(pivot) { none } else { Span { ..self, checks_high: @ends_before(pivot) } }
}

// Returns the part that matters for the keys from `pivot` on, or none if it has none of those.
pub fn Span.onward_from(self, pivot: K) -> Span<K>? {
  from self

  if @ends_before(pivot) { none } else { Span { ..self, checks_low: @starts_after(pivot) } }
}

fn Span.starts_after(self, key: K) -> Bool { @checks_low and @range.starts_after(key) }

fn Span.ends_before(self, key: K) -> Bool { @checks_high and @range.ends_before(key) }

// The places where a range can begin or end.

import ./entry { Entry }
import ./range { Range }

// A place before or after all the entries that have a key, or at either end of the collection.
pub type Edge<K> = start | before(read K) | after(read K) | end

// Whether the edge comes after the entries that have this key.
pub spec fn Edge.follows<K: Ordered>(self, key: K) -> Bool {
  match self {
    :start => false
    :before(edge) => key < edge
    :after(edge) => key <= edge
    :end => true
  }
}

// Just the first `count` entries come before the edge.
pub spec fn Edge.is_at<K: Ordered, V>(self, entries: [Entry<K, V>], count: Int) -> Bool {
  0 <= count <= entries.size and every at, entry in entries { @follows(entry.key) == (at < count) }
}

// The number of entries that come before the edge, if they're in order.
pub spec fn Edge.index_in<K: Ordered, V>(self, entries: [Entry<K, V>]) -> Int {
  opaque

  claim 0 <= result <= entries.size
  claim result == entries.size or not @follows(entries[result].key)
  claim every at in 0..result { @follows(entries[at].key) }

  entries.find_where(entry => not @follows(entry.key)) else entries.size
}

// The list with one more entry, after any others that have its key.
pub spec fn with_entry<K: Ordered, V>(entries: [Entry<K, V>], entry: Entry<K, V>) -> [Entry<K, V>] {
  at = Edge.after(entry.key).index_in(entries)
  entries[..at] + [entry] + entries[at..]
}

pub spec fn are_sorted<K: Ordered>(keys: [K]) -> Bool {
  every j in 0..keys.size {
    every i in 0..j { keys[i] <= keys[j] }
  }
}

// Counts the keys of a sorted list that come before the edge.
pub inline fn Edge.place_in<K: Ordered>(self, keys: [K]) -> Size {
  claim result <= keys.size
  claim if are_sorted(keys) {
    every at, key in keys { @follows(key) == (at < result) }
  }

  claim never panics

  match self {
    :start => 0
    :before(edge) => keys.partition_point(key => key < edge)
    :after(edge) => keys.partition_point(key => key <= edge)
    :end => keys.size
  }
}

pub inline fn Edge.is_before<K: Ordered>(self, other: Edge<K>) -> Bool {
  match (self, other) {
    (:before(key), :after(next)) => key <= next
    (:before(key) | :after(key), :before(next) | :after(next)) => key < next
    (:end, _) | (_, :start) => false
    else => true
  }
}

// The keys that lie between two edges. pool.stet says how it differs from a span or a segment.
pub data Stretch<K> { low: Edge<K>, high: Edge<K> }

pub spec fn Stretch.has<K: Ordered>(self, key: K) -> Bool {
  not @low.follows(key) and @high.follows(key)
}

pub spec fn any_has<K: Ordered>(stretches: [Stretch<K>], key: K) -> Bool {
  any stretch in stretches { stretch.has(key) }
}

// Each stretch ends after it begins, and before the next one begins.
pub spec fn are_apart<K: Ordered>(stretches: [Stretch<K>]) -> Bool {
  every j, later in stretches {
    later.low.is_before(later.high) and every i in 0..j { stretches[i].high.is_before(later.low) }
  }
}

// An earlier edge has no more entries before it than a later one does.
pub proof fn edges_keep_their_order<K: Ordered, V>(
  first: Edge<K>,
  second: Edge<K>,
  entries: [Entry<K, V>],
) {
  claim if first.is_before(second) { first.index_in(entries) <= second.index_in(entries) }
}

// Returns the keys that are in any of the ranges, as stretches that are in order and don't overlap.
pub fn union<K: Key + Ordered>(ranges: [Range<K>]) -> List<Stretch<K>> {
  claim are_apart(result)
  claim every key: K { any_has(result, key) == ranges.any(range => range.has(key)) }
  claim never panics

  var stretches = ranges.map(range => stretch_of(range))

  stretches.sort_with((a, b) => a.low.is_before(b.low))
  spec sorted = stretches

  var count = 0
  for at in 0..stretches.size {
    invariant 0 <= count <= at and stretches.size == sorted.size
    invariant every k in at..sorted.size { identical(stretches[k], sorted[k]) }
    invariant are_apart(stretches[..count])
    invariant every k in at..sorted.size {
      count == 0 or not sorted[k].low.is_before(stretches[count - 1].low)
    }

    invariant every key: K {
      any_has(stretches[..count], key) == any_has(sorted[..at], key)
    }

    next = stretches[at]
    spec before = stretches[..count]

    if not next.low.is_before(next.high) { continue }
    if count == 0 or stretches[count - 1].high.is_before(next.low) {
      stretches[count] = next
      count += 1
    } else if stretches[count - 1].high.is_before(next.high) {
      stretches[count - 1].high = next.high
    }

    prove every key: K {
      any_has(stretches[..count], key) == (any_has(before, key) or next.has(key))
    }
  }

  stretches.truncate(count)
  stretches
}

fn stretch_of<K: Key + Ordered>(range: Range<K>) -> Stretch<K> {
  claim every key: K { result.has(key) == range.has(key) }

  Stretch {
    low: match range.low {
      :unbounded => :start
      :including(key) => :before(key)
      :excluding(key) => :after(key)
    },
    high: match range.high {
      :unbounded => :end
      :including(key) => :after(key)
      :excluding(key) => :before(key)
    },
  }
}

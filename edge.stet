// The places where a range can begin or end.

// The place just before, or just after, all the entries that have a key.
pub data Edge<K> { key: read K, is_after: Bool }

pub fn Edge.before(key: K) -> Edge<K> { Edge { key, is_after: false } }

pub fn Edge.after(key: K) -> Edge<K> { Edge { key, is_after: true } }

// Counts the keys of a sorted list that come before the edge.
pub inline fn Edge.place_in<K: Ordered>(self, keys: [K]) -> Size {
  if @is_after {
    keys.partition_point(key => key <= @key)
  } else {
    keys.partition_point(key => key < @key)
  }
}

import ./range { Bound }

// The ends are even, so that there's always a key between two that differ.
type End = Int where 0 <= it <= 5

fn spread(bound: Bound<End>) -> Bound<Int> {
  match bound {
    :unbounded => :unbounded
    :including(key) => :including(2 * key)
    :excluding(key) => :excluding(2 * key)
  }
}

test "a union has each key of its ranges once, in order" (ends: List<(Bound<End>, Bound<End>)>) {
  keys = List.filled_by(13, n => n - 1)
  for size in 0..=ends.size {
    ranges = ends[..size].map(((low, high)) => Range<Int> { low: spread(low), high: spread(high) })
    found =
      union(ranges).flat_map(part => copy keys[part.low.place_in(keys)..part.high.place_in(keys)])
    expect found == keys.filter(key => ranges.any(range => range.has(key)))
  }
}

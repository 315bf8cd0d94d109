// The lemmas for pool.stet.

part of pool

// The entries that lie in at least one of the spans.
spec fn covered<K: Key + Ordered, V>(entries: [Entry<K, V>], spans: [Span<K>]) -> [Entry<K, V>] {
  opaque

  claim 0 <= weight_of(result) <= weight_of(entries)

  entries.filter(entry => spans.any(span => span.has(entry.key)))
}

proof fn cover_the_same<K: Key + Ordered, V>(entries: [Entry<K, V>], a: [Span<K>], b: [Span<K>]) {
  require every entry in entries {
    a.any(span => span.has(entry.key)) == b.any(span => span.has(entry.key))
  }

  claim identical(covered(entries, a), covered(entries, b))
}

proof fn covered_in_parts<K: Key + Ordered, V>(
  left: [Entry<K, V>],
  entry: Entry<K, V>,
  right: [Entry<K, V>],
  spans: [Span<K>],
) {
  claim identical(
    covered(left + [entry] + right, spans),
    if spans.any(span => span.has(entry.key)) {
      covered(left, spans) + [entry] + covered(right, spans)
    } else {
      covered(left, spans) + covered(right, spans)
    },
  )
}

proof fn holder_in_parts<K: Owned, V: Owned>(parts: Split<K, V>, ticket: Int) {
  spec left = parts.left.contents()
  spec middle = parts.middle()
  spec right = parts.right.contents()

  require ticket >= 0

  claim holder(left + middle + right, ticket)
    == if ticket < weight_of(left) {
      holder(left, ticket)
    } else if ticket < weight_of(left + middle) {
      left.size
    } else {
      left.size + middle.size + holder(right, ticket - weight_of(left + middle))
    }

  holder_of_joined(left + middle, right, ticket)
}

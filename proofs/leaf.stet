// The lemmas for leaf.stet, most of which say how an edit keeps the index of keys right.

part of leaf

pub proof fn weights_add_up<K: Owned, V: Owned>(leaf: Leaf<K, V>) {
  claim leaf.sums.weights.sum() == weight_of(leaf.entries)
  claim every end in 0..=leaf.size {
    leaf.sums.weights[..end].sum() == weight_of(leaf.entries[..end])
  }
}

pub proof fn empty_leaf_is_valid<K: Ordered + Owned, V: Owned>() {
  claim Leaf<K, V>.new().is_valid()
}

proof fn index_means<K: Ordered, V>(entries: [Entry<K, V>], keys: [K], firsts: u64) {
  require are_indexed(entries, keys, firsts)
  claim are_sorted(keys) and rank(firsts, entries.size) == keys.size <= entries.size
  claim every end in 0..=lanes { rank(firsts, end) <= keys.size }
  claim every at, entry in entries {
    0 < rank(firsts, at + 1) <= keys.size and keys[rank(firsts, at + 1) - 1] == entry.key
  }

  claim not has_bit(firsts, max_items)
}

proof fn index_of_same_keys<K: Ordered, V>(
  entries: [Entry<K, V>],
  others: [Entry<K, V>],
  keys: [K],
  firsts: u64,
) {
  require are_indexed(entries, keys, firsts), others.size == entries.size
  require every at, other in others { other.key == entries[at].key }
  claim are_indexed(others, keys, firsts)
}

proof fn index_after_insert<K: Ordered, V>(
  entries: [Entry<K, V>],
  keys: [K],
  firsts: u64,
  at: Int,
  entry: Entry<K, V>,
  new_keys: [K],
  new_firsts: u64,
) {
  spec count = rank(firsts, at)
  spec is_first = count == 0 or keys[count - 1] != entry.key
  spec after = entries[..at] + [entry] + entries[at..]

  require are_indexed(entries, keys, firsts),
    0 <= at <= entries.size < max_items,
    count <= keys.size
  require every k, other in entries { (other.key <= entry.key) == (k < at) }
  require new_keys == if is_first { keys[..count] + [entry.key] + keys[count..] } else { keys }
  require every k in 0..=at { rank(new_firsts, k) == rank(firsts, k) }
  require every k in at + 1..=lanes { rank(new_firsts, k) == rank(firsts, k - 1) + Int(is_first) }

  claim are_indexed(after, new_keys, new_firsts)

  prove at == entries.size or (rank(firsts, at + 1) == count + 1 and keys[count] == entries[at].key)
}

proof fn index_after_remove<K: Ordered, V>(
  entries: [Entry<K, V>],
  keys: [K],
  firsts: u64,
  at: Int,
  new_keys: [K],
  new_firsts: u64,
) {
  spec is_only = has_bit(firsts, at) and (at == entries.size - 1 or has_bit(firsts, at + 1))
  spec after = entries.without(at)

  require are_indexed(entries, keys, firsts), 0 <= at < entries.size
  require if is_only {
    rank(firsts, at) < keys.size and new_keys == keys.without(rank(firsts, at))
  } else {
    new_keys == keys
  }

  require every k in 0..=at { rank(new_firsts, k) == rank(firsts, k) }
  require every k in at + 1..entries.size {
    rank(new_firsts, k) == rank(firsts, k + 1) - Int(is_only)
  }

  require every k in entries.size..=lanes {
    rank(new_firsts, k) == rank(new_firsts, entries.size - 1)
  }

  claim are_indexed(after, new_keys, new_firsts)

  unfold are_indexed(entries, keys, firsts)
}

proof fn index_of_front<K: Ordered, V>(
  entries: [Entry<K, V>],
  keys: [K],
  firsts: u64,
  at: Int,
  new_firsts: u64,
) {
  require are_indexed(entries, keys, firsts), 0 <= at <= entries.size, rank(firsts, at) <= keys.size
  require every k in 0..=lanes { rank(new_firsts, k) == rank(firsts, min(k, at)) }
  claim are_indexed(entries[..at], keys[..rank(firsts, at)], new_firsts)
}

proof fn index_of_back<K: Ordered, V>(
  entries: [Entry<K, V>],
  keys: [K],
  firsts: u64,
  at: Int,
  new_keys: [K],
  new_firsts: u64,
) {
  spec skipped = rank(firsts, at + 1) - 1

  require are_indexed(entries, keys, firsts), 0 <= at < entries.size
  require 0 <= skipped <= keys.size, new_keys == keys[skipped..]
  require every k in 1..=lanes {
    rank(new_firsts, k) == rank(firsts, min(at + k, lanes)) - skipped
  }

  claim are_indexed(entries[at..], new_keys, new_firsts)
}

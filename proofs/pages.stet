// The lemmas for pages.stet.

part of pool

proof fn counts_add_up<K: Owned, V: Owned>(pool: Pool<K, V>) {
  spec all = spanned(pool.spans, pool.tree, pool.spans.size)

  claim all.size == pool.contents().size + pool.removed_count <= Size.largest()
  claim pickable_in(all) == pickable_in(pool.contents()) + pool.removed_count
}

proof fn contents_fit<K: Owned, V: Owned>(pool: Pool<K, V>) {
  claim pool.contents().size <= pool.tree.entries().size <= Size.largest()

  pool.subset.has_a_ticket_per_weight(pool.subset.all.size)
}

proof fn contents_are_in_order<K: Ordered + Owned, V: Owned>(pool: Pool<K, V>) {
  require pool.is_in_order()
  claim are_in_order(pool.contents())

  entries_are_in_order(pool.tree)
  pool.subset.stays_in_order(pool.subset.all.size)
}

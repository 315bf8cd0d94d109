// Keeping some picks. A kept entry is taken out of the pool as if it had won, so that the draws
// which follow can't repeat it.

part of pool

// Takes the entries with these ids out of the pool, in turn, and returns copies of up to `count`.
// It skips any that couldn't be drawn, which covers an id that it has already met.
internal fn Pool.keep<K: Ordered + Owned + Copy, V: Owned + Copy>(
  edit self,
  ids: [Id<K>],
  count: Int,
) -> List<Entry<K, V>> {
  spec before = (old self).contents()

  proved require @is_in_order() and count >= 0
  claim identical(result, kept_by(ids, before, count))
  claim identical(@contents(), apart_from(result, before))
  claim never panics except ["deep recursion"]
  claim terminates

  proof contents_are_in_order(self)
  proof nothing_is_kept(before)
  prove are_distinct(before)
  var kept = List<Entry<K, V>>()
  for n, id in ids {
    invariant @is_in_order() and identical(kept, kept_by(ids[..n], before, count))
    invariant identical(@contents(), apart_from(kept, before))

    if kept.size == count {
      proof kept_stay(ids, n, before, count)
      break
    }

    if @first_ticket_of(id) is some(ticket) {
      proof next_id_is_kept(ids, n, before, count, holder(@contents(), ticket))
      kept.push(@remove_winner(ticket))
    } else {
      proof next_id_is_skipped(ids, n, before, count)
    }
  }

  kept
}

// Returns the first ticket of the entry with this id, or none if it has no tickets in the pool.
fn Pool.first_ticket_of<K: Ordered + Owned, V: Owned>(self, id: Id<K>) -> Weight? {
  proved require @is_in_order()
  claim if result is some(ticket) {
    ticket < @total_weight and has_id(@contents()[holder(@contents(), ticket)], id)
  } else {
    not can_draw(@contents(), id)
  }

  claim never panics except ["deep recursion"]
  claim terminates

  proof id_has_tickets(self, id)
  ticket = try @runs.ticket_of(try @tree.first_ticket_of(id))
  if ticket < @total_weight { ticket } else { none }
}

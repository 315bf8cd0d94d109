// Many draws from a pool at once.
//
// In a large collection a draw mostly waits for memory: for its leaf, its entry, and whatever the
// entry owns. So draws are made in batches, a stage at a time, and their waits overlap.

part of pool

const batch_size = 128

type Winner<K: Owned, V: Owned> { leaf: read Leaf<K, V>, position: Lane }

internal fn Pool.draw_with_replacement<K: Owned + Copy, V: Owned + Copy>(
  self,
  count: Size,
  edit rng: Rng,
) -> List<Entry<K, V>> {
  var picks = List<Entry<K, V>>(), holders = List<Holder<K, V>>(), winners = List<Winner<K, V>>()
  if @total_weight == 0 { return picks }

  holders.reserve(min(count, batch_size))
  winners.reserve(min(count, batch_size))
  while picks.size < count {
    holders.clear()
    size = min(count - picks.size, batch_size)
    while holders.size < size {
      var origins = [0; group_size]
      edit group = origins[..min(size - holders.size, group_size)]
      for edit origin in group { origin = @runs.origin_of(rng.below(@total_weight)) }
      @tree.leaves_with(group, edit holders)
    }

    for holder in holders { holder.leaf.prefetch_for_draw() }
    for holder in holders {
      winners.push(Winner { leaf: holder.leaf, position: holder.leaf.position_with(holder.offset) })
    }

    move_to_picks(edit winners, edit picks)
  }

  picks
}

// Each ticket depends on the weights of the winners before it. But those seldom move it far, so a
// copy of the generator can tell which leaves the next few draws will probably need.
internal fn Pool.draw_without_replacement<K: Owned + Copy, V: Owned + Copy>(
  edit self,
  count: Size,
  edit rng: Rng,
) -> List<Entry<K, V>> {
  var picks = List<Entry<K, V>>()
  var guesses = List<Holder<K, V>>()
  var winners = List<Winner<K, V>>()
  guesses.reserve(min(count, group_size))
  winners.reserve(min(count, batch_size))
  while picks.size + winners.size < count and @total_weight > 0 {
    var ahead = copy rng
    guesses.clear()
    var origins = [0; group_size]
    edit group = origins[..min(count - picks.size - winners.size, group_size)]
    for edit origin in group { origin = @runs.origin_of(ahead.below(@total_weight)) }
    @tree.leaves_with(group, edit guesses)
    for guess in guesses { guess.leaf.prefetch_for_draw() }
    for n, guess in guesses {
      leaf = guess.leaf
      start = origins[n] - guess.offset
      if @total_weight == 0 { break }
      ticket = rng.below(@total_weight)
      origin = @runs.origin_of(ticket)
      holder = if 0 <= origin - start < leaf.sums.total() {
        Holder { leaf, offset: origin - start }
      } else {
        @tree.leaf_with(origin)
      }

      winners.push(@remove_from(holder, ticket))
    }

    if winners.size >= batch_size { move_to_picks(edit winners, edit picks) }
  }

  move_to_picks(edit winners, edit picks)
  picks
}

inline fn Pool.remove_from(edit self, take holder: Holder<K, V>, ticket: Int) -> Winner<K, V> {
  position = holder.leaf.position_with(holder.offset)
  winner = Winner { leaf: holder.leaf, position }
  weight = holder.leaf.sums.weight(position)
  @runs.remove(ticket - (holder.offset - holder.leaf.sums.start(position)), weight)
  @total_weight -= weight
  winner
}

fn move_to_picks<K: Owned + Copy, V: Owned + Copy>(
  edit winners: List<Winner<K, V>>,
  edit picks: List<Entry<K, V>>,
) {
  for winner in winners { winner.leaf.prefetch_entry(winner.position) }
  picks.reserve(winners.size)
  for winner in winners { picks.push(winner.leaf.entry(winner.position)) }
  winners.clear()
}

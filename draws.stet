// Drawing from a pool, one ticket at a time or many at once.
//
// In a large collection a draw mostly waits for memory: for its leaf, its entry, and whatever the
// entry owns. So picks are made in batches, a stage at a time, and their waits overlap.

part of pool

const batch_size = 128

type Winner<K: Owned, V: Owned> { leaf: read Leaf<K, V>, lane: Lane }

spec fn Winner.is_entry(self, entry: Entry<K, V>) -> Bool {
  @lane < @leaf.size and identical(@leaf.entries[@lane], entry)
}

spec fn are_winners<K: Owned, V: Owned>(winners: [Winner<K, V>], entries: [Entry<K, V>]) -> Bool {
  winners.size == entries.size and every n, winner in winners { winner.is_entry(entries[n]) }
}

// The entry holds this one of the list's tickets.
spec fn holds<K, V>(entry: Entry<K, V>, entries: [Entry<K, V>], ticket: Int) -> Bool {
  0 <= ticket < weight_of(entries) and identical(entries[holder(entries, ticket)], entry)
}

// Returns the entry that holds a ticket. Each entry holds as many tickets as its weight, and
// they're numbered from 0 in the entries' order. So a random number below `total_weight` makes a
// fair draw.
pub fn Pool.winner(self, ticket: Int) -> read Entry<K, V> {
  require 0 <= ticket < @total_weight
  claim identical(result, @contents()[holder(@contents(), ticket)])
  claim never panics
  claim terminates

  origin = @origin_of(ticket)
  found = @tree.leaf_with(origin)
  proof holder_has_entry(found, @tree.entries(), origin)
  found.leaf.entry(found.leaf.lane_holding(found.offset))
}

// Returns a ticket's winner and takes it out of the pool, whose other tickets are numbered afresh.
// The collection keeps the entry.
pub fn Pool.remove_winner(edit self, ticket: Int) -> read Entry<K, V> {
  spec before = (old self).contents()

  require 0 <= ticket < @total_weight
  claim identical(result, before[holder(before, ticket)])
  claim identical(@contents(), before.without(holder(before, ticket)))
  claim @collection_size() == (old self).collection_size()
  claim @has_collection_of(old self)
  claim never panics except ["deep recursion"]
  claim terminates

  winner = @remove_from(@tree.leaf_with(@origin_of(ticket)), ticket)
  winner.leaf.entry(winner.lane)
}

internal fn Pool.draw_with_replacement<K: Owned + Copy, V: Owned + Copy>(
  self,
  count: Int,
  edit rng: Rng,
) -> List<Entry<K, V>> {
  spec draws = draws_with_replacement(@contents(), count, old rng)
  spec last_rng = rng_with_replacement(@contents(), count, old rng)

  proved require count >= 0
  claim identical(result, draws) and identical(rng, last_rng)
  claim never panics
  claim terminates

  var picks = List<Entry<K, V>>(), holders = List<Holder<K, V>>(), winners = List<Winner<K, V>>()
  if @total_weight == 0 { return picks }

  proof draws_are_eligible(@contents(), count, rng)
  holders.reserve(min(count, batch_size))
  winners.reserve(min(count, batch_size))
  while picks.size < count {
    invariant picks.size <= count and identical(picks, draws[..picks.size]) and winners.size == 0
    invariant identical(
      draws[picks.size..],
      draws_with_replacement(@contents(), count - picks.size, rng),
    )
    invariant identical(rng_with_replacement(@contents(), count - picks.size, rng), last_rng)
    decreases count - picks.size

    holders.clear()
    size = min(count - picks.size, batch_size)
    spec batch = draws[picks.size..picks.size + size]
    while holders.size < size {
      invariant holders.size <= size
      invariant every n, found in holders { holds(batch[n], found.leaf.entries, found.offset) }
      invariant identical(
        draws[picks.size + holders.size..],
        draws_with_replacement(@contents(), count - picks.size - holders.size, rng),
      )

      invariant identical(
        rng_with_replacement(@contents(), count - picks.size - holders.size, rng),
        last_rng,
      )

      decreases size - holders.size

      spec known = holders.size
      var origins = [0; group_size]
      edit group = origins[..min(size - holders.size, group_size)]
      @draw_origins(edit group, edit rng, proof_only(count - picks.size - known))
      @tree.leaves_with(group, edit holders)
      prove every n in known..holders.size {
        holds(batch[n], holders[n].leaf.entries, holders[n].offset)
      } by {
        prove holds(batch[n], @tree.entries(), group[n - known])
        holder_has_entry(holders[n], @tree.entries(), group[n - known])
      }
    }

    for found in holders { found.leaf.prefetch_for_draw() }
    for n, found in holders {
      invariant are_winners(winners, batch[..n])

      winners.push(Winner { leaf: found.leaf, lane: found.leaf.lane_holding(found.offset) })
    }

    move_to_picks(edit winners, edit picks, proof_only(batch))
  }

  picks
}

// Makes the next few of `count` draws, and gives each ticket's number in the collection.
inline fn Pool.draw_origins(self, edit origins: [Int], edit rng: Rng, count: ProofOnly<Int>) {
  spec size = (old origins).size
  spec draws = draws_with_replacement(@contents(), count, old rng)
  spec last_rng = rng_with_replacement(@contents(), count, old rng)

  proved require @total_weight > 0 and size <= count
  claim draws.size == count
    and every n, origin in origins { holds(draws[n], @tree.entries(), origin) }
  claim identical(draws[size..], draws_with_replacement(@contents(), count - size, rng))
  claim identical(rng_with_replacement(@contents(), count - size, rng), last_rng)
  claim never panics

  proof draws_are_eligible(@contents(), count, rng)
  for n in 0..origins.size {
    invariant every k in 0..n { holds(draws[k], @tree.entries(), origins[k]) }
    invariant identical(draws[n..], draws_with_replacement(@contents(), count - n, rng))
    invariant identical(rng_with_replacement(@contents(), count - n, rng), last_rng)

    origins[n] = @origin_of(rng.below(@total_weight))
  }
}

// Each ticket depends on the weights of the winners before it. But those seldom move it far, so a
// copy of the generator can tell which leaves the next few draws will probably need.
internal fn Pool.draw_without_replacement<K: Owned + Copy, V: Owned + Copy>(
  edit self,
  count: Int,
  edit rng: Rng,
) -> List<Entry<K, V>> {
  spec draws = draws_without_replacement((old self).contents(), count, old rng)
  spec last_rng = rng_without_replacement((old self).contents(), count, old rng)

  proved require count >= 0
  claim identical(result, draws) and identical(rng, last_rng)
  claim never panics except ["deep recursion"]
  claim terminates

  var picks = List<Entry<K, V>>()
  var guesses = List<Holder<K, V>>()
  var winners = List<Winner<K, V>>()
  spec var batch: List<Entry<K, V>> = []
  guesses.reserve(min(count, group_size))
  winners.reserve(min(count, batch_size))
  while picks.size + winners.size < count and @total_weight > 0 {
    invariant are_winners(winners, batch) and identical(@tree, old @tree)

    // The draws that have been made, and those that are still to come, are all of the plain list's.
    invariant identical(
      picks + batch + draws_without_replacement(@contents(), count - picks.size - batch.size, rng),
      draws,
    )

    decreases count - picks.size - winners.size

    var ahead = copy rng
    guesses.clear()
    var origins = [0; group_size]
    edit group = origins[..min(count - picks.size - winners.size, group_size)]
    @draw_origins(edit group, edit ahead, proof_only(group_size))
    @tree.leaves_with(group, edit guesses)
    for guess in guesses { guess.leaf.prefetch_for_draw() }
    spec known = batch.size
    for n, guess in guesses {
      invariant batch.size == known + n and (n > 0 or @total_weight > 0)
      invariant identical(
        picks
          + batch
          + draws_without_replacement(@contents(), count - picks.size - batch.size, rng),
        draws,
      )

      invariant identical(
        rng_without_replacement(@contents(), count - picks.size - batch.size, rng),
        last_rng,
      )

      if @total_weight == 0 { break }
      ticket = rng.below(@total_weight)
      spec batch = batch + [@contents()[holder(@contents(), ticket)]]
      found = holder_near(@tree, guess, origins[n], @origin_of(ticket))
      winners.push(@remove_from(found, ticket))
    }

    if winners.size >= batch_size {
      move_to_picks(edit winners, edit picks, proof_only(batch))
      spec batch = []
    }
  }

  move_to_picks(edit winners, edit picks, proof_only(batch))
  picks
}

// Finds the holder of `origin`, which is probably in the same leaf as the holder of `guessed`.
inline fn holder_near<K: Owned, V: Owned>(
  tree: Branch<K, V>,
  guess: Holder<K, V>,
  guessed: Int,
  origin: Int,
) -> Holder<K, V> {
  from tree, guess
  proved require guess.is_for(tree.entries(), guessed) and 0 <= origin < weight_of(tree.entries())
  claim result.is_for(tree.entries(), origin)
  claim never panics
  claim terminates

  proof weights_add_up(guess.leaf)
  proof has_this_ticket(guess.leaf.entries, tree.entries(), guessed - guess.offset, 0)
  offset = origin - (guessed - guess.offset)
  if 0 <= offset < guess.leaf.sums.total() {
    Holder { leaf: guess.leaf, offset }
  } else {
    tree.leaf_with(origin)
  }
}

inline fn Pool.remove_from(edit self, take found: Holder<K, V>, ticket: Int) -> Winner<K, V> {
  spec before = (old self).contents()
  spec tickets = (old @subset).tickets((old @subset).all.size)

  proved require 0 <= ticket < tickets.size and found.is_for(@tree.entries(), tickets[ticket])
  claim result.is_entry(before[holder(before, ticket)])
  claim identical(@contents(), before.without(holder(before, ticket)))
  claim identical(@tree, old @tree)
  claim never panics except ["deep recursion"]
  claim terminates

  spec at = holder(@subset.all, tickets[ticket])
  proof {
    holder_has_entry(found, @subset.all, tickets[ticket])
    @subset.has_same_holder(ticket)
    @subset.has_entry_at(at)
    @subset.loses_one_entry(at, @subset.all.size)
    spans_outlast_winner(@spans, @tree, @subset, at)
    one_more_is_removed(@removed_count, before, @spans, @tree, holder(before, ticket))
    run_is_cut_out(tickets, @runs.tickets(), @subset.tickets(at).size, @subset.all[at].weight)
  }

  lane = found.leaf.lane_holding(found.offset)
  winner = Winner { leaf: found.leaf, lane }
  weight = found.leaf.sums.weight(lane)
  prove weight == @subset.all[at].weight
  @runs.remove(ticket - (found.offset - found.leaf.sums.start(lane)), weight)
  @total_weight -= weight
  @removed_count += 1
  @subset = proof_only(@subset.without(at))
  proof depth_is_logarithmic(@runs, @tree.height, @subset.all.size)
  winner
}

fn move_to_picks<K: Owned + Copy, V: Owned + Copy>(
  edit winners: List<Winner<K, V>>,
  edit picks: List<Entry<K, V>>,
  entries: ProofOnly<List<Entry<K, V>>>,
) {
  proved require are_winners(winners, entries)
  claim identical(picks, old picks + entries) and winners.size == 0
  claim never panics

  for winner in winners { winner.leaf.prefetch_entry(winner.lane) }
  picks.reserve(winners.size)
  for winner in winners { picks.push(winner.leaf.entry(winner.lane)) }

  winners.clear()
}

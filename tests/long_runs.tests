// Compares the package with a sorted list while a collection grows to thousands of entries and
// shrinks to none. The short runs in model.tests never build a tree of many levels.

import random { Rng }
import rangepicks { Bound, Collection, Entry, Id, Pool, Range }

// The order in which keys arrive, and which entries go first.
type Pattern = rising | falling | scattered | few_keys | one_key

// Weights from `mixed` are small, apart from a rare one that outweighs thousands.
type Weights = small | mostly_zero | mixed | huge

type Twins<K: Key + Ordered + Copy + Owned> {
  pattern: Pattern,
  weights: Weights,
  key_of: fn(Int) -> K,
  rng: Rng,
  real: Collection<K, Text> = Collection.new(),
  plain: List<Entry<K, Text>> = [],
  removed: List<Id<K>> = [],
  added: Size = 0,
}

fn Twins.grow_and_shrink(edit self, peak: Size) {
  for round in 1..=6 {
    goal = if round <= 3 { peak * round / 3 } else { peak * (6 - round) / 3 }
    while @plain.size != goal {
      // One step in eight goes the other way.
      is_growing = (@plain.size < goal) == (@rng.below(8) > 0)
      if is_growing or @plain.is_empty() { @add() } else { @remove() }
      if not @plain.is_empty() and @rng.below(4) == 0 { @change() }
    }

    expect @real.size() == @plain.size
    @query([Range.all()])
    for range_count in [1, 3, 80] { @query(List.filled_by(range_count, _ => @any_range())) }
  }
}

fn Twins.add(edit self) {
  key = @key_of(match @pattern {
    :rising => @added
    :falling => -@added
    :scattered => @rng.below(100_000)
    :few_keys => @rng.below(150)
    :one_key => 7
  })

  entry = Entry<K, Text> { key, value: "entry {@added}", weight: @any_weight(), serial: @added }
  expect @real.add(entry.key, entry.value, entry.weight) == entry.id()
  @plain.insert(@plain.partition_point(other => other.key <= key), entry)
  @added += 1
}

fn Twins.remove(edit self) {
  entry = @plain.remove(match @pattern {
    :rising => 0
    :falling => @plain.size - 1
    else => @rng.below(@plain.size)
  })

  expect @real.remove(entry.id()) == entry
  @removed.push(entry.id())
  expect @real.get(entry.id()) is none
  expect @real.find(entry.key) == @oldest_with(entry.key)?.id()
}

fn Twins.change(edit self) {
  weight = @any_weight()
  edit entry = @plain[@rng.below(@plain.size)]
  expect @real.set_weight(entry.id(), weight) == replace(edit entry.weight, weight)
  expect @real.set_value(entry.id(), "changed") == replace(edit entry.value, "changed")
  expect @real.get(entry.id()) == entry
}

fn Twins.oldest_with(self, key: K) -> Entry<K, Text>? {
  entry = try @plain.get(@plain.partition_point(other => other.key < key))
  if entry.key == key { entry } else { none }
}

fn Twins.any_weight(edit self) -> Int {
  match @weights {
    :small => @rng.below(100)
    :mostly_zero => Int(@rng.below(200) == 0)
    :mixed => if @rng.below(100) == 0 { @rng.below(1 << 17) } else { @rng.below(3) }
    :huge => @rng.below(1 << 48)
  }
}

// Returns a range between two keys that are in use, and are more often near each other than far.
fn Twins.any_range(edit self) -> Range<K> {
  if @plain.is_empty() { return Range.only(@key_of(0)) }
  low = @rng.below(@plain.size)
  high = min(low + @rng.below(1 + (@plain.size >> @rng.below(24))), @plain.size - 1)
  Range { low: @any_bound(low), high: @any_bound(high) }
}

fn Twins.any_bound(edit self, at: Int) -> Bound<K> {
  if @rng.below(2) == 0 { :including(@plain[at].key) } else { :excluding(@plain[at].key) }
}

fn Twins.query(edit self, ranges: [Range<K>]) {
  var left = @plain.filter(entry => ranges.any(range => range.has(entry.key)))
  var total = left.sum(entry => entry.weight), rng = copy @rng, pool = @real.within(ranges)
  expect pool.total_weight == total and pool.entries() == left
  @ask(pool, left)
  @keep_some(ranges, left)

  with_repeats = @real.pick_with_replacement(ranges, 70, edit @rng)
  expect with_repeats.total_weight == total
  expect with_repeats.entries
    == List.filled_by(if total > 0 { 70 } else { 0 }, _ => left[holder(left, rng.below(total))])

  without_repeats = @real.pick_without_replacement(ranges, 140, edit @rng)
  expect without_repeats.total_weight == total
  var expected = List<Entry<K, Text>>()
  while expected.size < 140 and total > 0 {
    ticket = rng.below(total)
    winner = left.remove(holder(left, ticket))
    expect pool.winner(ticket) == winner and pool.remove_winner(ticket) == winner
    total -= winner.weight
    expected.push(winner)
  }

  expect without_repeats.entries == expected
  expect pool.total_weight == total and pool.entries() == left
  expect @rng.next() == rng.next()
  @ask(pool, left)
}

// Keeps some of a pool's entries, some from anywhere and some that have been removed.
fn Twins.keep_some(self, ranges: [Range<K>], entries: [Entry<K, Text>]) {
  var rng = copy @rng, ids = List<Id<K>>()
  for _ in 0..60 {
    if rng.choice(entries) is some(entry) { ids.push(entry.id()) }
    if rng.choice(@plain) is some(entry) { ids.push(entry.id()) }
    if rng.choice(@removed) is some(id) { ids.push(id) }
  }

  var left = copy entries, expected = List<Entry<K, Text>>()
  for id in ids {
    at = left.partition_point(entry => (entry.key, entry.serial) < (id.key, id.serial))
    if left.get(at)?.id() == id and left[at].weight > 0 { expected.push(left.remove(at)) }
  }

  var real_rng = copy rng, total = left.sum(entry => entry.weight)
  picks = @real.pick_keeping(ranges, expected.size + 10, ids, edit real_rng)
  for _ in 0..10 {
    if total == 0 { break }
    winner = left.remove(holder(left, rng.below(total)))
    total -= winner.weight
    expected.push(winner)
  }

  expect picks.entries == expected and real_rng.next() == rng.next()
}

// Asks a pool that should have just these entries each of its questions.
fn Twins.ask(self, pool: Pool<K, Text>, entries: [Entry<K, Text>]) {
  expect pool.size() == entries.size
  expect pool.pickable_count() == entries.count(entry => entry.weight > 0)

  // This has its own generator, so that it doesn't change what the run goes on to do.
  var rng = copy @rng
  for _ in 0..3 {
    (position, limit) = (rng.below(entries.size + 1), rng.below(100))
    expect pool.entry_at(position) == entries.get(position)
    expect pool.page(position, limit) == entries[position..].first_items(limit)

    // The id is of an entry in the pool, or any in the collection, or one that's been removed.
    if entries.get(position) is some(entry) { expect_place(pool, entries, entry.id(), limit) }
    if rng.choice(@plain) is some(entry) { expect_place(pool, entries, entry.id(), limit) }
    if rng.choice(@removed) is some(id) { expect_place(pool, entries, id, limit) }
  }
}

fn expect_place<K: Ordered + Copy + Owned>(
  pool: Pool<K, Text>,
  entries: [Entry<K, Text>],
  id: Id<K>,
  limit: Size,
) {
  first = entries.partition_point(entry => (entry.key, entry.serial) < (id.key, id.serial))
  end = entries.partition_point(entry => (entry.key, entry.serial) <= (id.key, id.serial))
  expect pool.position_of(id) == if first < end { some(first) } else { none }
  expect pool.page_before(id, limit) == entries[..first].last_items(limit)
  expect pool.page_after(id, limit) == entries[end..].first_items(limit)
}

fn holder<K>(entries: [Entry<K, Text>], ticket: Int) -> Int {
  var end = 0
  for at, entry in entries {
    end += entry.weight
    if ticket < end { return at }
  }

  panic("no entry holds the ticket")
}

fn as_number(number: Int) -> Int { number }

fn as_text(number: Int) -> Text { "key {number}" }

test "thousands of entries behave like a sorted list, in whatever order they come" {
  set_time_limit(120s)
  var twins = Twins<Int> {
    pattern: each(Pattern.all),
    weights: :mixed,
    key_of: as_number,
    rng: random.new(1),
  }

  twins.grow_and_shrink(6000)
}

test "hundreds of entries with texts as keys behave like a sorted list" (
  pattern: Pattern,
  weights: Weights,
  seed: Int,
) {
  var twins = Twins<Text> { pattern, weights, key_of: as_text, rng: random.new(seed) }
  twins.grow_and_shrink(300)
}

// Compares the package, as a user sees it, with a plain list that's searched from the start.

import random { Rng }
import rangepicks { Bound, Collection, Entry, Id, Pool, Range }

// There are few keys and weights, so that ties, zeros and overlaps are common.
type SmallKey = Int where 0 <= it <= 12
type SmallWeight = Int where 0 <= it <= 4

// A u8 chooses one of the ids that have been returned so far, whether or not it's still in use.
type Step = add(SmallKey, SmallWeight) | add_run(SmallKey) | remove(u8) | reweigh(u8, SmallWeight)

type End = open | at(SmallKey) | short_of(SmallKey)

// A row's number counts the rows that were added before it, and is its value in the collection.
data Row { key: Int, number: Int, weight: Int }

type Twins {
  real: Collection<Int, Int> = Collection.new(),
  ids: List<Id<Int>> = [],
  rows: List<Row> = [],
}

fn twins_after(steps: [Step]) -> Twins {
  var twins = Twins {}
  for step in steps { twins.apply(step) }
  twins
}

fn Twins.apply(edit self, step: Step) {
  match step {
    :add(key, weight) => @add(key, weight)
    :add_run(last) => for key in 0..=last { @add(key, key % 3) }
    :remove(choice) => if @chosen(choice) is some(number) {
      expect @real.remove(@ids[number]).map(row_of)
        == @rows.first_where(row => row.number == number)
      @rows.retain(row => row.number != number)
    }
    :reweigh(choice, weight) => if @chosen(choice) is some(number) {
      expect @real.set_weight(@ids[number], weight)
        == @rows.first_where(row => row.number == number)?.weight
      if edit @rows.first_where(row => row.number == number) is some(found) {
        found.weight = weight
      }
    }
  }
}

fn Twins.add(edit self, key: Int, weight: Int) {
  number = @ids.size
  @ids.push(@real.add(key, number, weight))
  @rows.push(Row { key, number, weight })
}

fn Twins.chosen(self, choice: u8) -> Int? {
  if @ids.is_empty() { none } else { Int(choice) % @ids.size }
}

fn Twins.rows_within(self, query: [(End, End)]) -> List<Row> {
  @rows
    .filter(row => query.any(((low, high)) => lowest(low) <= row.key <= highest(high)))
    .sorted_by(row => row.key)
}

fn lowest(end: End) -> Int {
  match end {
    :open => Int.min_value()
    :at(key) => key
    :short_of(key) => key + 1
  }
}

fn highest(end: End) -> Int {
  match end {
    :open => Int.max_value()
    :at(key) => key
    :short_of(key) => key - 1
  }
}

fn ranges_of(query: [(End, End)]) -> List<Range<Int>> {
  query.map(((low, high)) => Range<Int> { low: bound_of(low), high: bound_of(high) })
}

fn bound_of(end: End) -> Bound<Int> {
  match end {
    :open => :unbounded
    :at(key) => :including(key)
    :short_of(key) => :excluding(key)
  }
}

fn row_of(entry: Entry<Int, Int>) -> Row {
  Row { key: entry.key, number: entry.value, weight: entry.weight }
}

test "a query has the list's entries and total" (steps: List<Step>, query: List<(End, End)>) {
  twins = twins_after(steps)
  expect twins.real.size() == twins.rows.size

  // A long query covers everything, so its first few ranges are tried too.
  for size in 0..=query.size {
    pool = twins.real.within(ranges_of(query[..size]))
    rows = twins.rows_within(query[..size])
    expect pool.entries().map(row_of) == rows
    expect pool.total_weight == rows.sum(row => row.weight)
  }
}

// Puts each row in a hat as many times as its weight, and takes one out.
fn from_hat(rows: [Row], edit rng: Rng) -> Row? {
  hat = rows.flat_map(row => List.filled(row.weight, row))
  if hat.is_empty() { none } else { hat[rng.below(hat.size)] }
}

type Count = Int where 0 <= it <= 30

test "picks with replacement are those from a hat" (
  steps: List<Step>,
  query: [(End, End); 3],
  count: Count,
  seed: Int,
) {
  twins = twins_after(steps)
  rows = twins.rows_within(query)
  var rng = random.new(seed), hat_rng = random.new(seed), expected = List<Row>()
  for _ in 0..count { expected.push(from_hat(rows, edit hat_rng) else break) }

  picks = twins.real.pick_with_replacement(ranges_of(query), count, edit rng)
  expect picks.entries.map(row_of) == expected
  expect picks.total_weight == rows.sum(row => row.weight)
  expect rng.next() == hat_rng.next()
}

test "picks without replacement are those from a hat that loses each winner" (
  steps: List<Step>,
  query: [(End, End); 3],
  count: Count,
  seed: Int,
) {
  twins = twins_after(steps)
  rows = twins.rows_within(query)
  var rng = random.new(seed), hat_rng = random.new(seed), expected = List<Row>()
  for _ in 0..count {
    left = rows.filter(row => not expected.has(row))
    expected.push(from_hat(left, edit hat_rng) else break)
  }

  picks = twins.real.pick_without_replacement(ranges_of(query), count, edit rng)
  expect picks.entries.map(row_of) == expected
  expect picks.total_weight == rows.sum(row => row.weight)
  expect rng.next() == hat_rng.next()
}

test "kept picks come first, and the rest are those from a hat without them" (
  steps: List<Step>,
  query: [(End, End); 3],
  choices: List<u8>,
  count: Count,
  seed: Int,
) {
  twins = twins_after(steps)
  rows = twins.rows_within(query)
  numbers = choices.filter_map(choice => twins.chosen(choice))
  var rng = random.new(seed), hat_rng = random.new(seed), expected = List<Row>()
  for number in numbers {
    row = rows.first_where(row => row.number == number) else continue
    if row.weight > 0 { _ = expected.push_unique(row) }
  }

  expected.truncate(count)
  while expected.size < count {
    left = rows.map(row => if expected.has(row) { Row { ..row, weight: 0 } } else { row })
    expected.push(from_hat(left, edit hat_rng) else break)
  }

  keep = numbers.map(number => twins.ids[number])
  picks = twins.real.pick_keeping(ranges_of(query), count, keep, edit rng)
  expect picks.entries.map(row_of) == expected
  expect picks.total_weight == rows.sum(row => row.weight)
  expect rng.next() == hat_rng.next()
}

// Returns the query's pool and its rows, less a winner for each choice while any weight is left.
fn Twins.after_draws(self, query: [(End, End)], choices: [u8]) -> (Pool<Int, Int>, List<Row>) {
  var pool = @real.within(ranges_of(query)), rows = @rows_within(query)
  for choice in choices {
    if pool.total_weight == 0 { break }
    winner = row_of(pool.remove_winner(Int(choice) % pool.total_weight))
    rows.retain(row => row != winner)
  }

  (pool, rows)
}

test "a pool's counts are the list's" (steps: List<Step>, query: [(End, End); 3], draws: List<u8>) {
  twins = twins_after(steps)
  for count in 0..=draws.size {
    (pool, rows) = twins.after_draws(query, draws[..count])
    expect pool.size() == rows.size
    expect pool.pickable_count() == rows.count(row => row.weight > 0)
  }
}

test "a pool's positions and pages are the list's" (
  steps: List<Step>,
  query: [(End, End); 3],
  draws: List<u8>,
  limit: Count,
) {
  twins = twins_after(steps)
  (pool, rows) = twins.after_draws(query, draws)
  for position in 0..=rows.size + 1 {
    rest = rows[min(position, rows.size)..]
    expect pool.entry_at(position).map(entry => row_of(entry)) == rest.first()
    expect pool.page(position, limit).map(row_of) == rest.first_items(limit)
  }
}

test "every id that was ever given marks its place in the list" (
  steps: List<Step>,
  query: [(End, End); 3],
  draws: List<u8>,
  limit: Count,
) {
  twins = twins_after(steps)
  (pool, rows) = twins.after_draws(query, draws)
  for number, id in twins.ids {
    earlier = rows.filter(row => (row.key, row.number) < (id.key, number))
    later = rows.filter(row => (row.key, row.number) > (id.key, number))
    expect pool.position_of(id) == rows.find_where(row => row.number == number)
    expect pool.page_before(id, limit).map(row_of) == earlier.last_items(limit)
    expect pool.page_after(id, limit).map(row_of) == later.first_items(limit)
  }
}

type PageSize = Int where 1 <= it <= 4

test "a reader meets no entry twice and misses none, whatever is edited between pages" (
  steps: List<Step>,
  query: [(End, End); 3],
  edits: List<[Step; 3]>,
  limit: PageSize,
  is_forward: Bool,
) {
  var twins = twins_after(steps), met = List<Int>(), last: Id<Int>? = none
  var stayed = twins.rows_within(query).map(row => row.number)
  for turn in 0..Int.max_value() {
    pool = twins.real.within(ranges_of(query))
    page = match (last, is_forward) {
      (none, true) => pool.page(0, limit)
      (none, false) => pool.page(max(pool.size() - limit, 0), limit).reversed()
      (some(id), true) => pool.page_after(id, limit)
      (some(id), false) => pool.page_before(id, limit).reversed()
    }

    last = (page.last() else break).id()
    for entry in page {
      expect not met.has(entry.value)
      met.push(entry.value)
    }

    if edits.get(turn) is some(between_pages) {
      for step in between_pages { twins.apply(step) }
    }

    stayed.retain(number => twins.rows.any(row => row.number == number))
  }

  expect stayed.all(number => met.has(number))
}

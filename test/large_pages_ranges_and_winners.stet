// Counts and pages pools that have many ranges or many removed winners. If each question paid for
// all of those, this would take hours and not seconds.

import random { Rng }
import rangepicks { Collection, Id, Pool, Range }
import ./checks { Timer, check, values }

const size = 1_000_000

fn main() {
  // Only the even values have any weight.
  var million = Collection<Int, Int>.new()
  ids = List.filled_by(size, n => million.add(n, n, Int(n % 2 == 0)))

  var rng = random.new(1)
  for layout in Layout.all {
    ranges = ranges_of(layout, edit rng)
    for removed in Removed.all {
      var drawn = million.within(ranges)
      remove_winners(edit drawn, removed, edit rng)
      count_often(drawn, ranges.size)
      page_anywhere(drawn, ids, edit rng)
    }
  }

  var pool = million.within([Range.all()])
  count_while_removing(edit pool, edit rng)
  expect_beside(pool, ids[500_000], [499_997, 499_999], [500_001, 500_003])
  read_both_ways(pool, List.filled_by(size / 2, n => 2 * n + 1))

  tens = List.filled_by(size / 10, n => 10 * n)
  single_keys = million.within(tens.map(key => Range.only(key)))
  expect_beside(single_keys, ids[500_005], [499_990, 500_000], [500_010, 500_020])
  read_both_ways(single_keys, tens)

  read_in_one_page(million, ids)
}

// With `even_middle` and `a_block`, one gap in the pool has tens of thousands of ranges and
// winners.
type Layout = one_range | few_ranges | short_ranges | empty_ranges | even_middle
type Removed = no_winners | scattered | a_block

fn ranges_of(layout: Layout, edit rng: Rng) -> List<Range<Int>> {
  match layout {
    :one_range => [Range.all()]
    :few_ranges => List.filled_by(20, _ => {
      low = rng.below(size)
      Range.between(low, low + size / 20)
    })
    :short_ranges => List.filled_by(size / 10, n => Range.half_open(10 * n, 10 * n + rng.below(10)))
    :empty_ranges => [Range.between(0, size)]
      + List.filled_by(100_000, n => Range.only(if n % 2 == 0 { -1 - n } else { size + n }))
    :even_middle => [Range.less_than(size / 4), Range.at_least(3 * size / 4)]
      + List.filled_by(size / 4, n => Range.only(size / 4 + 2 * n))
  }
}

fn remove_winners(edit pool: Pool<Int, Int>, removed: Removed, edit rng: Rng) {
  tenth = pool.total_weight / 10
  for _ in 0..2 * tenth {
    match removed {
      :no_winners => {}
      :scattered => { _ = pool.remove_winner(rng.below(pool.total_weight)) }
      :a_block => { _ = pool.remove_winner(4 * tenth) }
    }
  }
}

// A count may pay for each range, so a pool that has more of them is counted less often.
fn count_often(pool: Pool<Int, Int>, range_count: Size) {
  listed = pool.entries()
  pickable = listed.count(entry => entry.weight > 0)
  timer = Timer.start("count {listed.size} entries in {range_count} ranges")
  for _ in 0..=50_000 / range_count {
    check(pool.size() == listed.size and pool.pickable_count() == pickable, "counts are the list's")
    timer.check()
  }
}

// Asks for short pages that begin or end anywhere, and often right at an end of the pool or of its
// widest gap. Few of them pass over much, so all of them together should be quick.
fn page_anywhere(pool: Pool<Int, Int>, ids: [Id<Int>], edit rng: Rng) {
  listed = values(pool.entries())
  var widest = 1
  for at in 1..listed.size {
    if listed[at] - listed[at - 1] > listed[widest] - listed[widest - 1] { widest = at }
  }

  timer = Timer.start("ask for short pages of {listed.size} entries")
  for _ in 0..20_000 {
    // The entries from `first` to `last` lie on one side of a cut, and are read both ways.
    cut = [0, widest, listed.size, rng.below(listed.size)][rng.below(4)]
    limit = rng.below(4)
    first = if rng.below(2) == 0 { cut } else { cut - limit - 1 }
    last = first + limit
    if first < 0 or last >= listed.size { continue }

    after = pool.page_after(ids[listed[first]], limit)
    before = pool.page_before(ids[listed[last]], limit)
    check(values(after) == listed[first + 1..last + 1], "a page after an id is the list's")
    check(values(before) == listed[first..last], "a page before an id is the list's")
    timer.check()
  }
}

fn count_while_removing(edit pool: Pool<Int, Int>, edit rng: Rng) {
  var rounds = 0
  timer = Timer.start("count while removing every winner")
  while pool.pickable_count() > 0 {
    _ = pool.remove_winner(rng.below(pool.total_weight))
    rounds += 1
    check(pool.size() == size - rounds, "the size falls by one")
    check(pool.pickable_count() == size / 2 - rounds, "the pickable count falls by one")
    timer.check()
  }

  check(rounds == 500_000 and pool.size() == 500_000, "the odd values are left")
}

fn expect_beside(pool: Pool<Int, Int>, id: Id<Int>, before: [Int], after: [Int]) {
  check(values(pool.page_before(id, 2)) == before, "{before} come before {id.key}")
  check(values(pool.page_after(id, 2)) == after, "{after} come after {id.key}")
}

// Reads a pool that should have just these values, by ids and in full pages of 20.
fn read_both_ways(pool: Pool<Int, Int>, expected: [Int]) {
  timer = Timer.start("read {expected.size} entries both ways")
  var page = pool.page(0, 20)
  for at in 0..expected.size by 20 {
    check(values(page) == expected[at..at + 20], "each page follows the last")
    page = pool.page_after(page[19].id(), 20)
    timer.check()
  }

  check(page.is_empty(), "nothing comes after the last page")
  page = pool.page(pool.size() - 20, 20)
  for done in 0..expected.size by 20 {
    end = expected.size - done
    check(values(page) == expected[end - 20..end], "each page comes before the last")
    page = pool.page_before(page[0].id(), 20)
    timer.check()
  }

  check(page.is_empty(), "nothing comes before the first page")
}

// The times for the ranges, the winners and the entries of a page add up, and don't multiply.
fn read_in_one_page(million: Collection<Int, Int>, ids: [Id<Int>]) {
  var pool = million.within(List.filled_by(size / 10, n => Range.half_open(10 * n, 10 * n + 8)))
  while pool.total_weight > 0 { _ = pool.remove_winner(pool.total_weight / 2) }

  left = pool.entries()
  timer = Timer.start("ask about 100,000 ranges and 400,000 removed winners")
  check(pool.size() == 400_000 and pool.pickable_count() == 0, "only odd keys are left")
  check(pool.page(0, Int.max_value()) == left, "one page can have them all")
  check(pool.page_after(ids[0], Int.max_value()) == left, "all are after the first winner")
  check(pool.page_before(ids[size - 1], Int.max_value()) == left, "all are before the last id")
  timer.check()
}

// Times each way of reading a pool, with few ranges or many, and few removed winners or many. It
// prints a checksum of each one's answers, and logs how long each took.

import random { Rng }
import rangepicks { Collection, Entry, Id, Pool, Range }
import ./timing { timed }

const size = 200_000

table Layout   | range_count: Int | keys_in_each: Int {
  one_range    | 1                | 200_000
  few_ranges   | 20               | 5000
  short_ranges | 20_000           | 8
  single_keys  | 20_000           | 1
  empty_ranges | 20_000           | 0
}

table Removed  | percent: Int {
  no_winners   | 0
  few_winners  | 1
  half_winners | 50
  every_winner | 100
}

fn main() {
  var shop = Collection<Int, Int>.new(), rng = random.new(1)
  ids = List.filled_by(size, n => shop.add(n, n, rng.below(8)))
  for layout in Layout.all {
    ranges = List.filled_by(layout.range_count, n => {
      start = size / layout.range_count * n
      if layout == :empty_ranges { return Range.only(size + n) }
      Range.half_open(start, start + layout.keys_in_each)
    })

    for removed in Removed.all {
      var pool = shop.within(ranges)
      winners = pool.pickable_count() * removed.percent / 100
      if winners == 0 and removed != :no_winners { continue }
      for _ in 0..winners { _ = pool.remove_winner(rng.below(pool.total_weight)) }

      Log.line("{layout}, {removed}")
      Console.print("{time_reads(pool, ids, layout.range_count + winners, edit rng)}")
    }
  }
}

// A question about a position may pay for each of the pool's `cuts`, so it's asked less often.
fn time_reads(pool: Pool<Int, Int>, ids: [Id<Int>], cuts: Int, edit rng: Rng) -> Int {
  var checksum = 0
  timed("list its entries", () => {
    for _ in 0..5 { checksum += sum_of(pool.entries()) }
  })

  timed("read it in one page of each kind", () => {
    checksum += sum_of(pool.page(0, size))
    checksum += sum_of(pool.page_after(ids[0], size))
    checksum += sum_of(pool.page_before(ids[size - 1], size))
  })

  pool_size = pool.size()
  for limit in [1, 20] {
    timed("read pages of {limit} by position", () => {
      for _ in 0..=20_000 / cuts {
        checksum += sum_of(pool.page(rng.below(pool_size + 1), limit))
      }
    })

    timed("read pages of {limit} by id", () => {
      for _ in 0..if pool_size > 0 { 2000 } else { 2 } {
        checksum += sum_of(pool.page_after(ids[rng.below(size)], limit))
        checksum += sum_of(pool.page_before(ids[rng.below(size)], limit))
      }
    })
  }

  timed("find entries and positions", () => {
    for _ in 0..=20_000 / cuts {
      checksum += pool.entry_at(rng.below(pool_size + 1))?.value else 0
      checksum += pool.position_of(ids[rng.below(size)]) else 0
    }
  })

  checksum
}

fn sum_of(entries: [Entry<Int, Int>]) -> Int { entries.sum(entry => entry.value) }

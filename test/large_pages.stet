// Counts and pages a million entries. If a question visited the entries that it counts or skips,
// each of these rounds would take hours.

import rangepicks { Collection, Entry, Id, Range }

const size = 1_000_000
const rounds = 100_000
const time_limit = 10s

data Wrong { expected: Text }

fn check(holds: Bool, expected: Str) {
  if not holds { fail Wrong { expected } }
}

fn main() {
  with_rising_keys()
  with_one_key()
  with_many_ranges_and_winners()
}

fn with_rising_keys() {
  (log, ids) = filled(n => n)
  in_time("ask about rising keys", () => {
    for _ in 0..rounds {
      pool = log.within([Range.at_least(100_000)])
      check(pool.size() == 900_000 and pool.pickable_count() == 900, "a tenth is left out")
      check(values(pool.page(800_000, 2)) == [900_000, 900_001], "a page skips to its position")
      check(pool.position_of(ids[999_999]) == 899_999, "the newest entry is last")
    }
  })
}

fn with_one_key() {
  var (log, ids) = filled(_ => 7)
  whole = log.within([Range.only(7)])
  check(whole.size() == size and whole.pickable_count() == 1000, "every entry has the key")

  gone = ids[500_000]
  _ = log.remove(gone)
  in_time("ask about one key", () => {
    for _ in 0..rounds {
      pool = log.within([Range.only(7)])
      check(pool.size() == 999_999 and pool.pickable_count() == 999, "one entry is gone")
      check(values(pool.page_after(gone, 2)) == [500_001, 500_002], "its id still has a next")
      check(values(pool.page_before(gone, 2)) == [499_998, 499_999], "and a previous")
      check(pool.position_of(ids[500_001]) == 500_000, "later entries have moved up")
    }
  })
}

// The times for the ranges, the winners and the entries of a page add up, and don't multiply.
fn with_many_ranges_and_winners() {
  var (log, ids) = filled(n => n)
  for n in 0..size by 2 { _ = log.set_weight(ids[n], 1) }

  var pool = log.within(List.filled_by(size / 10, n => Range.half_open(10 * n, 10 * n + 8)))
  while pool.total_weight > 0 { _ = pool.remove_winner(pool.total_weight / 2) }

  left = pool.entries()
  in_time("ask about 100,000 ranges and 400,000 removed winners", () => {
    check(pool.size() == 400_000 and pool.pickable_count() == 0, "only odd keys are left")
    check(pool.page(0, Int.max_value()) == left, "one page can have them all")
    check(pool.page_after(ids[0], Int.max_value()) == left, "all are after the first winner")
    check(pool.page_before(ids[size - 1], Int.max_value()) == left, "all are before the last id")
  })
}

// One entry in a thousand has any weight.
fn filled(key_of: fn(Int) -> Int) -> (Collection<Int, Int>, List<Id<Int>>) {
  var log = Collection<Int, Int>.new()
  ids = List.filled_by(size, n => log.add(key_of(n), n, Int(n % 1000 == 0)))
  (log, ids)
}

fn values(page: [Entry<Int, Int>]) -> List<Int> { page.map(entry => entry.value) }

fn in_time(name: Literal, work: fn() fails Wrong) {
  start = Clock.monotonic()
  work()
  time = Clock.monotonic() - start
  Log.line("{time.ms()} ms to {name}")
  check(time < time_limit, "it takes under {time_limit} to {name}")
}

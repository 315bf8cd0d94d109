// Counts and pages a million entries that lie in one range, with no removed winners. If a question
// visited the entries that it counts or skips, each of these rounds would take hours.

import rangepicks { Collection, Id, Range }
import ./checks { Timer, check, values }

const size = 1_000_000
const rounds = 100_000

fn main() {
  with_rising_keys()
  with_one_key()
}

fn with_rising_keys() {
  (log, ids) = filled(n => n)
  timer = Timer.start("ask about rising keys")
  for _ in 0..rounds {
    pool = log.within([Range.at_least(100_000)])
    check(pool.size() == 900_000 and pool.pickable_count() == 900, "a tenth is left out")
    check(values(pool.page(800_000, 2)) == [900_000, 900_001], "a page skips to its position")
    check(pool.position_of(ids[999_999]) == 899_999, "the newest entry is last")
    timer.check()
  }
}

fn with_one_key() {
  var (log, ids) = filled(_ => 7)
  whole = log.within([Range.only(7)])
  check(whole.size() == size and whole.pickable_count() == 1000, "every entry has the key")

  gone = ids[500_000]
  _ = log.remove(gone)
  timer = Timer.start("ask about one key")
  for _ in 0..rounds {
    pool = log.within([Range.only(7)])
    check(pool.size() == 999_999 and pool.pickable_count() == 999, "one entry is gone")
    check(values(pool.page_after(gone, 2)) == [500_001, 500_002], "its id still has a next")
    check(values(pool.page_before(gone, 2)) == [499_998, 499_999], "and a previous")
    check(pool.position_of(ids[500_001]) == 500_000, "later entries have moved up")
    timer.check()
  }
}

// One entry in a thousand has any weight.
fn filled(key_of: fn(Int) -> Int) -> (Collection<Int, Int>, List<Id<Int>>) {
  var log = Collection<Int, Int>.new()
  ids = List.filled_by(size, n => log.add(key_of(n), n, Int(n % 1000 == 0)))
  (log, ids)
}

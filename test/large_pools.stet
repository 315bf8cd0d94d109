// Asks many questions of one pool that has many removed winners. If each paid for all of those,
// this would take hours and not seconds.

import random
import rangepicks { Collection, Pool, Range }

const size = 1_000_000
const time_limit = 10s

data Wrong { expected: Text }

fn check(holds: Bool, expected: Str) {
  if not holds { fail Wrong { expected } }
}

fn main() {
  // Only the even values have any weight.
  var million = Collection<Int, Int>.new()
  for n in 0..size { _ = million.add(n, n, Int(n % 2 == 0)) }

  var pool = million.within([Range.all()])
  count_while_removing(edit pool)
}

fn count_while_removing(edit pool: Pool<Int, Int>) {
  var rng = random.new(1), rounds = 0
  start = Clock.monotonic()
  while pool.pickable_count() > 0 {
    _ = pool.remove_winner(rng.below(pool.total_weight))
    rounds += 1
    check(pool.size() == size - rounds, "the size falls by one")
    check(pool.pickable_count() == size / 2 - rounds, "the pickable count falls by one")
    check_time(start, "count while removing every winner")
  }

  check(rounds == 500_000 and pool.size() == 500_000, "the odd values are left")
}

// A loop calls this each time around, so that a slow one fails without running for hours.
fn check_time(start: MonotonicTime, work: Str) {
  if Clock.monotonic() - start >= time_limit {
    fail Wrong { expected: "it takes under {time_limit} to {work}" }
  }
}

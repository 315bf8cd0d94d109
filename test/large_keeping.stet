// Keeps picks from a million entries. If an id visited the entries, the ranges or the ids before
// it, this would take hours and not seconds.

import random { Rng }
import rangepicks { Collection, Id, Range }
import ./checks { Timer, check, values }

const size = 1_000_000

fn main() {
  var rng = random.new(1), log = Collection<Int, Int>.new()
  ids = List.filled_by(size, n => log.add(n, n, 1))

  keep_three(log, ids, edit rng)
  keep_all(log, ids, edit rng)
}

fn keep_three(log: Collection<Int, Int>, ids: [Id<Int>], edit rng: Rng) {
  kept: List<Int> = [999_999, 100_000, 500_000]
  keep = kept.map(n => ids[n])
  timer = Timer.start("keep three entries 100,000 times")
  for _ in 0..100_000 {
    picks = log.pick_keeping([Range.at_least(100_000)], 5, keep, edit rng)
    picked = values(picks.entries)
    check(picked[..3] == kept, "the kept entries come first")
    check(picked.size == 5 and Set.of(picked).size == 5, "two others follow")
    check(picked.all(value => value >= 100_000), "they're all in the range")
    check(picks.total_weight == 900_000, "the total includes the kept entries")
    timer.check()
  }
}

// The ids are all but the first thousand, in any order, and a fifth are outside the ranges.
fn keep_all(log: Collection<Int, Int>, ids: [Id<Int>], edit rng: Rng) {
  ranges = List.filled_by(size / 10, n => Range.half_open(10 * n, 10 * n + 8))
  var keep = copy ids[1000..]
  rng.shuffle(edit keep)
  kept = keep.filter(id => id.key % 10 < 8)

  picks = log.pick_keeping(ranges, size, keep + keep, edit rng)
  picked = picks.entries.map(pick => pick.id())
  check(picked[..kept.size] == kept, "each id in the ranges is kept once, in order")
  check(
    picked[kept.size..].sorted_by(id => id.key) == ids[..1000].filter(id => id.key % 10 < 8),
    "all the others are drawn",
  )
  check(picks.total_weight == 800_000, "the total is that of the ranges")
}

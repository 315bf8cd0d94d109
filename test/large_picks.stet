// Picks from a million entries. If any call visited the entries in its ranges, or drew
// again after a repeat, this would take hours and not seconds.

import random { Rng }
import rangepicks { Collection, Range }
import ./checks { check }

const size = 1_000_000

fn main() {
  var rng = random.new(1), log = Collection<Int, Int>.new()

  // The keys rise, as a log's do, and each is shared by two entries.
  ids = List.filled_by(size, n => log.add(n / 2, n, n % 4))
  total = size / 4 * 6

  for _ in 0..100_000 {
    picks = log.pick_with_replacement([Range.half_open(2, size / 2 - 2)], 1, edit rng)
    check(picks.total_weight == total - 12, "the total leaves out four entries at each end")
  }

  // One entry now outweighs all the others together, many times over.
  heavy = 1 << 60
  _ = log.set_weight(ids[0], heavy)
  var ranges = List.filled_by(size / 10, n => Range.between(5 * n, 5 * n + 20))
  rng.shuffle(edit ranges)
  all = log.pick_without_replacement(ranges, size, edit rng)
  check(all.total_weight == total + heavy, "overlapping ranges count each entry once")
  check(all.entries.size == size / 4 * 3 + 1, "every entry that has weight is picked")

  for pick in all.entries {
    check(log.remove(pick.id()) is not none, "no entry is picked twice")
  }

  check(log.within([Range.all()]).total_weight == 0, "only entries of weight zero are left")
  fill_to_the_limit(edit log, edit rng)
}

// The total reaches the largest Int, and every subtotal above the heavy entry comes close to it.
fn fill_to_the_limit(edit log: Collection<Int, Int>, edit rng: Rng) {
  for n in 0..1000 { _ = log.add(n * 499, n, 1) }
  heavy = log.add(size / 4, -1, Int.max_value() - 1000)
  for n in 0..10_000 { _ = log.add(size / 4 - 50 + n % 100, n, 0) }

  all = log.pick_without_replacement([Range.all()], size, edit rng)
  check(all.total_weight == Int.max_value() and all.entries.size == 1001, "the total fits exactly")
  for pick in all.entries[1..] { _ = log.remove(pick.id()) }
  check(
    log.set_weight(heavy, Int.max_value()) == Int.max_value() - 1000,
    "one entry can have it all",
  )
}

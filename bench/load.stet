// Runs the load that the package was tuned for. It prints a checksum of the catalog's answers and
// of the log's, and logs how long each part took.
//
// The catalog is a million products at 50,000 prices, added in random order, with weights from 0 to
// 99. It gets 500,000 queries for 5 picks without replacement from up to a fifth of the prices.
// Among those come 500,000 changes of weight, and 100,000 removals that are each followed by an
// add.
//
// The log is a million events added in time order, and one in a hundred weighs 50 times as much as
// the rest. It gets 20,000 queries for 100 picks with replacement from a seventh of it, and 20,000
// for 100 without from 30 ranges. Meanwhile 500,000 events are added and the 500,000 oldest
// removed.

import random { Rng }
import rangepicks { Collection, Id, Picks, Range }
import ./timing { timed }

const size = 1_000_000
const prices = 50_000
const event_gap = 600ms

fn main() {
  var rng = random.new(1)
  Console.print("catalog {run_catalog(edit rng)}")
  Console.print("log {run_log(edit rng)}")
}

fn run_catalog(edit rng: Rng) -> u64 {
  var catalog = Collection<Int, Text>.new(), ids = List<Id<Int>>(), checksum: u64 = 0
  timed("fill the catalog", () => {
    for n in 0..size { ids.push(add_product(edit catalog, n, edit rng)) }
  })

  timed("use the catalog", () => {
    for round in 0..500_000 {
      width = rng.below(prices / 5)
      low = rng.below(prices - width)
      picks = catalog.pick_without_replacement([Range.between(low, low + width)], 5, edit rng)
      checksum = with_picks(checksum, picks)

      previous = catalog.set_weight(ids[rng.below(size)], rng.below(100))
      checksum = with_number(checksum, previous else panic("the product is in the catalog"))

      if round % 5 == 0 {
        at = rng.below(size)
        removed = catalog.remove(ids[at]) else panic("the product is in the catalog")
        checksum = with_number(checksum, removed.weight)
        ids[at] = add_product(edit catalog, size + round / 5, edit rng)
      }
    }
  })

  checksum
}

fn add_product(edit catalog: Collection<Int, Text>, number: Int, edit rng: Rng) -> Id<Int> {
  catalog.add(rng.below(prices), "product {number}", rng.below(100))
}

fn run_log(edit rng: Rng) -> u64 {
  var log = Collection<Moment, Text>.new(), ids = Deque<Id<Moment>>(), checksum: u64 = 0
  timed("fill the log", () => {
    for n in 0..size { ids.push_back(add_event(edit log, n, edit rng)) }
  })

  timed("use the log", () => {
    for round in 0..20_000 {
      oldest = 25 * round
      day = [window(oldest, size / 7, edit rng)]
      checksum = with_picks(checksum, log.pick_with_replacement(day, 100, edit rng))

      // With their overlaps, 30 windows of this length cover about a third of the log.
      windows = List.filled_by(30, _ => window(oldest, size / 74, edit rng))
      checksum = with_picks(checksum, log.pick_without_replacement(windows, 100, edit rng))

      for n in oldest..oldest + 25 {
        ids.push_back(add_event(edit log, size + n, edit rng))
        id = ids.pop_front() else panic("the log has events")
        removed = log.remove(id) else panic("the event is in the log")
        checksum = with_number(checksum, removed.weight)
      }
    }
  })

  checksum
}

fn add_event(edit log: Collection<Moment, Text>, number: Int, edit rng: Rng) -> Id<Moment> {
  log.add(time_of(number), "event {number}", if rng.below(100) == 0 { 50 } else { 1 })
}

fn time_of(event: Int) -> Moment { Moment.from_seconds(1_800_000_000) + event_gap * event }

// Returns the times of `length` events in a row, somewhere in the log.
fn window(oldest: Int, length: Int, edit rng: Rng) -> Range<Moment> {
  first = oldest + rng.below(size - length)
  Range.half_open(time_of(first), time_of(first + length))
}

fn with_picks<K>(checksum: u64, picks: Picks<K, Text>) -> u64 {
  var sum = with_number(checksum, picks.total_weight)
  for pick in picks.entries {
    sum = with_number(sum, pick.serial + pick.weight + pick.value.size)
  }

  sum
}

fn with_number(checksum: u64, number: Int) -> u64 { checksum *% 1_000_003 +% u64(number) }

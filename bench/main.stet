// Times each call on collections of growing size. The argument is the largest size to try.

import random { Rng }
import rangepicks { Collection, Id, Range }

const queries = 2000

fn main() -> u8 {
  [argument] = Env.args() else return usage()
  largest = argument.to_int() else return usage()
  var rng = random.new(1), size = 1000
  while size <= largest {
    time_calls(size, edit rng)
    size *= 10
  }

  0
}

fn usage() -> u8 {
  Log.line("give the largest number of entries to try, such as 1000000")
  2
}

fn time_calls(size: Size, edit rng: Rng) {
  require size > 0

  Console.print("{size.with_commas()} entries")
  var collection = Collection<Int, Int>.new(), ids = List<Id<Int>>()
  report("add", size, n => ids.push(collection.add(rng.below(size), n, 1 + rng.below(100))))

  for (range_count, count) in [(1, 5), (1, 100), (100, 100)] {
    query = "{count} picks from {range_count.with_noun("range", "ranges")}"
    report("{query}, with replacement", queries, _ => {
      picks =
        collection.pick_with_replacement(stripes(size, range_count, edit rng), count, edit rng)
      if picks.entries.size != count { panic("some picks are missing") }
    })

    report("{query}, without replacement", queries, _ => {
      picks =
        collection.pick_without_replacement(stripes(size, range_count, edit rng), count, edit rng)
      if picks.entries.size != count { panic("some picks are missing") }
    })
  }

  report("5 picks from 1 range, keeping 3", queries, _ => {
    keep = List.filled_by(3, _ => ids[rng.below(size)])
    picks = collection.pick_keeping([Range.all()], 5, keep, edit rng)
    if picks.entries.size != 5 { panic("some picks are missing") }
  })

  report("both counts of 1 range", queries, _ => {
    pool = collection.within(stripes(size, 1, edit rng))
    if pool.size() != pool.pickable_count() { panic("every entry has some weight") }
  })

  report("a page of 100 after an id", queries, n => {
    page = collection.within([Range.all()]).page_after(ids[n % size], 100)
    if page.size > 100 { panic("the page is too long") }
  })

  report("set_weight", size, n => { _ = collection.set_weight(ids[n], 7) })
  report("remove", size, n => { _ = collection.remove(ids[n]) })
}

// Returns ranges that don't overlap, and together cover half of the keys.
fn stripes(size: Size, count: Size, edit rng: Rng) -> List<Range<Int>> {
  List.filled_by(count, index => {
    width = size / count / 2
    start = 2 * width * index + rng.below(width + 1)
    Range.half_open(start, start + width)
  })
}

fn report<E>(name: Str, times: Size, call: fn(Int) fails E) fails E {
  require times > 0

  start = Clock.monotonic()
  for n in 0..times { call(n) }
  micros = (Clock.monotonic() - start).float_seconds() * 1e6 / F64(times)
  Console.print("{micros.to_fixed(2).pad_start(10)} us  {name}")
}

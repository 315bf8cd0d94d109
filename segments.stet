// Entries that are next to each other in a list, given by their indexes.

import ./entry { Entry, Id, are_in_order, comes_after, comes_before }
import ./proofs/parts { between }

// The entries from `first` up to but not including `end`.
pub data Segment { first: Size, end: Size }

pub fn Segment.size(self) -> Int { @end - @first }

// Counts its entries that come before an index.
pub fn Segment.count_before(self, index: Size) -> Int { max(min(index, @end) - @first, 0) }

pub spec fn Segment.fits(self, size: Int) -> Bool { @first <= @end <= size }

// The entries of each segment in turn.
pub spec fn entries_in<K, V>(segments: [Segment], all: [Entry<K, V>]) -> [Entry<K, V>] {
  segments.flat_map(segment => between(all, segment.first, segment.end))
}

// The segment has the entry with this id, or else it's empty and lies where that entry would be.
pub spec fn Segment.is_of<K: Ordered, V>(self, id: Id<K>, entries: [Entry<K, V>]) -> Bool {
  @fits(entries.size) and every at, entry in entries {
    comes_before(entry, id.key, id.serial) == (at < @first)
      and comes_after(entry, id.key, id.serial) == (at >= @end)
  }
}

pub fn Segment.moved_by(self, count: Size) -> Segment {
  Segment { first: @first + count, end: @end + count }
}

pub proof fn one_more_segment<K, V>(segments: [Segment], n: Int, all: [Entry<K, V>]) {
  spec done = entries_in(segments[..n], all)
  spec own = all[segments[n].first..segments[n].end]

  require 0 <= n < segments.size, segments[n].fits(all.size)

  claim identical(entries_in(segments[..n + 1], all), done + own)
  claim (done + own).is_prefix_of(entries_in(segments, all))
}

// Where an id lies in some of a list's entries, once a later segment of the list is added to them.
pub proof fn id_in_more_entries<K: Ordered, V>(
  id: Id<K>,
  all: [Entry<K, V>],
  in_all: Segment,
  done: [Entry<K, V>],
  in_done: Segment,
  next: Segment,
  longer: [Entry<K, V>],
) {
  spec more = done + all[next.first..next.end]
  spec first = in_done.first + next.count_before(in_all.first)
  spec end = in_done.end + next.count_before(in_all.end)

  require in_all.is_of(id, all), in_done.is_of(id, done), next.fits(all.size)
  require more.is_prefix_of(longer), are_in_order(longer), longer.size <= Size.largest()

  claim first <= end <= more.size and Segment { first, end }.is_of(id, more)

  if next.first < next.end { prove identical(longer[done.size], all[next.first]) }
}

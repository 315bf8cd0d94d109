// Entries that are next to each other in a list, given by their indexes.

import ./entry { Entry, Id, comes_after, comes_before }
import ./parts { between }

// The entries from `first` up to but not including `end`.
pub data Segment { first: Size, end: Size }

pub fn Segment.size(self) -> Int { @end - @first }

// Counts its entries that come before an index.
pub fn Segment.count_before(self, index: Size) -> Int { max(min(index, @end) - @first, 0) }

pub spec fn Segment.fits(self, size: Int) -> Bool { @first <= @end <= size }

// The entries of each segment in turn.
pub spec fn entries_in<K, V>(segments: [Segment], all: [Entry<K, V>]) -> [Entry<K, V>] {
  segments.flat_map(segment => between(all, segment.first, segment.end))
}

// The segment has the entry with this id, or else it's empty and lies where that entry would be.
pub spec fn Segment.is_of<K: Ordered, V>(self, id: Id<K>, entries: [Entry<K, V>]) -> Bool {
  @fits(entries.size) and every at, entry in entries {
    comes_before(entry, id.key, id.serial) == (at < @first)
      and comes_after(entry, id.key, id.serial) == (at >= @end)
  }
}

pub fn Segment.moved_by(self, count: Size) -> Segment {
  Segment { first: @first + count, end: @end + count }
}

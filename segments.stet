// Entries that are next to each other in a list, given by their indexes.

import ./entry { Entry }
import ./parts { between }

// The entries from `first` up to but not including `end`.
pub data Segment { first: Size, end: Size }

pub fn Segment.size(self) -> Int { @end - @first }

pub spec fn Segment.fits(self, size: Int) -> Bool { @first <= @end <= size }

// The entries of each segment in turn.
pub spec fn entries_in<K, V>(segments: [Segment], all: [Entry<K, V>]) -> [Entry<K, V>] {
  segments.flat_map(segment => between(all, segment.first, segment.end))
}

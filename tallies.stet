// How many entries each of a branch's children has, and how many of those can be picked.
//
// Unlike the weights, these aren't running totals. A pick never reads them, and an edit changes
// just one in each branch. A count pays for that, by adding up the children that it passes.

import ./entry { Entry, Weight, pickable_in }
import ./parts { joined }

pub data Tally { size: Size = 0, pickable: Size = 0 }

pub spec fn Tally.is_of<K, V>(self, entries: [Entry<K, V>]) -> Bool {
  @size == entries.size and @pickable == pickable_in(entries)
}

// Returns the tally of one entry.
pub fn Tally.single(weight: Weight) -> Tally { Tally { size: 1, pickable: Int(weight > 0) } }

pub fn Tally.plus(self, other: Tally) -> Tally {
  Tally { size: @size + other.size, pickable: @pickable + other.pickable }
}

pub fn Tally.minus(self, other: Tally) -> Tally {
  Tally { size: @size - other.size, pickable: @pickable - other.pickable }
}

// Each part has its tally, and a Size can count them all.
pub spec fn are_tallies<K, V>(tallies: [Tally], parts: [List<Entry<K, V>>]) -> Bool {
  opaque

  tallies.size == parts.size
    and joined(parts).size <= Size.largest()
    and every at, part in parts { tallies[at].is_of(part) }
}

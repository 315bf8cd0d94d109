// How many entries each of a branch's children has, and how many of those can be picked.
//
// Unlike the weights, these aren't running totals. A pick never reads them, and an edit changes
// just one in each branch. A count pays for that, by adding up the children that it passes.

import ./entry { Entry, Weight, pickable_in }
import ./proofs/dividers { with_parts_merged }
import ./proofs/parts { joined, joined_around, joined_with_part, with_part_split }

pub data Tally { size: Size = 0, pickable: Size = 0 }

pub spec fn Tally.is_of<K, V>(self, entries: [Entry<K, V>]) -> Bool {
  @size == entries.size and @pickable == pickable_in(entries)
}

// Returns the tally of one entry.
pub fn Tally.single(weight: Weight) -> Tally { Tally { size: 1, pickable: Int(weight > 0) } }

pub fn Tally.plus(self, other: Tally) -> Tally {
  Tally { size: @size + other.size, pickable: @pickable + other.pickable }
}

pub fn Tally.minus(self, other: Tally) -> Tally {
  Tally { size: @size - other.size, pickable: @pickable - other.pickable }
}

// Each part has its tally, and a Size can count them all.
pub spec fn are_tallies<K, V>(tallies: [Tally], parts: [List<Entry<K, V>>]) -> Bool {
  opaque

  tallies.size == parts.size
    and joined(parts).size <= Size.largest()
    and every at, part in parts { tallies[at].is_of(part) }
}

pub proof fn tally_is_right<K, V>(tallies: [Tally], parts: [List<Entry<K, V>>], at: Int) {
  require are_tallies(tallies, parts), 0 <= at < parts.size
  claim at < tallies.size and tallies[at].is_of(parts[at])
  claim parts[at].size <= joined(parts).size <= Size.largest()

  joined_around(parts, at)
}

pub proof fn tallies_after_change<K, V>(
  tallies: [Tally],
  parts: [List<Entry<K, V>>],
  at: Int,
  tally: Tally,
  part: [Entry<K, V>],
) {
  require are_tallies(tallies, parts), tallies.size == parts.size, 0 <= at < parts.size
  require tally.is_of(part), joined(parts).size - parts[at].size + part.size <= Size.largest()
  claim are_tallies(tallies.with_item_at(at, tally), parts.with_item_at(at, part))

  joined_around(parts, at)
  joined_with_part(parts, at, part)
}

pub proof fn tallies_after_split<K, V>(
  tallies: [Tally],
  parts: [List<Entry<K, V>>],
  at: Int,
  first: [Entry<K, V>],
  second: [Entry<K, V>],
  first_tally: Tally,
) {
  require are_tallies(tallies, parts), tallies.size == parts.size, 0 <= at < parts.size
  require identical(parts[at], first + second), first_tally.is_of(first)
  claim first_tally.size <= tallies[at].size and first_tally.pickable <= tallies[at].pickable
  claim are_tallies(
    tallies[..at] + [first_tally, tallies[at].minus(first_tally)] + tallies[at + 1..],
    with_part_split(parts, at, first, second),
  )
}

pub proof fn tallies_after_merge<K, V>(tallies: [Tally], parts: [List<Entry<K, V>>], at: Int) {
  require are_tallies(tallies, parts), tallies.size == parts.size, 0 <= at < parts.size - 1
  claim tallies[at].size + tallies[at + 1].size <= Size.largest()
  claim tallies[at].pickable + tallies[at + 1].pickable <= Size.largest()
  claim parts[at].size + parts[at + 1].size <= Size.largest()
  claim are_tallies(
    tallies.without(at + 1).with_item_at(at, tallies[at].plus(tallies[at + 1])),
    with_parts_merged(parts, at),
  )

  joined_around(parts, at)
}

pub proof fn tallies_without_part<K, V>(tallies: [Tally], parts: [List<Entry<K, V>>], at: Int) {
  require are_tallies(tallies, parts), tallies.size == parts.size, 0 <= at < parts.size
  claim are_tallies(tallies.without(at), parts.without(at))

  joined_around(parts, at)
}

pub proof fn tallies_after_cut<K, V>(tallies: [Tally], parts: [List<Entry<K, V>>], at: Int) {
  require are_tallies(tallies, parts), tallies.size == parts.size, 0 <= at <= parts.size
  claim are_tallies(tallies[..at], parts[..at]) and are_tallies(tallies[at..], parts[at..])
}

// How a branch's dividers share out its entries among its children. Nothing here is compiled.
//
// Divider d is the id `(keys[d], serials[d])`, and lies between parts d and d + 1.

import ../edge { Edge, are_sorted, with_entry }
import ../entry { Entry, Id, are_in_order, comes_after, comes_before, index_of }
import ./parts { joined, joined_around, joined_with_part, with_part_split }

pub spec fn are_before<K: Ordered, V>(entries: [Entry<K, V>], key: K, serial: Size) -> Bool {
  every entry in entries { comes_before(entry, key, serial) }
}

pub spec fn are_at_or_after<K: Ordered, V>(entries: [Entry<K, V>], key: K, serial: Size) -> Bool {
  every entry in entries { not comes_before(entry, key, serial) }
}

pub spec fn are_divided<K: Ordered, V>(
  parts: [List<Entry<K, V>>],
  keys: [K],
  serials: [Size],
) -> Bool {
  opaque

  parts.size == keys.size + 1 and serials.size == keys.size and every d in 0..keys.size {
    every at, part in parts {
      every entry in part { comes_before(entry, keys[d], serials[d]) == (at <= d) }
    }
  }
}

// Only an only child can be empty.
pub spec fn has_no_gaps<K, V>(parts: [List<Entry<K, V>>]) -> Bool {
  parts.size == 1 or every part in parts { part.size > 0 }
}

pub proof fn dividers_are_in_order<K: Ordered, V>(
  parts: [List<Entry<K, V>>],
  keys: [K],
  serials: [Size],
) {
  require are_divided(parts, keys, serials), has_no_gaps(parts), serials.size == keys.size
  claim every j in 0..keys.size {
    every i in 0..j {
      keys[i] < keys[j] or (keys[i] == keys[j] and serials[i] < serials[j])
    }
  }

  claim are_sorted(keys)

  // The first entry of a part lies between that part's two dividers.
  prove every j in 0..keys.size {
    every i in 0..j {
      comes_before(parts[j][0], keys[j], serials[j])
        and not comes_before(parts[j][0], keys[i], serials[i])
    }
  }
}

pub proof fn divider_has_sides<K: Ordered, V>(
  parts: [List<Entry<K, V>>],
  keys: [K],
  serials: [Size],
  d: Int,
) {
  require are_divided(parts, keys, serials), parts.size == keys.size + 1, serials.size == keys.size
  require 0 <= d < keys.size
  claim are_before(joined(parts[..d + 1]), keys[d], serials[d])
  claim are_at_or_after(joined(parts[d + 1..]), keys[d], serials[d])
  claim are_before(parts[d], keys[d], serials[d])
    and are_at_or_after(parts[d + 1], keys[d], serials[d])
}

pub proof fn divided_are_in_order<K: Ordered, V>(
  parts: [List<Entry<K, V>>],
  keys: [K],
  serials: [Size],
  count: Int,
) {
  require are_divided(parts, keys, serials), parts.size == keys.size + 1, serials.size == keys.size
  require 0 <= count <= parts.size, every part in parts { are_in_order(part) }
  claim are_in_order(joined(parts[..count]))
  decreases count

  if count > 0 { divided_are_in_order(parts, keys, serials, count - 1) }

  if count > 1 { divider_has_sides(parts, keys, serials, count - 2) }
}

pub proof fn sides_are_in_order<K: Ordered, V>(
  front: [Entry<K, V>],
  back: [Entry<K, V>],
  key: K,
  serial: Size,
) {
  require are_in_order(front), are_in_order(back)
  require are_before(front, key, serial), are_at_or_after(back, key, serial)
  claim are_in_order(front + back)
}

// The dividers send an edge to the part that it's in.
pub proof fn edge_is_in_part<K: Ordered, V>(
  parts: [List<Entry<K, V>>],
  keys: [K],
  serials: [Size],
  edge: Edge<K>,
  at: Int,
) {
  require are_divided(parts, keys, serials), parts.size == keys.size + 1, serials.size == keys.size
  require 0 <= at < parts.size, every d, key in keys { edge.follows(key) == (d < at) }
  claim edge.index_in(joined(parts)) == joined(parts[..at]).size + edge.index_in(parts[at])
  claim every entry in joined(parts[..at]) { edge.follows(entry.key) }

  if at > 0 { divider_has_sides(parts, keys, serials, at - 1) }
  if at < keys.size { divider_has_sides(parts, keys, serials, at) }
}

pub proof fn edge_is_in_middle<K: Ordered, V>(
  front: [Entry<K, V>],
  middle: [Entry<K, V>],
  back: [Entry<K, V>],
  edge: Edge<K>,
) {
  spec all = front + middle + back
  spec index = front.size + edge.index_in(middle)

  require every entry in front { edge.follows(entry.key) }
  require edge.index_in(middle) < middle.size or every entry in back { not edge.follows(entry.key) }

  claim edge.index_in(all) == index
}

// Just the first `at` dividers aren't after the id.
pub spec fn lead_to<K: Ordered>(keys: [K], serials: [Size], id: Id<K>, at: Int) -> Bool {
  serials.size == keys.size and 0 <= at <= keys.size and every d, key in keys {
    (key < id.key or (key == id.key and serials[d] <= id.serial)) == (d < at)
  }
}

// The dividers send an id to the only part that can have it.
pub proof fn id_is_in_part<K: Ordered, V>(
  parts: [List<Entry<K, V>>],
  keys: [K],
  serials: [Size],
  id: Id<K>,
  at: Int,
) {
  require are_divided(parts, keys, serials),
    parts.size == keys.size + 1,
    lead_to(keys, serials, id, at)
  claim index_of(joined(parts), id)
    == if index_of(parts[at], id) < parts[at].size {
      joined(parts[..at]).size + index_of(parts[at], id)
    } else {
      joined(parts).size
    }

  if at > 0 { divider_has_sides(parts, keys, serials, at - 1) }
  if at < keys.size { divider_has_sides(parts, keys, serials, at) }
}

// The other parts' entries are all on their own side of the id.
pub proof fn id_is_beside_part<K: Ordered, V>(
  parts: [List<Entry<K, V>>],
  keys: [K],
  serials: [Size],
  id: Id<K>,
  at: Int,
) {
  require are_divided(parts, keys, serials),
    parts.size == keys.size + 1,
    lead_to(keys, serials, id, at)
  claim are_before(joined(parts[..at]), id.key, id.serial)
  claim every entry in joined(parts[at + 1..]) { comes_after(entry, id.key, id.serial) }

  if at > 0 { divider_has_sides(parts, keys, serials, at - 1) }
  if at < keys.size { divider_has_sides(parts, keys, serials, at) }
}

pub proof fn divided_with_entry<K: Ordered, V>(
  parts: [List<Entry<K, V>>],
  keys: [K],
  serials: [Size],
  at: Int,
  entry: Entry<K, V>,
) {
  spec part = with_entry(parts[at], entry)

  require are_divided(parts, keys, serials), parts.size == keys.size + 1, serials.size == keys.size
  require 0 <= at < parts.size, every d, key in keys { (key <= entry.key) == (d < at) }
  require every serial in serials { serial <= entry.serial }

  claim are_divided(parts.with_item_at(at, part), keys, serials)
  claim identical(joined(parts.with_item_at(at, part)), with_entry(joined(parts), entry))

  edge_is_in_part(parts, keys, serials, Edge.after(entry.key), at)
  joined_around(parts, at)
  joined_with_part(parts, at, part)
}

pub proof fn divided_without_entry<K: Ordered, V>(
  parts: [List<Entry<K, V>>],
  keys: [K],
  serials: [Size],
  at: Int,
  index: Int,
) {
  spec after = parts.with_item_at(at, parts[at].without(index))

  require are_divided(parts, keys, serials), serials.size == keys.size
  require 0 <= at < parts.size, 0 <= index < parts[at].size

  claim are_divided(after, keys, serials)
  claim joined(parts[..at]).size + index < joined(parts).size
    and identical(joined(after), joined(parts).without(joined(parts[..at]).size + index))

  joined_with_part(parts, at, parts[at].without(index))
}

pub proof fn divided_with_change<K: Ordered, V>(
  parts: [List<Entry<K, V>>],
  keys: [K],
  serials: [Size],
  at: Int,
  index: Int,
  entry: Entry<K, V>,
) {
  spec after = parts.with_item_at(at, parts[at].with_item_at(index, entry))

  require are_divided(parts, keys, serials), serials.size == keys.size
  require 0 <= at < parts.size, 0 <= index < parts[at].size
  require entry.key == parts[at][index].key, entry.serial == parts[at][index].serial

  claim are_divided(after, keys, serials)
  claim joined(parts[..at]).size + index < joined(parts).size
    and identical(
      joined(after),
      joined(parts).with_item_at(joined(parts[..at]).size + index, entry),
    )

  joined_around(parts, at)
  joined_with_part(parts, at, parts[at].with_item_at(index, entry))
}

pub proof fn divided_after_split<K: Ordered, V>(
  parts: [List<Entry<K, V>>],
  keys: [K],
  serials: [Size],
  at: Int,
  first: [Entry<K, V>],
  second: [Entry<K, V>],
  divider: Id<K>,
) {
  spec new_parts = with_part_split(parts, at, first, second)
  spec new_keys = keys[..at] + [divider.key] + keys[at..]
  spec new_serials = serials[..at] + [divider.serial] + serials[at..]

  require are_divided(parts, keys, serials), parts.size == keys.size + 1, serials.size == keys.size
  require 0 <= at < parts.size,
    identical(parts[at], first + second),
    first.size > 0,
    second.size > 0
  require are_before(first, divider.key, divider.serial),
    are_at_or_after(second, divider.key, divider.serial)

  claim are_divided(new_parts, new_keys, new_serials)
}

pub spec fn with_parts_merged<K, V>(parts: [List<Entry<K, V>>], at: Int) -> [List<Entry<K, V>>] {
  require 0 <= at < parts.size - 1

  parts[..at] + [parts[at] + parts[at + 1]] + parts[at + 2..]
}

pub proof fn divided_after_merge<K: Ordered, V>(
  parts: [List<Entry<K, V>>],
  keys: [K],
  serials: [Size],
  at: Int,
) {
  spec merged = with_parts_merged(parts, at)

  require are_divided(parts, keys, serials), parts.size == keys.size + 1, serials.size == keys.size
  require 0 <= at < keys.size

  claim are_divided(merged, keys.without(at), serials.without(at))
  claim identical(joined(merged), joined(parts))
}

pub proof fn divided_after_cut<K: Ordered, V>(
  parts: [List<Entry<K, V>>],
  keys: [K],
  serials: [Size],
  at: Int,
) {
  require are_divided(parts, keys, serials), parts.size == keys.size + 1, serials.size == keys.size
  require 0 < at < parts.size
  claim are_divided(parts[..at], keys[..at - 1], serials[..at - 1])
  claim are_divided(parts[at..], keys[at..], serials[at..])
}

pub proof fn divided_after_append<K: Ordered, V>(
  parts: [List<Entry<K, V>>],
  keys: [K],
  serials: [Size],
  divider: Id<K>,
  more_parts: [List<Entry<K, V>>],
  more_keys: [K],
  more_serials: [Size],
) {
  spec all_parts = parts + more_parts
  spec all_keys = keys + [divider.key] + more_keys
  spec all_serials = serials + [divider.serial] + more_serials

  require are_divided(parts, keys, serials), are_divided(more_parts, more_keys, more_serials)
  require every part in all_parts { part.size > 0 }
  require are_before(joined(parts), divider.key, divider.serial)
  require are_at_or_after(joined(more_parts), divider.key, divider.serial)

  claim are_divided(all_parts, all_keys, all_serials)

  prove every d in 0..keys.size {
    every part in more_parts { are_at_or_after(part, keys[d], serials[d]) }
  } by {
    prove not comes_before(parts[d + 1][0], keys[d], serials[d])
  }

  prove every d in 0..more_keys.size {
    every part in parts { are_before(part, more_keys[d], more_serials[d]) }
  } by {
    prove comes_before(more_parts[0][0], more_keys[d], more_serials[d])
  }
}

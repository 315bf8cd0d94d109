// The lemmas for branch.stet.

part of branch

proof fn subtotals_add_up<K: Owned, V: Owned>(branch: Branch<K, V>, end: Int) {
  require 0 <= end <= branch.parts.size
  claim branch.sums.weights[..end].sum() == weight_of(joined(branch.parts[..end]))
  decreases end

  if end > 0 { subtotals_add_up(branch, end - 1) }
}

// Where a child's entries and weight lie among its parent's.
proof fn child_is_part<K: Owned, V: Owned>(branch: Branch<K, V>, at: Int) {
  spec front = joined(branch.parts[..at])
  spec back = joined(branch.parts[at + 1..])

  require 0 <= at < branch.parts.size

  claim identical(branch.entries(), front + branch.parts[at] + back)
  claim branch.sums.weights[..at].sum() == weight_of(front)
  claim branch.sums.weights[at] == weight_of(branch.parts[at])
  claim branch.sums.weights.sum() == weight_of(branch.entries()) <= Int.max_value()
  claim weight_of(branch.parts[at]) <= weight_of(branch.entries())

  subtotals_add_up(branch, branch.parts.size)
  branch.sums.total_fits()
}

// The same, for its tally.
proof fn child_is_tallied<K: Owned, V: Owned>(branch: Branch<K, V>, at: Int) {
  spec front = joined(branch.parts[..at])

  require 0 <= at < branch.parts.size

  claim identical(branch.entries(), front + branch.parts[at] + joined(branch.parts[at + 1..]))
  claim identical(joined(branch.parts[..at + 1]), front + branch.parts[at])
  claim branch.tallies[at].is_of(branch.parts[at]) and branch.entries().size <= Size.largest()
}

// The weight that comes before one of a child's entries, in its parent.
proof fn weight_before_entry<K: Owned, V: Owned>(branch: Branch<K, V>, at: Int, in_part: Int) {
  spec front = joined(branch.parts[..at])
  spec weight = weight_of(front) + weight_of(branch.parts[at][..in_part])

  require 0 <= at < branch.parts.size, 0 <= in_part <= branch.parts[at].size

  claim weight == weight_of(branch.entries()[..front.size + in_part]) <= Int.max_value()

  child_is_part(branch, at)
  prove identical(branch.entries()[..front.size + in_part], front + branch.parts[at][..in_part])
}

proof fn tallies_with_entry<K: Ordered + Owned, V: Owned>(
  branch: Branch<K, V>,
  at: Int,
  entry: Entry<K, V>,
) {
  spec part = with_entry(branch.parts[at], entry)

  require 0 <= at < branch.parts.size, branch.entries().size < Size.largest()

  claim branch.tallies[at].pickable <= branch.tallies[at].size < Size.largest()
  claim branch.parts[at].size < Size.largest()
  claim are_tallies(
    branch.tallies.with_item_at(at, branch.tallies[at].plus(Tally.single(entry.weight))),
    branch.parts.with_item_at(at, part),
  )

  tallies.tally_is_right(branch.tallies, branch.parts, at)
  spec tally = branch.tallies[at].plus(Tally.single(entry.weight))
  tallies.tallies_after_change(branch.tallies, branch.parts, at, tally, part)
}

proof fn tallies_without_entry<K: Owned, V: Owned>(branch: Branch<K, V>, at: Int, index: Int) {
  spec part = branch.parts[at].without(index)
  spec single = Tally.single(branch.parts[at][index].weight)

  require 0 <= at < branch.parts.size, 0 <= index < branch.parts[at].size

  claim single.size <= branch.tallies[at].size and single.pickable <= branch.tallies[at].pickable
  claim are_tallies(
    branch.tallies.with_item_at(at, branch.tallies[at].minus(single)),
    branch.parts.with_item_at(at, part),
  )

  tallies.tallies_after_change(
    branch.tallies,
    branch.parts,
    at,
    branch.tallies[at].minus(single),
    part,
  )
}

proof fn tallies_with_change<K: Owned, V: Owned>(
  branch: Branch<K, V>,
  at: Int,
  index: Int,
  entry: Entry<K, V>,
) {
  spec part = branch.parts[at].with_item_at(index, entry)
  spec pickable =
    branch.tallies[at].pickable + Int(entry.weight > 0) - Int(branch.parts[at][index].weight > 0)

  require 0 <= at < branch.parts.size, 0 <= index < branch.parts[at].size

  claim 0 <= pickable <= Size.largest()
  claim are_tallies(
    branch.tallies.with_item_at(at, Tally { ..branch.tallies[at], pickable }),
    branch.parts.with_item_at(at, part),
  )
  claim if pickable == branch.tallies[at].pickable {
    are_tallies(branch.tallies, branch.parts.with_item_at(at, part))
  }

  tallies.tallies_after_change(
    branch.tallies,
    branch.parts,
    at,
    Tally { ..branch.tallies[at], pickable },
    part,
  )
}

proof fn neighbors_fit<K: Owned, V: Owned>(branch: Branch<K, V>, at: Int) {
  require 0 <= at < branch.parts.size - 1
  claim weight_of(branch.parts[at] + branch.parts[at + 1]) <= Int.max_value()
}

proof fn entry_adds_weight<K: Ordered, V>(entries: [Entry<K, V>], entry: Entry<K, V>) {
  claim weight_of(with_entry(entries, entry)) == weight_of(entries) + entry.weight
}

proof fn last_key_is_highest<K: Ordered + Owned, V: Owned>(branch: Branch<K, V>, key: K) {
  require branch.is_sorted(), every entry in branch.entries() { entry.key <= key }
  claim every divider in branch.keys { divider <= key }

  prove every d in 0..branch.keys.size { branch.keys[d] <= key } by {
    dividers.divider_has_sides(branch.parts, branch.keys, branch.serials, d)
    joined_around(branch.parts, d + 1)
    prove identical(branch.parts[d + 1][0], branch.entries()[joined(branch.parts[..d + 1]).size])
  }
}

// A child that has entries has at least one item, and no more items than entries.
proof fn children_have_items<K: Ordered + Owned, V: Owned>(branch: Branch<K, V>) {
  require branch.has_valid_children()
  claim branch.sizes().size == branch.parts.size
  claim every at, part in branch.parts {
    min(part.size, 1) <= branch.sizes()[at] <= max(part.size, 1)
  }

  if branch.children is :branches(branches) {
    prove every child in branches { child.parts.size <= max(child.entries().size, 1) } by {
      if child.parts.size > 1 { parts_have_items(child.parts, child.parts.size) }
    }
  }
}

proof fn parts_have_items<K, V>(parts: [List<Entry<K, V>>], count: Int) {
  require 0 <= count <= parts.size, every part in parts { part.size > 0 }
  claim joined(parts[..count]).size >= count
  decreases count

  if count > 0 { parts_have_items(parts, count - 1) }
}

pub proof fn entries_are_in_order<K: Ordered + Owned, V: Owned>(branch: Branch<K, V>) {
  require branch.is_valid()
  claim are_in_order(branch.entries())
  decreases branch.levels()

  if branch.children is :branches(branches) {
    prove every child in branches { are_in_order(child.entries()) } by {
      entries_are_in_order(child)
    }
  }

  dividers.divided_are_in_order(branch.parts, branch.keys, branch.serials, branch.parts.size)
}

// The most levels that a tree can have while a Size counts its entries.
pub const max_height = 19

pub proof fn valid_tree_is_shallow<K: Ordered + Owned, V: Owned>(root: Branch<K, V>) {
  require root.is_valid_root()
  claim is_shallow(root.height, root.entries().size)
  claim if root.entries().size <= Size.largest() { root.height <= max_height }

  if root.height > 2 { pairs_are_large(root, 1) }
  if root.height > max_height { fewest_entries_grows(max_height + 1, root.height) }
}

proof fn fewest_entries_grows(low: Int, high: Int) {
  require low <= high
  claim fewest_entries(low) <= fewest_entries(high)
  decreases high - low

  if low < high { fewest_entries_grows(low, high - 1) }
}

// One of each two children is a quarter full, and so has eight pairs of its own.
proof fn pairs_are_large<K: Ordered + Owned, V: Owned>(branch: Branch<K, V>, pairs: Int) {
  require branch.is_valid(), 0 <= 2 * pairs <= branch.parts.size
  claim joined(branch.parts[..2 * pairs]).size >= pairs * fewest_entries(branch.height)
  claim branch.entries().size >= pairs * fewest_entries(branch.height)
  decreases (branch.levels(), pairs)

  if pairs > 0 {
    spec first = 2 * pairs - 2
    spec larger = if branch.sizes()[first] >= 16 { first } else { first + 1 }
    prove branch.sizes()[larger] >= 16
    if branch.children is :branches(branches) { pairs_are_large(branches[larger], 8) }
    pairs_are_large(branch, pairs - 1)
  }
}

pub proof fn Branch.total_fits(self) {
  claim weight_of(@entries()) <= Int.max_value() and @entries().size <= Size.largest()

  child_is_part(self, 0)
}

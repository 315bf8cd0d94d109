import random

fn Branch.depth(self) -> Size {
  if @children is :branches(branches) { 1 + branches[0].depth() } else { 2 }
}

// Checks the subtotals, the tallies, the dividers and the rule that keeps the tree shallow, and
// returns the tree's entries.
fn checked_entries(branch: Branch<Int, Int>) -> List<Entry<Int, Int>> {
  parts = match branch.children {
    :leaves(leaves) => leaves.map(leaf => List.filled_by(leaf.size, at => leaf.entry(at)))
    :branches(branches) => {
      expect branches.all(child => child.depth() == branch.depth() - 1)
      branches.map(checked_entries)
    }
  }

  expect parts.size == branch.size() < max_items and branch.serials.size == branch.keys.size
  expect branch.sums.total() == branch.sums.start(parts.size)
  expect branch.tallies == parts.map(part => tally_of(part))
  for at, part in parts {
    expect branch.sums.weight(at) == part.sum(entry => entry.weight)
    if at == 0 { continue }

    (key, serial) = (branch.keys[at - 1], branch.serials[at - 1])
    expect not parts[at - 1].is_empty() and not part.is_empty()
    expect parts[at - 1].all(entry => comes_before(entry, key, serial))
    expect not comes_before(part[0], key, serial)
    expect branch.child_size(at - 1) + branch.child_size(at) > half
  }

  parts.flatten()
}

fn tally_of(entries: [Entry<Int, Int>]) -> Tally {
  Tally { size: entries.size, pickable: entries.count(entry => entry.weight > 0) }
}

fn tree_of(entries: [Entry<Int, Int>]) -> Branch<Int, Int> {
  var tree = Branch<Int, Int>.new()
  for entry in entries { tree.add(entry) }
  tree
}

fn numbered(serial: Size, key: Int) -> Entry<Int, Int> {
  Entry { key, value: serial, weight: serial % 5, serial }
}

test "it stays shallow when every entry goes to the front, the middle or the back" {
  side = each(0, 1, 2)
  entries = List.filled_by(10_000, n => numbered(n, [-n, (n % 2 * 2 - 1) * (10_000 - n), n][side]))
  tree = tree_of(entries)
  expect checked_entries(tree) == entries.sorted_by(entry => entry.key)
  expect tree.depth() == 3
}

test "entries that come in order leave their leaves all but full" {
  expect tree_of(List.filled_by(10 * (max_items - 1), n => numbered(n, n))).size() == 10
}

test "it gets shallower as entries are removed" {
  entries = List.filled_by(8192, n => numbered(n + 1, 0))
  var tree = tree_of(entries)

  // What's left would be a leaf for almost every entry if removals didn't merge them.
  for entry in reverse entries {
    if not entry.serial.is_power_of_two() { expect tree.remove(entry.id()) == entry }
  }

  expect checked_entries(tree).size == 14 and tree.depth() == 2 and tree.size() == 1
}

test "a tree of four levels keeps its shape while it's changed and emptied" {
  set_time_limit(120s)
  var rng = random.new(1), entries = List.filled_by(70_000, n => numbered(n, -n / 100))
  var tree = tree_of(entries)
  expect tree.depth() == 4

  // They go in runs as well as singly, so that some nodes empty while their neighbors are full.
  if each(true, false) { rng.shuffle(edit entries) }
  while entries.pop() is some(entry) {
    expect tree.set_weight(entry.id(), 9) == entry.weight
    expect tree.set_value(entry.id(), -1) == entry.value
    expect tree.remove(entry.id()) == Entry<Int, Int> { ..entry, weight: 9, value: -1 }
    expect tree.get(entry.id()) is none
    if entries.size % 10_000 == 0 or entries.size.is_power_of_two() {
      expect checked_entries(tree) == entries.sorted_by(left => (left.key, left.serial))
    }
  }

  expect tree.depth() == 2
}

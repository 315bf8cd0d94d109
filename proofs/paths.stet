// What a Place's path means, and the lemmas about that.

part of branch

// The number of paths down from a node of this height.
pub spec fn path_count(height: Int) -> Int {
  decreases height
  claim result >= 1

  if height <= 0 { 1 } else { lanes * path_count(height - 1) }
}

proof fn paths_fit(height: Int) {
  require height <= max_height
  claim path_count(height) <= 1 << 114
}

// The number of entries in the children before this one.
spec fn Branch.count_before(self, at: Int) -> Int {
  joined(@parts[..max(min(at, @parts.size), 0)]).size
}

proof fn counts_never_fall<K: Owned, V: Owned>(branch: Branch<K, V>, low: Int, high: Int) {
  require 0 <= low <= high
  claim branch.count_before(low) <= branch.count_before(high) <= branch.entries().size
}

// The number of entries that come before a path.
pub spec fn Branch.index_at(self, path: Int) -> Int {
  opaque

  claim 0 <= result <= @entries().size

  step = path_count(@height - 1)
  at = path / step
  if path < 0 { return 0 }
  if at >= @parts.size { return @entries().size }
  proof joined_around(@parts, at)
  @count_before(at) + match @children {
    :leaves(leaves) => min(path % step, leaves[at].size)
    :branches(branches) => branches[at].index_at(path % step)
  }
}

// The same, within one child.
spec fn Branch.index_in_child(self, at: Int, path: Int) -> Int {
  require 0 <= at < @parts.size

  match @children {
    :leaves(leaves) => min(path, leaves[at].size)
    :branches(branches) => branches[at].index_at(path)
  }
}

proof fn path_through_child<K: Owned, V: Owned>(branch: Branch<K, V>, at: Int, rest: Int) {
  spec step = path_count(branch.height - 1)

  require 0 <= at < branch.parts.size, 0 <= rest < step

  claim branch.index_at(at * step + rest)
    == branch.count_before(at) + branch.index_in_child(at, rest)
}

proof fn path_is_in_child<K: Owned, V: Owned>(branch: Branch<K, V>, path: Int) {
  spec at = path / path_count(branch.height - 1)

  require 0 <= path <= path_count(branch.height)

  claim 0 <= at <= lanes
  claim branch.count_before(at) <= branch.index_at(path) <= branch.count_before(at + 1)
}

proof fn first_and_last_paths<K: Owned, V: Owned>(branch: Branch<K, V>) {
  claim branch.index_at(0) == 0
  claim branch.index_at(path_count(branch.height)) == branch.entries().size
  decreases branch.levels()

  if branch.children is :branches(branches) { first_and_last_paths(branches[0]) }
}

// A path that doesn't go through a child is before or after all of its entries.
proof fn path_within_child<K: Owned, V: Owned>(branch: Branch<K, V>, path: Int, at: Int) {
  spec step = path_count(branch.height - 1)

  require 0 <= path <= path_count(branch.height), 0 <= at < branch.parts.size

  claim branch.index_in_child(at, max(min(path - step * at, step), 0))
    == max(min(branch.index_at(path) - branch.count_before(at), branch.parts[at].size), 0)

  if branch.children is :branches(branches) { first_and_last_paths(branches[at]) }
  joined_around(branch.parts, at)
  path_is_in_child(branch, path)
  if path < step * at {
    prove path / step < at
  } else if path < step * at + step {
    path_through_child(branch, at, path - step * at)
  }
}

// The last path that doesn't pass one of a child's entries is the last in its parent too.
proof fn later_paths_pass_entry<K: Owned, V: Owned>(
  branch: Branch<K, V>,
  at: Int,
  in_part: Int,
  last: Int,
) {
  spec step = path_count(branch.height - 1)

  require 0 <= at < branch.parts.size, 0 <= in_part < branch.parts[at].size, 0 <= last < step
  require every rest in 0..=step {
    (branch.index_in_child(at, rest) <= in_part) == (rest <= last)
  }

  claim every path in 0..=path_count(branch.height) {
    (branch.index_at(path) <= branch.count_before(at) + in_part) == (path <= at * step + last)
  } by {
    path_within_child(branch, path, at)
  }
}

// The paths from `base` on go through this branch, which has `skipped` entries before it.
spec fn Branch.has_paths_of(self, branch: Branch<K, V>, base: Int, skipped: Int) -> Bool {
  opaque

  every rest in 0..path_count(branch.height) {
    @index_at(base + rest) == skipped + branch.index_at(rest)
  }
}

proof fn path_goes_to_child<K: Owned, V: Owned>(
  root: Branch<K, V>,
  branch: Branch<K, V>,
  path: Int,
  skipped: Int,
  at: Int,
) {
  spec step = path_count(branch.height - 1)
  spec base = (path + at) * lanes * path_count(branch.height - 2)
  spec before = skipped + branch.count_before(at)

  require 0 <= at < branch.parts.size, root.has_paths_of(branch, path * step, skipped)

  claim match branch.children {
    :branches(branches) => root.has_paths_of(branches[at], base, before)
    :leaves(leaves) => every lane in 0..=leaves[at].size {
      root.index_at((path + at) * lanes + lane) == before + lane
    }
  }

  prove base == path * step + at * step
  prove every rest in 0..step {
    root.index_at(base + rest) == before + branch.index_in_child(at, rest)
  } by {
    has_this_path(root, branch, path * step, skipped, at * step + rest)
  }
}

proof fn has_this_path<K: Owned, V: Owned>(
  root: Branch<K, V>,
  branch: Branch<K, V>,
  base: Int,
  skipped: Int,
  rest: Int,
) {
  require root.has_paths_of(branch, base, skipped), 0 <= rest < path_count(branch.height)
  claim root.index_at(base + rest) == skipped + branch.index_at(rest)
}

proof fn prefix_of_prefix<K, V>(
  skipped: [Entry<K, V>],
  front: [Entry<K, V>],
  middle: [Entry<K, V>],
  back: [Entry<K, V>],
  all: [Entry<K, V>],
) {
  require (skipped + (front + middle + back)).is_prefix_of(all)
  claim (skipped + front + middle).is_prefix_of(all)
  claim weight_of(skipped + front) + weight_of(middle) <= weight_of(all)
}

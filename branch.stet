// A B+ tree of entries, in which each branch keeps the running totals of its children's weights.
//
// All the leaves are at the same depth. A node is split as soon as it's full, and two neighbors are
// merged as soon as they fit in half a node. So at least every other node is a quarter full, and
// the depth is logarithmic. The entries' weights have no say in the shape.

part search

import ./edge { Edge }
import ./entry { Entry, Id, Weight, comes_before, weight_of }
import ./dividers
import ./leaf { Leaf }
import ./sums { Lane, Sums, lanes, max_items }

pub type Branch<K: Owned, V: Owned> {
  pub readonly sums: Sums<lanes>,
  // For each child but the first, an id that's after every entry in the children before it, and
  // isn't after any of its own. Most searches only need the key.
  keys: List<K>,
  serials: List<Size>,
  children: Children<K, V>,
}

type Children<K: Owned, V: Owned> = leaves(List<Leaf<K, V>>) | branches(List<Branch<K, V>>)

const half = max_items / 2

// Returns an empty tree, which is the only one that has an empty leaf.
pub fn Branch.new() -> Branch<K, V> {
  Branch { sums: Sums.single(0), keys: [], serials: [], children: :leaves([Leaf.new()]) }
}

// The number of children.
fn Branch.size(self) -> Size { @keys.size + 1 }

// The list that the tree stands for.
pub spec fn Branch.entries(self) -> [Entry<K, V>] {
  match @children {
    :leaves(leaves) => leaves.flat_map(leaf => leaf.entries)
    :branches(branches) => branches.flat_map(branch => branch.entries())
  }
}

// Every subtotal and divider is right, and the tree has the shape that's described above.
pub spec fn Branch.is_valid<K: Ordered + Copy + Owned, V: Owned>(self) -> Bool {
  are_children_valid = match @children {
    :leaves(leaves) => leaves.size == @size() and leaves.all(leaf => leaf.is_valid())
    :branches(branches) => branches.size == @size()
      and branches.all(branch => branch.is_valid() and branch.depth() == branches[0].depth())
  }

  are_children_valid
    and @serials.size == @keys.size
    and @size() < max_items
    and @sums.start(@size()) == @sums.total()
    and (every at in 0..@size() {
      @child_size(at) < max_items and @sums.weight(at) == weight_of(@child_entries(at))
    })
    and every at in 0..@keys.size {
      @child_size(at) + @child_size(at + 1) > half
        and @child_entries(at).last() is some(last)
        and @child_entries(at + 1).first() is some(first)
        and comes_before(last, @keys[at], @serials[at])
        and not comes_before(first, @keys[at], @serials[at])
    }
}

spec fn Branch.child_entries(self, at: Int) -> [Entry<K, V>] {
  match @children {
    :leaves(leaves) => leaves[at].entries
    :branches(branches) => branches[at].entries()
  }
}

// The number of nodes on a path from here down to a leaf.
pub fn Branch.depth(self) -> Size {
  if @children is :branches(branches) { 1 + branches[0].depth() } else { 2 }
}

// The depth is logarithmic: it takes twice the entries to get three levels deeper.
pub spec fn is_shallow(depth: Int, size: Int) -> Bool {
  decreases depth

  depth <= 0 or (size >= 1 and is_shallow(max(depth - 3, 0), size / 2))
}

pub fn Branch.get<K: Ordered + Owned, V: Owned>(self, id: Id<K>) -> read Entry<K, V>? {
  from self

  at = @child_with(id)
  match @children {
    :leaves(leaves) => leaves[at].entry(try leaves[at].position_of(id))
    :branches(branches) => branches[at].get(id)
  }
}

// A binary search would wait for one cache line after another.
fn Branch.prefetch_keys(self) {
  for at in 0..lanes by 8 { @keys.prefetch(at) }
}

// Returns the child that a new entry with this key would go in, and starts to load it.
inline fn Branch.child_after<K: Ordered + Owned, V: Owned>(self, key: K) -> Lane {
  at = Edge.after(key).place_in(@keys)
  match @children {
    :leaves(leaves) => leaves.prefetch(at)
    :branches(branches) => branches[at].prefetch_keys()
  }

  at
}

// Returns the child that an entry with this id would be in.
inline fn Branch.child_with<K: Ordered + Owned, V: Owned>(self, id: Id<K>) -> Lane {
  end = @child_after(id.key)
  if end == 0 or @keys[end - 1] != id.key { return end }
  start = Edge.before(id.key).place_in(@keys[..end])
  start + @serials[start..end].partition_point(serial => serial <= id.serial)
}

// Adds an entry to the tree whose root this is. Its serial number has to be the highest yet.
pub fn Branch.add<K: Ordered + Copy + Owned, V: Owned>(edit self, take entry: Entry<K, V>) {
  // A log's entries nearly always go last, and then there's nothing to search for.
  is_last = @last_leaf().would_end_with(entry.key)
  @add_below(entry, is_last)
  if @size() < max_items { return }

  sums = Sums<lanes>.single(@sums.total())
  child = replace(edit self, Branch { sums, keys: [], serials: [], children: :branches([]) })
  @children = :branches([child])
  @split_child(0, is_last)
}

fn Branch.last_leaf(self) -> read Leaf<K, V> {
  var branch: read Branch<K, V> = self
  loop {
    match branch.children {
      :branches(branches) => branch = branches[branches.size - 1]
      :leaves(leaves) => return leaves[leaves.size - 1]
    }
  }
}

fn Branch.add_below<K: Ordered + Copy + Owned, V: Owned>(
  edit self,
  take entry: Entry<K, V>,
  is_last: Bool,
) {
  at = if is_last { @size() - 1 } else { @child_after(entry.key) }
  @sums.add(at, entry.weight)
  match edit @children {
    :leaves(leaves) => if is_last { leaves[at].push(entry) } else { leaves[at].add(entry) }
    :branches(branches) => branches[at].add_below(entry, is_last)
  }

  if @child_size(at) == max_items { @split_child(at, is_last) }
}

// Entries that come in order, as a log's do, would never fill the first half of an even split. So
// if the newest entry is the last, the child stays all but full.
fn Branch.split_child<K: Ordered + Copy + Owned, V: Owned>(edit self, at: Lane, is_last: Bool) {
  kept = if is_last { max_items - 1 } else { half }
  (first, kept_weight) = match edit @children {
    :leaves(leaves) => {
      rest = leaves[at].split_off(kept)
      id = rest.entry(0).id()
      leaves.insert(at + 1, rest)
      (id, leaves[at].sums.total())
    }
    :branches(branches) => {
      (id, rest) = branches[at].split_off(kept)
      branches.insert(at + 1, rest)
      (id, branches[at].sums.total())
    }
  }

  @sums.divide(at, kept_weight)
  @serials.insert(at, first.serial)
  @keys.insert(at, first.key)
}

// Removes the children from `at` on, and returns them with the id that came before them.
fn Branch.split_off(edit self, at: Lane) -> (Id<K>, Branch<K, V>) {
  children: Children<K, V> = match edit @children {
    :leaves(leaves) => :leaves(leaves.split_off(at))
    :branches(branches) => :branches(branches.split_off(at))
  }

  rest = Branch<K, V> {
    sums: @sums.split_off(at),
    keys: @keys.split_off(at),
    serials: @serials.split_off(at),
    children,
  }

  (@remove_divider(at - 1), rest)
}

// Removes the id that's between this child and the next.
fn Branch.remove_divider(edit self, at: Lane) -> Id<K> {
  Id { key: @keys.remove(at), serial: @serials.remove(at) }
}

// Removes an entry from the tree whose root this is.
pub fn Branch.remove<K: Ordered + Copy + Owned, V: Owned>(edit self, id: Id<K>) -> Entry<K, V>? {
  removed = try @remove_below(id)
  while @size() == 1 {
    :branches(branches) = edit @children else break
    child = branches.remove(0)
    self = child
  }

  removed
}

fn Branch.remove_below<K: Ordered + Copy + Owned, V: Owned>(edit self, id: Id<K>) -> Entry<K, V>? {
  at = @child_with(id)
  removed = match edit @children {
    :leaves(leaves) => leaves[at].remove(try leaves[at].position_of(id))
    :branches(branches) => try branches[at].remove_below(id)
  }

  @sums.add(at, -removed.weight)
  if @child_size(at) < half and @size() > 1 {
    if @is_child_empty(at) { @remove_child(at) } else { @merge_around(at) }
  }

  removed
}

fn Branch.child_size(self, at: Lane) -> Size {
  match @children {
    :leaves(leaves) => leaves[at].size
    :branches(branches) => branches[at].size()
  }
}

fn Branch.is_child_empty(self, at: Lane) -> Bool {
  match @children {
    :leaves(leaves) => leaves[at].size == 0
    :branches(branches) => branches[at].size() == 1 and branches[at].is_child_empty(0)
  }
}

fn Branch.remove_child(edit self, at: Lane) {
  match edit @children {
    :leaves(leaves) => { _ = leaves.remove(at) }
    :branches(branches) => { _ = branches.remove(at) }
  }

  @sums.remove(at)
  _ = @remove_divider(max(at - 1, 0))
}

// Merges a child with its neighbors for as long as two fit in half a node.
fn Branch.merge_around<K: Ordered + Copy + Owned, V: Owned>(edit self, child: Lane) {
  var at = child
  loop {
    if at > 0 and @fits_with_next(at - 1) {
      at -= 1
    } else if at + 1 == @size() or not @fits_with_next(at) {
      return
    }

    // allow(may-not-terminate): Each merge leaves one child fewer, and only recurses a level down.
    @merge_with_next(at)
  }
}

fn Branch.fits_with_next(self, at: Lane) -> Bool { @child_size(at) + @child_size(at + 1) <= half }

fn Branch.merge_with_next<K: Ordered + Copy + Owned, V: Owned>(edit self, at: Lane) {
  divider = @remove_divider(at)
  @sums.join(at)
  match edit @children {
    :leaves(leaves) => {
      next = leaves.remove(at + 1)
      leaves[at].append(next)
    }
    :branches(branches) => {
      next = branches.remove(at + 1)
      branches[at].append(divider, next)
    }
  }
}

// Adds the children of the branch that comes next.
fn Branch.append<K: Ordered + Copy + Owned, V: Owned>(
  edit self,
  take divider: Id<K>,
  take next: Branch<K, V>,
) {
  seam = @size()
  for at in 0..next.size() { @sums.insert(seam + at, next.sums.weight(at)) }
  @serials.push(divider.serial)
  @serials.append(next.serials)
  @keys.push(divider.key)
  @keys.append(next.keys)
  match take next.children {
    :leaves(more) => {
      :leaves(leaves) = edit @children else panic("neighbors are at the same depth")
      leaves.append(more)
    }
    :branches(more) => {
      :branches(branches) = edit @children else panic("neighbors are at the same depth")
      branches.append(more)
    }
  }

  @merge_around(seam)
}

// Returns the weight that the entry had. The tree's new total has to fit in an Int.
pub fn Branch.set_weight<K: Ordered + Owned, V: Owned>(
  edit self,
  id: Id<K>,
  weight: Weight,
) -> Weight? {
  at = @child_with(id)
  previous = match edit @children {
    :leaves(leaves) => leaves[at].set_weight(try leaves[at].position_of(id), weight)
    :branches(branches) => try branches[at].set_weight(id, weight)
  }

  @sums.add(at, weight - previous)
  previous
}

// Returns the value that the entry had.
pub fn Branch.set_value<K: Ordered + Owned, V: Owned>(edit self, id: Id<K>, take value: V) -> V? {
  at = @child_with(id)
  match edit @children {
    :leaves(leaves) => leaves[at].set_value(try leaves[at].position_of(id), value)
    :branches(branches) => branches[at].set_value(id, value)
  }
}

// A list of entries, stored as a balanced binary tree that keeps each subtree's size and weight.
//
// Edits go by position, so keeping the keys in order is up to the caller. The tree is balanced by
// its subtrees' sizes, with the parameters 3 and 2 from Hirai and Yamamoto's "Balancing
// weight-balanced trees". The entries' weights have no say in its shape.
//
// The methods are `internal` because a `proved require` on a `pub` function would be proved again
// by every program that uses the package.

import ./entry { Entry, Weight, are_in_order, comes_before, weight_of }
import ./tickets { holder, holder_of_joined }

// The subtotals are outside the box, so that a search can pass over a subtree without loading it.
pub type Tree<K: Owned, V: Owned> {
  pub readonly size: Size,
  pub readonly weight: Weight,
  pub readonly root: Box<Node<K, V>>?,
}

pub data Node<K: Owned, V: Owned> { left: Tree<K, V>, right: Tree<K, V>, entry: Entry<K, V> }

// The list that the tree stands for.
pub spec fn Tree.entries(self) -> [Entry<K, V>] {
  node = @root else return []
  node.left.entries() + [node.entry] + node.right.entries()
}

// Every subtotal is right, and every node is balanced.
pub spec fn Tree.is_valid(self) -> Bool {
  claim if result {
    @size == @entries().size and @weight == weight_of(@entries())
  }

  node = @root else return @size == 0 and @weight == 0
  node.left.is_valid()
    and node.right.is_valid()
    and @size == node.left.size + 1 + node.right.size
    and @weight == node.left.weight + node.entry.weight + node.right.weight
    and are_balanced(node.left.size, node.right.size)
}

spec fn are_balanced(left: Int, right: Int) -> Bool {
  left + 1 <= 3 * (right + 1) and right + 1 <= 3 * (left + 1)
}

// The number of nodes on the longest path down the tree.
pub spec fn Tree.depth(self) -> Int {
  claim result >= 0

  node = @root else return 0
  1 + max(node.left.depth(), node.right.depth())
}

// The depth is logarithmic: it takes twice the entries to get three levels deeper.
pub spec fn is_shallow(depth: Int, size: Int) -> Bool {
  decreases depth

  depth <= 0 or (size >= 1 and is_shallow(max(depth - 3, 0), size / 2))
}

pub proof fn valid_tree_is_shallow<K: Owned, V: Owned>(tree: Tree<K, V>, depth: Int, size: Int) {
  require tree.is_valid(), depth <= tree.depth(), size >= tree.size
  decreases max(depth, 0)
  claim is_shallow(depth, size)

  if depth > 3 {
    valid_tree_is_shallow(tree.deeper_side().deeper_side().deeper_side(), depth - 3, size / 2)
  }
}

spec fn Tree.deeper_side(self) -> Tree<K, V> {
  claim if @is_valid() and @depth() > 0 {
    result.is_valid()
      and result.depth() == @depth() - 1
      and 4 * (result.size + 1) <= 3 * (@size + 1)
  }

  node = @root else return self
  if node.left.depth() > node.right.depth() { node.left } else { node.right }
}

internal fn Tree.empty() -> Tree<K, V> {
  claim result.is_valid() and result.entries().size == 0

  Tree { size: 0, weight: 0, root: none }
}

internal fn Tree.at(self, position: Int) -> read Entry<K, V> {
  proved require @is_valid() and 0 <= position < @size
  claim identical(result, @entries()[position])

  node = @node()
  if position < node.left.size { return node.left.at(position) }
  if position == node.left.size { return node.entry }
  node.right.at(position - node.left.size - 1)
}

internal fn Tree.winner(self, ticket: Int) -> read Entry<K, V> {
  proved require @is_valid() and 0 <= ticket < @weight
  claim identical(result, @entries()[holder(@entries(), ticket)])

  node = @node()
  proof {
    holder_of_joined(node.left.entries() + [node.entry], node.right.entries(), ticket)
    holder_of_joined(node.left.entries(), [node.entry], ticket)
  }

  right_start = @weight - node.right.weight
  if ticket < node.left.weight { return node.left.winner(ticket) }
  if ticket < right_start { return node.entry }
  node.right.winner(ticket - right_start)
}

// Returns the position that an entry with this key and serial number has, or would have.
internal fn Tree.search<K: Ordered + Owned, V: Owned>(self, key: K, serial: Size) -> Size {
  proved require @is_valid() and are_in_order(@entries())
  claim result <= @size
  claim every at, entry in @entries() { comes_before(entry, key, serial) == (at < result) }

  node = @root else return 0
  if comes_before(node.entry, key, serial) {
    node.left.size + 1 + node.right.search(key, serial)
  } else {
    node.left.search(key, serial)
  }
}

internal fn Tree.copy_to<K: Owned + Copy, V: Owned + Copy>(self, edit out: List<Entry<K, V>>) {
  claim identical(out, old out + @entries())

  node = @root else return
  node.left.copy_to(edit out)
  out.push(node.entry)
  node.right.copy_to(edit out)
}

internal fn Tree.insert(edit self, position: Int, take entry: Entry<K, V>) {
  spec before = (old self).entries()

  proved require @is_valid() and 0 <= position <= @size
  proved require totals_fit(@size + 1, @weight + entry.weight)
  claim @is_valid() and @size == old @size + 1
  claim identical(@entries(), before[..position] + [old entry] + before[position..])
  claim never panics except ["deep recursion"]

  if edit @root is some(node) {
    if position <= node.left.size {
      node.left.insert(position, entry)
    } else {
      node.right.insert(position - node.left.size - 1, entry)
    }
  } else {
    @root = Box.of(Node { left: Tree.empty(), right: Tree.empty(), entry })
  }

  @rebalance()
}

internal fn Tree.remove(edit self, position: Int) -> Entry<K, V> {
  spec before = (old self).entries()

  proved require @is_valid() and 0 <= position < @size
  claim @is_valid() and @size == old @size - 1
  claim identical(result, before[position]) and identical(@entries(), before.without(position))
  claim never panics except ["deep recursion"]

  edit node = @node()
  if position == node.left.size and node.right.size == 0 { return @replace_with_left() }

  removed = if position < node.left.size {
    node.left.remove(position)
  } else if position == node.left.size {
    successor = node.right.remove(0)
    replace(edit node.entry, successor)
  } else {
    node.right.remove(position - node.left.size - 1)
  }

  @rebalance()
  removed
}

// Removes the root, which has nothing to its right, and returns its entry.
fn Tree.replace_with_left(edit self) -> Entry<K, V> {
  root = @root.take() else panic("the tree is empty")
  Node { left, entry, .. } = take root.value
  self = left
  entry
}

// Returns the weight that the entry had.
internal fn Tree.set_weight(edit self, position: Int, weight: Weight) -> Weight {
  spec before = (old self).entries()

  proved require @is_valid() and 0 <= position < @size
  proved require totals_fit(@size, @weight - before[position].weight + weight)
  claim @is_valid() and result == before[position].weight
  claim identical(@entries(), before.with_item_at(position, Entry { ..before[position], weight }))
  claim never panics except ["deep recursion"]

  edit node = @node()
  previous = if position < node.left.size {
    node.left.set_weight(position, weight)
  } else if position == node.left.size {
    replace(edit node.entry.weight, weight)
  } else {
    node.right.set_weight(position - node.left.size - 1, weight)
  }

  @recount()
  previous
}

// Returns the value that the entry had.
internal fn Tree.set_value(edit self, position: Int, take value: V) -> V {
  spec before = (old self).entries()

  proved require @is_valid() and 0 <= position < @size
  claim @is_valid() and @weight == old @weight and identical(result, before[position].value)
  claim identical(
    @entries(),
    before.with_item_at(position, Entry { ..before[position], value: old value }),
  )

  edit node = @node()
  if position < node.left.size { return node.left.set_value(position, value) }
  if position == node.left.size { return replace(edit node.entry.value, value) }
  node.right.set_value(position - node.left.size - 1, value)
}

// Restores the root's balance and subtotals, after one side has gained or lost an entry.
fn Tree.rebalance(edit self) {
  proved require @root is some(node)
    and node.left.is_valid()
    and node.right.is_valid()
    and are_nearly_balanced(node.left.size, node.right.size)
  proved require @can_be_counted()
  claim @is_valid() and identical(@entries(), (old self).entries())

  edit node = @node()
  if is_too_large(node.left.size, node.right.size) {
    child = node.left.node()
    if needs_two_rotations(child.right.size, child.left.size) { node.left.rotate_left() }
    @rotate_right()
  } else if is_too_large(node.right.size, node.left.size) {
    child = node.right.node()
    if needs_two_rotations(child.left.size, child.right.size) { node.right.rotate_right() }
    @rotate_left()
  } else {
    @recount()
  }
}

spec fn Tree.can_be_counted(self) -> Bool {
  @root is some(node)
    and totals_fit(
      node.left.size + 1 + node.right.size,
      node.left.weight + node.entry.weight + node.right.weight,
    )
}

spec fn totals_fit(size: Int, weight: Int) -> Bool { size <= 1 << 56 and weight <= Int.max_value() }

spec fn are_nearly_balanced(left: Int, right: Int) -> Bool {
  are_balanced(left, right)
    or are_balanced(left - 1, right)
    or are_balanced(left + 1, right)
    or are_balanced(left, right - 1)
    or are_balanced(left, right + 1)
}

fn is_too_large(side: Size, other: Size) -> Bool { side + 1 > 3 * (other + 1) }

// One rotation hands the inner grandchild to the other side, which won't do if that's most of it.
fn needs_two_rotations(inner: Size, outer: Size) -> Bool { inner + 1 >= 2 * (outer + 1) }

// Makes the right child the root.
inline fn Tree.rotate_left(edit self) {
  var child = replace(edit @node().right, Tree.empty())
  swap(edit @node().right, edit child.node().left)
  @recount()
  swap(edit self, edit child)
  @node().left = child
  @recount()
}

// Makes the left child the root.
inline fn Tree.rotate_right(edit self) {
  var child = replace(edit @node().left, Tree.empty())
  swap(edit @node().left, edit child.node().right)
  @recount()
  swap(edit self, edit child)
  @node().right = child
  @recount()
}

// Works out the root's subtotals from its children's.
inline fn Tree.recount(edit self) {
  node = @node()
  (@size, @weight) =
    (node.left.size + 1 + node.right.size, node.left.weight + node.entry.weight + node.right.weight)
}

fn Tree.node(self) -> edit Node<K, V> {
  edit node = @root else panic("the tree is empty")
  node.value
}

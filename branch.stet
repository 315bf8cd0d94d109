// A B+ tree of entries, in which each branch keeps the running totals of its children's weights,
// and a tally of each child's entries.
//
// All the leaves are at the same depth. A node is split as soon as it's full, and two neighbors are
// merged as soon as they fit in half a node. So at least every other node is a quarter full, and
// the depth is logarithmic. The entries' weights have no say in the shape.

part search, indexes, collect, proofs/branch, proofs/paths

import ./edge { Edge, are_sorted, with_entry }
import ./entry { Entry, Id, Weight, are_in_order, comes_before, index_of, pickable_in, weight_of }
import ./leaf { Leaf, empty_leaf_is_valid, weights_add_up }
import ./segments { Segment }
import ./sums { Lane, Sums, lanes, max_items }
import ./tallies { Tally, are_tallies }
import ./proofs/dividers {
  are_before, are_divided, are_at_or_after, has_no_gaps, with_parts_merged,
}
import ./proofs/parts {
  between, between_grows, is_part_of, joined, joined_after_split, joined_around, with_part_split,
}
import ./proofs/tickets { has_tickets_from, holder, middle_has_tickets, ticket_of_middle }

pub type Branch<K: Owned, V: Owned> {
  pub readonly sums: Sums<lanes>,
  // For each child but the first, an id that's after every entry in the children before it, and
  // isn't after any of its own. Most searches only need the key.
  keys: List<K>,
  serials: List<Size>,
  children: Children<K, V>,
  tallies: List<Tally>,
  // Each child's entries.
  parts: ProofOnly<List<List<Entry<K, V>>>>,
  // The number of nodes on a path from here down to any leaf.
  pub readonly height: ProofOnly<Int>,
  // No entry or divider here or below has a higher serial number. A divider can outlive its entry.
  pub readonly newest: ProofOnly<Size>,
}
  claim @parts.size == @keys.size + 1 == @serials.size + 1
  claim @sums.weights == @parts.map(part => weight_of(part))
  claim @tallies.size == @parts.size and are_tallies(@tallies, @parts)
  claim every serial in @serials { serial <= @newest }
  claim match @children {
    :leaves(leaves) => @height == 2
      and identical(@parts, leaves.map(leaf => leaf.entries))
      and every part in @parts {
        every entry in part { entry.serial <= @newest }
      }
    :branches(branches) => @height > 2
      and identical(@parts, branches.map(branch => branch.entries()))
      and every branch in branches { branch.height == @height - 1 and branch.newest <= @newest }
  }

type Children<K: Owned, V: Owned> = leaves(List<Leaf<K, V>>) | branches(List<Branch<K, V>>)

const half = max_items / 2

// The list that the tree stands for.
pub spec fn Branch.entries(self) -> [Entry<K, V>] { joined(@parts) }

spec fn Branch.levels(self) -> Int { @height }

// What has to hold of a tree's root between two edits.
pub spec fn Branch.is_valid_root<K: Ordered + Owned, V: Owned>(self) -> Bool {
  @is_valid() and @size() < max_items and (@height == 2 or @size() > 1)
}

// Every divider is right, and the tree has the shape that's described above.
spec fn Branch.is_valid<K: Ordered + Owned, V: Owned>(self) -> Bool {
  @is_sorted() and are_balanced(@sizes())
}

// It's valid, apart from its own children's sizes.
spec fn Branch.is_sorted<K: Ordered + Owned, V: Owned>(self) -> Bool {
  @has_valid_children() and are_divided(@parts, @keys, @serials) and has_no_gaps(@parts)
}

spec fn Branch.has_valid_children<K: Ordered + Owned, V: Owned>(self) -> Bool {
  match @children {
    :leaves(leaves) => every leaf in leaves { leaf.is_valid() }
    :branches(branches) => every branch in branches { branch.is_valid() }
  }
}

// The number of entries or children that each child has.
spec fn Branch.sizes(self) -> [Int] {
  match @children {
    :leaves(leaves) => leaves.map(leaf => Int(leaf.size))
    :branches(branches) => branches.map(branch => branch.keys.size + 1)
  }
}

// No node is full, and no two neighbors would fit in half a node.
spec fn are_balanced(sizes: [Int]) -> Bool {
  (every size in sizes { size < max_items })
    and every at in 1..sizes.size { sizes[at - 1] + sizes[at] > half }
}

// They're balanced, except that this one may be full, or fit with a neighbor.
spec fn are_balanced_but_for(sizes: [Int], child: Int) -> Bool {
  (every at, size in sizes { at == child or size < max_items })
    and every at in 1..sizes.size { child <= at <= child + 1 or sizes[at - 1] + sizes[at] > half }
}

// An edit has left these entries, and hasn't changed the branch's height.
spec fn Branch.is_edit_of(self, before: Branch<K, V>, entries: [Entry<K, V>]) -> Bool {
  identical(@entries(), entries) and @height == before.height and @newest == before.newest
}

// The depth is logarithmic: it takes eight times the entries to get one level deeper.
pub spec fn is_shallow(height: Int, size: Int) -> Bool {
  height <= 2 or fewest_entries(height) <= size
}

pub spec fn fewest_entries(height: Int) -> Int {
  decreases height
  claim result >= 2

  if height <= 1 { 2 } else { 8 * fewest_entries(height - 1) }
}

// Returns an empty tree, which is the only one that has an empty leaf.
pub fn Branch.new<K: Ordered + Owned, V: Owned>() -> Branch<K, V> {
  claim result.is_valid_root() and result.entries().size == 0 and result.newest == 0

  tree = Branch<K, V> {
    sums: Sums.single(0),
    keys: [],
    serials: [],
    children: :leaves([Leaf.new()]),
    tallies: [Tally {}],
    parts: proof_only([[]]),
    height: proof_only(2),
    newest: proof_only(0),
  }

  proof empty_leaf_is_valid<K, V>()
  tree
}

// The number of children.
fn Branch.size(self) -> Size { @keys.size + 1 }

pub fn Branch.total_weight(self) -> Weight {
  claim result == weight_of(@entries())
  claim never panics

  proof subtotals_add_up(self, @parts.size)
  @sums.total()
}

// Counts the entries in the children before this one.
fn Branch.tally_before(self, end: Size) -> Tally {
  proved require end <= @size()
  claim result.is_of(joined(@parts[..end]))
  claim never panics

  var total = Tally {}
  for at in 0..end {
    invariant total.is_of(joined(@parts[..at]))

    proof child_is_tallied(self, at)
    total = total.plus(@tallies[at])
  }

  total
}

internal fn Branch.get<K: Ordered + Owned, V: Owned>(self, id: Id<K>) -> read Entry<K, V>? {
  spec index = index_of(@entries(), id)

  from self
  proved require @is_valid()
  claim if result is some(entry) {
    index < @entries().size and identical(entry, @entries()[index])
  } else {
    index == @entries().size
  }

  claim never panics except ["deep recursion"]
  decreases @levels()

  at = @child_with(id)
  proof joined_around(@parts, at)
  match @children {
    :leaves(leaves) => leaves[at].entry(try leaves[at].lane_of(id))
    :branches(branches) => branches[at].get(id)
  }
}

// A binary search would wait for one cache line after another.
fn Branch.prefetch_keys(self) {
  for at in 0..lanes by 8 { @keys.prefetch(at) }
}

// Returns the child that a new entry with this key would go in, and starts to load it.
inline fn Branch.child_after<K: Ordered + Owned, V: Owned>(self, key: K) -> Lane {
  claim result < @size()
  claim if are_sorted(@keys) {
    every d, divider in @keys { (divider <= key) == (d < result) }
  }

  claim never panics

  at = Edge.after(key).place_in(@keys)
  match @children {
    :leaves(leaves) => leaves.prefetch(at)
    :branches(branches) => branches[at].prefetch_keys()
  }

  at
}

// Returns the child that an entry with this id would be in.
inline fn Branch.child_with<K: Ordered + Owned, V: Owned>(self, id: Id<K>) -> Lane {
  proved require are_divided(@parts, @keys, @serials) and has_no_gaps(@parts)
  claim result < @size()
  claim index_of(@entries(), id)
    == if index_of(@parts[result], id) < @parts[result].size {
      joined(@parts[..result]).size + index_of(@parts[result], id)
    } else {
      @entries().size
    }

  claim never panics

  at = @child_for(id)
  proof dividers.id_is_in_part(@parts, @keys, @serials, id, at)
  at
}

// The same, for a caller that needn't know that the dividers are right.
inline fn Branch.child_for<K: Ordered + Owned, V: Owned>(self, id: Id<K>) -> Lane {
  spec is_divided = are_divided(@parts, @keys, @serials) and has_no_gaps(@parts)

  claim result < @size()
  claim if is_divided { dividers.lead_to(@keys, @serials, id, result) }
  claim never panics

  proof if is_divided { dividers.dividers_are_in_order(@parts, @keys, @serials) }
  end = @child_after(id.key)
  if end == 0 or @keys[end - 1] != id.key { return end }
  start = Edge.before(id.key).place_in(@keys[..end])
  start + @serials[start..end].partition_point(serial => serial <= id.serial)
}

// The entry is newer than any that the tree has had, and it fits in the count and the total.
pub spec fn Branch.can_take(self, entry: Entry<K, V>) -> Bool {
  @newest <= entry.serial
    and (every other in @entries() { other.serial < entry.serial })
    and @entries().size < Size.largest()
    and weight_of(@entries()) + entry.weight <= Int.max_value()
}

// Adds an entry to the tree whose root this is.
internal fn Branch.add<K: Ordered + Copy + Owned, V: Owned>(edit self, take entry: Entry<K, V>) {
  proved require @is_valid_root() and @can_take(entry)
  claim @is_valid_root() and @newest == entry.serial
  claim identical(@entries(), with_entry((old self).entries(), entry))
  claim never panics except ["deep recursion"]

  proof valid_tree_is_shallow(self)
  proof entries_are_in_order(self)

  // A log's entries nearly always go last, and then there's nothing to search for.
  is_last = @last_leaf().would_end_with(entry.key)
  @add_below(entry, is_last)
  if @size() < max_items { return }

  child = replace(edit self, Branch.new())
  self = Branch {
    sums: Sums.single(child.total_weight()),
    tallies: [child.tally_before(child.size())],
    parts: proof_only([child.entries()]),
    height: proof_only(child.height + 1),
    newest: child.newest,
    keys: [],
    serials: [],
    children: :branches([child]),
  }

  @split_child(0, is_last)
}

fn Branch.last_leaf<K: Ordered + Owned, V: Owned>(self) -> read Leaf<K, V> {
  proved require @is_valid()
  claim result.is_valid() and identical(result.entries.last(), @entries().last())
  claim never panics

  var branch: read Branch<K, V> = self
  loop {
    invariant branch.is_valid() and identical(branch.entries().last(), @entries().last())
    decreases branch.levels()

    proof joined_around(branch.parts, branch.size() - 1)
    match branch.children {
      :branches(branches) => branch = branches[branches.size - 1]
      :leaves(leaves) => return leaves[leaves.size - 1]
    }
  }
}

fn Branch.add_below<K: Ordered + Copy + Owned, V: Owned>(
  edit self,
  take entry: Entry<K, V>,
  is_last: Bool,
) {
  spec before = old self
  spec added = old entry

  proved require @is_valid() and @size() < max_items and @can_take(added)
  proved require if is_last {
    every other in @entries() { other.key <= added.key }
  }

  claim @is_valid() and identical(@entries(), with_entry(before.entries(), added))
  claim @height == before.height and @newest == added.serial and @size() >= before.size()
  claim never panics except ["deep recursion"]
  decreases @levels()

  proof dividers.dividers_are_in_order(@parts, @keys, @serials)
  at = if is_last { @size() - 1 } else { @child_after(entry.key) }
  proof {
    if is_last { last_key_is_highest(self, added.key) }
    child_is_part(self, at)
    dividers.divided_with_entry(@parts, @keys, @serials, at, added)
    entry_adds_weight(@parts[at], added)
    tallies_with_entry(self, at, added)
    prove every other in @parts[at] {
      other.serial < added.serial and (not is_last or other.key <= added.key)
    }
  }

  @sums.add(at, entry.weight)
  @tallies[at] = @tallies[at].plus(Tally.single(entry.weight))
  match edit @children {
    :leaves(leaves) => if is_last { leaves[at].push(entry) } else { leaves[at].add(entry) }
    :branches(branches) => branches[at].add_below(entry, is_last)
  }

  @parts = proof_only(@parts.with_item_at(at, with_entry(@parts[at], added)))
  @newest = proof_only(added.serial)
  prove @has_valid_children()
  prove identical(@sizes(), before.sizes().with_item_at(at, @sizes()[at]))
    and @sizes()[at] >= before.sizes()[at]
  if @child_size(at) == max_items { @split_child(at, is_last) }
}

// Entries that come in order, as a log's do, would never fill the first half of an even split. So
// if the newest entry is the last, the child stays all but full.
fn Branch.split_child<K: Ordered + Copy + Owned, V: Owned>(edit self, at: Lane, is_last: Bool) {
  spec before = old self

  proved require @is_sorted() and at < @size() < max_items and (not is_last or at == @size() - 1)
  proved require are_balanced_but_for(@sizes(), at) and @sizes()[at] == max_items
  claim @is_valid() and @is_edit_of(before, before.entries()) and @size() == before.size() + 1
  claim never panics

  proof children_have_items(self)
  front_size = if is_last { max_items - 1 } else { half }
  (first, front_weight, front_tally) = match edit @children {
    :leaves(leaves) => {
      rest = leaves[at].split_off(front_size)
      id = rest.entry(0).id()
      leaves.insert(at + 1, rest)
      proof weights_add_up(leaves[at])
      (id, leaves[at].sums.total(), leaves[at].tally_before(front_size))
    }
    :branches(branches) => {
      (id, rest) = branches[at].split_off(front_size)
      branches.insert(at + 1, rest)
      (id, branches[at].total_weight(), branches[at].tally_before(front_size))
    }
  }

  spec front = @children.entries(at)
  spec back = @children.entries(at + 1)
  proof {
    dividers.divided_after_split(@parts, @keys, @serials, at, front, back, first)
    joined_around(@parts, at)
    joined_after_split(@parts, at, front, back)
    tallies.tallies_after_split(@tallies, @parts, at, front, back, front_tally)
    prove weight_of(@parts[at]) == weight_of(front) + weight_of(back)
  }

  @sums.divide(at, front_weight)
  @tallies.insert(at + 1, @tallies[at].minus(front_tally))
  @tallies[at] = front_tally
  prove identical(
    @tallies,
    before.tallies[..at]
      + [front_tally, before.tallies[at].minus(front_tally)]
      + before.tallies[at + 1..],
  )
  @serials.insert(at, first.serial)
  @keys.insert(at, first.key)
  @parts = proof_only(with_part_split(@parts, at, front, back))
  prove @has_valid_children()
  prove identical(
    @sizes(),
    before.sizes()[..at] + [front_size, max_items - front_size] + before.sizes()[at + 1..],
  )
}

spec fn Children.entries(self, at: Int) -> [Entry<K, V>] {
  match self {
    :leaves(leaves) => if 0 <= at < leaves.size { leaves[at].entries } else { [] }
    :branches(branches) => if 0 <= at < branches.size { branches[at].entries() } else { [] }
  }
}

// Removes the children from `at` on, and returns them with the id that came before them.
fn Branch.split_off<K: Ordered + Owned, V: Owned>(edit self, at: Lane) -> (Id<K>, Branch<K, V>) {
  spec before = old self

  proved require @is_valid() and 0 < at < @size()
  claim @is_valid()
    and @size() == at
    and result.1.is_valid()
    and result.1.size() == before.size() - at
  claim @height == result.1.height == before.height and @newest == result.1.newest == before.newest
  claim identical(@entries() + result.1.entries(), before.entries())
  claim @entries().size > 0 and are_before(@entries(), result.0.key, result.0.serial)
  claim result.1.entries().size > 0
    and are_at_or_after(result.1.entries(), result.0.key, result.0.serial)
  claim result.0.serial <= @newest
  claim never panics

  proof {
    dividers.divided_after_cut(@parts, @keys, @serials, at)
    dividers.divider_has_sides(@parts, @keys, @serials, at - 1)
    joined_around(@parts[at..], 0)
    tallies.tallies_after_cut(@tallies, @parts, at)
  }

  children: Children<K, V> = match edit @children {
    :leaves(leaves) => :leaves(leaves.split_off(at))
    :branches(branches) => :branches(branches.split_off(at))
  }

  rest = Branch<K, V> {
    sums: @sums.split_off(at),
    keys: @keys.split_off(at),
    serials: @serials.split_off(at),
    children,
    tallies: @tallies.split_off(at),
    parts: proof_only(@parts[at..]),
    height: @height,
    newest: @newest,
  }

  @parts = proof_only(@parts[..at])
  divider = remove_divider(edit @keys, edit @serials, at - 1)
  prove @sizes() == before.sizes()[..at] and rest.sizes() == before.sizes()[at..]
  (divider, rest)
}

// Removes the id that's between this child and the next.
fn remove_divider<K: Owned>(edit keys: List<K>, edit serials: List<Size>, at: Lane) -> Id<K> {
  Id { key: keys.remove(at), serial: serials.remove(at) }
}

// The entry with this id is gone from the branch and is the result, or else nothing has changed.
pub spec fn Branch.is_without(
  self,
  before: Branch<K, V>,
  index: Int,
  removed: Entry<K, V>?,
) -> Bool {
  if removed is some(entry) {
    0 <= index < before.entries().size
      and identical(entry, before.entries()[index])
      and identical(@entries(), before.entries().without(index))
  } else {
    index == before.entries().size and identical(self, before)
  }
}

// Removes an entry from the tree whose root this is.
internal fn Branch.remove<K: Ordered + Copy + Owned, V: Owned>(
  edit self,
  id: Id<K>,
) -> Entry<K, V>? {
  spec before = old self

  proved require @is_valid_root()
  claim @is_valid_root() and @newest <= before.newest
  claim @is_without(before, index_of(before.entries(), id), result)
  claim never panics except ["deep recursion"]

  removed = try @remove_below(id)
  while @size() == 1 {
    invariant @is_valid() and @size() < max_items and @newest <= before.newest
    decreases @levels()

    :branches(branches) = edit @children else break
    child = branches.remove(0)
    self = child
  }

  removed
}

fn Branch.remove_below<K: Ordered + Copy + Owned, V: Owned>(edit self, id: Id<K>) -> Entry<K, V>? {
  spec before = old self

  proved require @is_valid()
  claim @is_valid() and @is_without(before, index_of(before.entries(), id), result)
  claim @height == before.height and @newest == before.newest and @size() <= before.size()
  claim never panics except ["deep recursion"]

  at = @child_with(id)
  spec index = index_of(@parts[at], id)
  proof child_is_part(self, at)
  proof children_have_items(self)
  proof if index < @parts[at].size { tallies_without_entry(self, at, index) }
  removed = match edit @children {
    :leaves(leaves) => leaves[at].remove(try leaves[at].lane_of(id))
    :branches(branches) => try branches[at].remove_below(id)
  }

  proof dividers.divided_without_entry(@parts, @keys, @serials, at, index)
  @sums.add(at, -removed.weight)
  @tallies[at] = @tallies[at].minus(Tally.single(removed.weight))
  @parts = proof_only(@parts.with_item_at(at, @parts[at].without(index)))
  prove @has_valid_children()
  prove identical(@sizes(), before.sizes().with_item_at(at, @sizes()[at]))
    and @sizes()[at] <= before.sizes()[at]
  prove are_balanced_but_for(@sizes(), at)
  proof children_have_items(self)
  if @child_size(at) >= half or @size() == 1 {
    // Without this step and the next, the claims take a much longer search.
    prove are_balanced(@sizes()) and has_no_gaps(@parts)
    return removed
  }

  if @is_child_empty(at) {
    @remove_child(at)

    // Its neighbors didn't fit with it, and so don't fit with each other.
    proof {
      prove identical(@sizes(), before.sizes().without(at))
      prove are_balanced(@sizes()) and has_no_gaps(@parts)
    }
  } else {
    @merge_around(at)
  }

  removed
}

fn Branch.child_size(self, at: Lane) -> Size {
  proved require at < @size()
  claim result == @sizes()[at]
  claim never panics

  match @children {
    :leaves(leaves) => leaves[at].size
    :branches(branches) => branches[at].size()
  }
}

fn Branch.is_child_empty<K: Ordered + Owned, V: Owned>(self, at: Lane) -> Bool {
  proved require @has_valid_children() and at < @size()
  claim result == (@parts[at].size == 0)
  claim never panics except ["deep recursion"]
  decreases @levels()

  match @children {
    :leaves(leaves) => leaves[at].size == 0
    :branches(branches) => branches[at].size() == 1 and branches[at].is_child_empty(0)
  }
}

fn Branch.remove_child<K: Ordered + Owned, V: Owned>(edit self, at: Lane) {
  spec before = old self

  proved require @has_valid_children() and are_divided(@parts, @keys, @serials)
  proved require at < @size() and @size() > 1 and @parts[at].size == 0
  claim @has_valid_children() and are_divided(@parts, @keys, @serials)
  claim identical(@parts, before.parts.without(at)) and @sizes() == before.sizes().without(at)
  claim @is_edit_of(before, before.entries())
  claim never panics

  proof dividers.divided_after_merge(@parts, @keys, @serials, max(at - 1, 0))
  proof tallies.tallies_without_part(@tallies, @parts, at)
  match edit @children {
    :leaves(leaves) => { _ = leaves.remove(at) }
    :branches(branches) => { _ = branches.remove(at) }
  }

  @sums.remove(at)
  _ = @tallies.remove(at)
  _ = remove_divider(edit @keys, edit @serials, max(at - 1, 0))
  @parts = proof_only(@parts.without(at))
}

// Merges a child with its neighbors for as long as two fit in half a node.
fn Branch.merge_around<K: Ordered + Copy + Owned, V: Owned>(edit self, child: Lane) {
  spec before = old self

  proved require @is_sorted() and child < @size()
  proved require are_balanced_but_for(@sizes(), child) and @sizes()[child] < max_items
  claim @is_valid() and @is_edit_of(before, before.entries()) and @size() <= before.size()
  claim never panics except ["deep recursion"]
  claim terminates
  decreases (@levels(), 1)

  var at = child
  loop {
    // A merge keeps the entries, and can only leave the merged child fitting with a neighbor.
    invariant @is_sorted()
      and @is_edit_of(before, before.entries())
      and 0 <= at < @size() <= before.size()
    invariant are_balanced_but_for(@sizes(), at) and @sizes()[at] < max_items
    decreases @size()

    if at > 0 and @fits_with_next(at - 1) {
      at -= 1
    } else if at + 1 == @size() or not @fits_with_next(at) {
      return
    }

    // allow(deep-input): It only recurses a level down, and a tree has at most 19 levels.
    @merge_with_next(at)
  }
}

fn Branch.fits_with_next(self, at: Lane) -> Bool {
  proved require at + 1 < @size()
  claim result == (@sizes()[at] + @sizes()[at + 1] <= half)
  claim never panics

  @child_size(at) + @child_size(at + 1) <= half
}

fn Branch.merge_with_next<K: Ordered + Copy + Owned, V: Owned>(edit self, at: Lane) {
  spec before = old self

  proved require @is_sorted() and at + 1 < @size() and @fits_with_next(at)
  claim @is_sorted() and @is_edit_of(before, before.entries()) and @size() == before.size() - 1
  claim @sizes()[at] <= half
    and @sizes() == before.sizes().without(at + 1).with_item_at(at, @sizes()[at])
  claim never panics except ["deep recursion"]
  decreases (@levels(), 0)

  proof {
    dividers.divided_after_merge(@parts, @keys, @serials, at)
    dividers.divider_has_sides(@parts, @keys, @serials, at)
    neighbors_fit(self, at)
    tallies.tallies_after_merge(@tallies, @parts, at)
  }

  divider = remove_divider(edit @keys, edit @serials, at)
  @sums.join(at)
  next_tally = @tallies.remove(at + 1)
  @tallies[at] = @tallies[at].plus(next_tally)
  match edit @children {
    :leaves(leaves) => {
      next = leaves.remove(at + 1)
      proof dividers.sides_are_in_order(
        leaves[at].entries,
        next.entries,
        divider.key,
        divider.serial,
      )
      leaves[at].append(next)
    }
    :branches(branches) => {
      next = branches.remove(at + 1)
      branches[at].append(divider, next)
    }
  }

  @parts = proof_only(with_parts_merged(@parts, at))
  prove @has_valid_children()
}

// Adds the children of the branch that comes next.
fn Branch.append<K: Ordered + Copy + Owned, V: Owned>(
  edit self,
  take divider: Id<K>,
  take next: Branch<K, V>,
) {
  spec before = old self
  spec added = old next
  spec between = old divider

  proved require @is_valid() and added.is_valid() and added.height == @height
  proved require @size() + added.size() <= half
  proved require @entries().size > 0 and are_before(@entries(), between.key, between.serial)
  proved require added.entries().size > 0
    and are_at_or_after(added.entries(), between.key, between.serial)
  proved require weight_of(@entries()) + weight_of(added.entries()) <= Int.max_value()
  proved require @entries().size + added.entries().size <= Size.largest()
  claim @is_valid()
    and identical(@entries(), before.entries() + added.entries())
    and @size() <= half
  claim @height == before.height
    and @newest == max(between.serial, max(before.newest, added.newest))
  claim never panics except ["deep recursion"]
  decreases (@levels(), 2)

  proof {
    dividers.divided_after_append(
      @parts, @keys, @serials, divider, next.parts, next.keys, next.serials,
    )
    subtotals_add_up(self, @parts.size)
    subtotals_add_up(next, next.parts.size)
  }

  seam = @size()
  @sums.append(seam, next.sums, next.size())
  @tallies.append(next.tallies)
  @serials.push(divider.serial)
  @serials.append(next.serials)
  @keys.push(divider.key)
  @keys.append(next.keys)
  match take next.children {
    :leaves(more) => {
      :leaves(leaves) = edit @children else panic("neighbors are at the same depth")
      leaves.append(more)
    }
    :branches(more) => {
      :branches(branches) = edit @children else panic("neighbors are at the same depth")
      branches.append(more)
    }
  }

  @parts = proof_only(before.parts + added.parts)
  @newest = proof_only(max(between.serial, max(before.newest, added.newest)))
  prove @has_valid_children()
  prove @sizes() == before.sizes() + added.sizes()
  @merge_around(seam)
}

// Returns the weight that the entry had.
internal fn Branch.set_weight<K: Ordered + Owned, V: Owned>(
  edit self,
  id: Id<K>,
  weight: Weight,
) -> Weight? {
  spec before = old self
  spec entries = before.entries()
  spec index = index_of(entries, id)

  proved require @is_valid()
  proved require index == entries.size
    or weight_of(entries) - entries[index].weight + weight <= Int.max_value()
  claim @is_valid() and @size() == before.size()
  claim if result is some(previous) {
    index < entries.size
      and previous == entries[index].weight
      and @is_edit_of(before, entries.with_item_at(index, Entry { ..entries[index], weight }))
  } else {
    index == entries.size and identical(self, before)
  }

  claim never panics except ["deep recursion"]
  decreases @levels()

  at = @child_with(id)
  spec part = @parts[at]
  spec in_part = index_of(part, id)
  proof child_is_part(self, at)
  previous = match edit @children {
    :leaves(leaves) => leaves[at].set_weight(try leaves[at].lane_of(id), weight)
    :branches(branches) => try branches[at].set_weight(id, weight)
  }

  spec changed = Entry { ..part[in_part], weight }
  proof dividers.divided_with_change(@parts, @keys, @serials, at, in_part, changed)
  prove weight_of(part.with_item_at(in_part, changed)) == weight_of(part) + weight - previous
  @sums.add(at, weight - previous)
  proof tallies_with_change(before, at, in_part, changed)
  @tallies[at].pickable += Int(weight > 0) - Int(previous > 0)
  @parts = proof_only(@parts.with_item_at(at, part.with_item_at(in_part, changed)))
  prove @has_valid_children() and @sizes() == before.sizes()
  previous
}

// Returns the value that the entry had.
internal fn Branch.set_value<K: Ordered + Owned, V: Owned>(
  edit self,
  id: Id<K>,
  take value: V,
) -> V? {
  spec before = old self
  spec entries = before.entries()
  spec index = index_of(entries, id)

  proved require @is_valid()
  claim @is_valid() and @size() == before.size()
  claim if result is some(previous) {
    index < entries.size
      and identical(previous, entries[index].value)
      and @is_edit_of(before, entries.with_item_at(index, Entry { ..entries[index], value }))
  } else {
    index == entries.size and identical(self, before)
  }

  claim never panics except ["deep recursion"]
  decreases @levels()

  at = @child_with(id)
  spec part = @parts[at]
  spec in_part = index_of(part, id)
  proof child_is_part(self, at)
  previous = match edit @children {
    :leaves(leaves) => leaves[at].set_value(try leaves[at].lane_of(id), value)
    :branches(branches) => try branches[at].set_value(id, value)
  }

  spec changed = Entry { ..part[in_part], value: old value }
  proof dividers.divided_with_change(@parts, @keys, @serials, at, in_part, changed)
  prove weight_of(part.with_item_at(in_part, changed)) == weight_of(part)
  proof tallies_with_change(before, at, in_part, changed)
  @parts = proof_only(@parts.with_item_at(at, part.with_item_at(in_part, changed)))
  prove @has_valid_children() and @sizes() == before.sizes()
  previous
}

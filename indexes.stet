// The ways that a count or a page goes down the tree. An entry's *index* is the number of the
// tree's entries that come before it, which the tallies along its path add up to.

part of branch

// Counts all of its entries.
pub fn Branch.entry_count(self) -> Size {
  claim result == @entries().size
  claim never panics

  @tally_before(@size()).size
}

// Counts the entries before a Place's path.
internal fn Branch.count_before_path(self, path: i128) -> Size {
  proved require @height <= max_height and 0 <= path < path_count(@height)
  claim result == @index_at(path)
  claim never panics except ["deep recursion"]
  decreases @levels()

  step = @paths_per_child()
  proof paths_fit(@height)
  proof path_is_in_child(self, path)
  at = Int(path / step)
  proof if at < @size() { child_is_tallied(self, at) }
  if at >= @size() { return @tally_before(@size()).size }
  @tally_before(at).size + match @children {
    :leaves(leaves) => min(Int(path % step), leaves[at].size)
    :branches(branches) => branches[at].count_before_path(path % step)
  }
}

// Counts the entries before the one that holds a ticket.
internal fn Branch.count_before_holder(self, ticket: Int) -> Size {
  proved require 0 <= ticket < weight_of(@entries())
  claim result == holder(@entries(), ticket)
  claim never panics except ["deep recursion"]
  decreases @levels()

  (at, offset) = @child_holding(ticket)
  proof child_is_tallied(self, at)
  proof ticket_of_middle(joined(@parts[..at]), @parts[at], joined(@parts[at + 1..]), offset)
  @tally_before(at).size + match @children {
    :leaves(leaves) => leaves[at].lane_holding(offset)
    :branches(branches) => branches[at].count_before_holder(offset)
  }
}

// Returns the child that has an index, and the tally of those before it. The index that's just past
// the end goes to the last child.
fn Branch.child_at(self, index: Size) -> (Lane, Tally) {
  proved require index <= @entries().size
  claim result.0 < @parts.size and result.1.is_of(joined(@parts[..result.0]))
  claim 0 <= index - result.1.size <= @parts[result.0].size
  claim index == @entries().size or index - result.1.size < @parts[result.0].size
  claim never panics

  var before = Tally {}
  for at in 0..@size() - 1 {
    invariant before.is_of(joined(@parts[..at])) and before.size <= index

    proof child_is_tallied(self, at)
    through = before.plus(@tallies[at])
    if index < through.size { return (at, before) }
    before = through
  }

  proof child_is_tallied(self, @size() - 1)
  (@size() - 1, before)
}

// Returns the gap that's just before an entry. Where two paths lead there, this is the later one.
internal fn Branch.place_at(self, index: Size) -> Place {
  proved require @height <= max_height and index < @entries().size
  claim result.is_at(self, index)
  claim every path in 0..=path_count(@height) {
    (@index_at(path) <= index) == (path <= result.path)
  }

  claim never panics except ["deep recursion"]
  decreases @levels()

  (at, before) = @child_at(index)
  in_part = index - before.size
  proof {
    paths_fit(@height)
    child_is_tallied(self, at)
    child_is_part(self, at)
    weight_before_entry(self, at, in_part)
  }

  in_child = match @children {
    :leaves(leaves) => Place { path: in_part, ticket: leaves[at].sums.start(in_part) }
    :branches(branches) => branches[at].place_at(in_part)
  }

  proof path_through_child(self, at, in_child.path)
  proof later_paths_pass_entry(self, at, in_part, in_child.path)
  Place { path: at * @paths_per_child() + in_child.path, ticket: @sums.start(at) + in_child.ticket }
}

// Counts the entries before an index that have some weight.
internal fn Branch.pickable_before(self, index: Size) -> Size {
  proved require index <= @entries().size
  claim result == pickable_in(@entries()[..index])
  claim never panics except ["deep recursion"]
  decreases @levels()

  (at, before) = @child_at(index)
  proof child_is_tallied(self, at)
  prove identical(@entries()[..index], joined(@parts[..at]) + @parts[at][..index - before.size])
  before.pickable + match @children {
    :leaves(leaves) => leaves[at].tally_before(index - before.size).pickable
    :branches(branches) => branches[at].pickable_before(index - before.size)
  }
}

// Returns the leaf that has an index, and that entry's lane in it.
internal fn Branch.leaf_at(self, index: Size) -> (read Leaf<K, V>, Lane) {
  from self
  proved require index < @entries().size
  claim result.1 < result.0.size and is_part_of(result.0.entries, @entries(), index - result.1)
  claim never panics except ["deep recursion"]
  decreases @levels()

  (at, before) = @child_at(index)
  proof child_is_tallied(self, at)
  match @children {
    :leaves(leaves) => (leaves[at], index - before.size)
    :branches(branches) => branches[at].leaf_at(index - before.size)
  }
}

// Returns the index of the entry with this id, or the gap where it would be.
pub fn Branch.segment_of<K: Ordered + Owned, V: Owned>(self, id: Id<K>) -> Segment {
  claim result.fits(@entries().size)
  claim if @is_valid() { result.is_of(id, @entries()) }
  claim never panics except ["deep recursion"]
  decreases @levels()

  at = @child_for(id)
  in_child = match @children {
    :leaves(leaves) => leaves[at].segment_of(id)
    :branches(branches) => branches[at].segment_of(id)
  }

  proof child_is_tallied(self, at)
  proof if @is_valid() { dividers.id_is_beside_part(@parts, @keys, @serials, id, at) }
  in_child.moved_by(@tally_before(at).size)
}

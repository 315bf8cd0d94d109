// The ways that a query goes down the tree, which are by an edge, by a ticket and by an id.

part of branch

// A gap between two entries, and the number of tickets before it. The path has a digit in base 64
// for the way that's taken at each node, so an earlier gap has a lower path. An i128 has room for
// 21 levels, which would take more entries than a Size can count.
pub data Place { path: i128, ticket: Weight }

// The place is the gap that has `index` of the tree's entries before it.
pub spec fn Place.is_at<K: Owned, V: Owned>(self, tree: Branch<K, V>, index: Int) -> Bool {
  0 <= @path < path_count(tree.height)
    and tree.index_at(@path) == index
    and @ticket == weight_of(tree.entries()[..index])
}

// A search for an edge that has got as far as the start of its leaf.
pub type Search<K: Owned, V: Owned> { edge: Edge<K>, leaf: read Leaf<K, V>, start: Place }

// Finishing the search will give the place that has `index` of the tree's entries before it.
pub spec fn Search.leads_to<K: Ordered + Owned, V: Owned>(
  self,
  tree: Branch<K, V>,
  index: Int,
) -> Bool {
  lane = @edge.index_in(@leaf.entries)
  @can_finish()
    and @start.path + lane < path_count(tree.height)
    and tree.index_at(@start.path + lane) == index
    and @start.ticket + weight_of(@leaf.entries[..lane]) == weight_of(tree.entries()[..index])
}

pub spec fn Search.can_finish<K: Ordered + Owned, V: Owned>(self) -> Bool {
  @leaf.is_valid()
    and 0 <= @start.path < 1 << 120
    and @start.ticket + weight_of(@leaf.entries) <= Int.max_value()
}

internal fn Branch.search<K: Ordered + Owned, V: Owned>(self, take edge: Edge<K>) -> Search<K, V> {
  spec all = @entries()
  spec index = (old edge).index_in(all)

  proved require @is_valid_root() and @height <= max_height
  claim result.leads_to(self, index)
  claim never panics
  claim terminates

  proof child_is_part(self, 0)
  spec var skipped: List<Entry<K, V>> = []
  var branch: read Branch<K, V> = self, path: i128 = 0, ticket = 0
  loop {
    invariant branch.is_valid() and branch.height <= @height
    invariant (skipped + branch.entries()).is_prefix_of(all) and ticket == weight_of(skipped)
    invariant index == skipped.size + edge.index_in(branch.entries())
    invariant 0 <= path <= path_count(@height - branch.height + 1) - lanes

    // The digits so far begin every path that goes through this branch.
    invariant @has_paths_of(branch, path * path_count(branch.height - 1), skipped.size)
    decreases branch.levels()

    proof dividers.dividers_are_in_order(branch.parts, branch.keys, branch.serials)
    at = edge.place_in(branch.keys)
    proof {
      dividers.edge_is_in_part(branch.parts, branch.keys, branch.serials, edge, at)
      child_is_part(branch, at)
      paths_fit(@height - branch.height + 2)
      path_goes_to_child(self, branch, path, skipped.size, at)
      prefix_of_prefix(
        skipped,
        joined(branch.parts[..at]),
        branch.parts[at],
        joined(branch.parts[at + 1..]),
        all,
      )
    }

    spec skipped = skipped + joined(branch.parts[..at])
    path = (path + at) * lanes
    ticket += branch.sums.start(at)
    match branch.children {
      :branches(branches) => {
        branch = branches[at]
        branch.prefetch_keys()
      }
      :leaves(leaves) => {
        spec lane = edge.index_in(branch.parts[at])
        prove @index_at(path + lane) == index
        prove identical(all[..index], skipped + branch.parts[at][..lane])
        return Search { edge, leaf: leaves[at], start: Place { path, ticket } }
      }
    }
  }
}

pub fn Search.prefetch_leaf(self) { @leaf.prefetch_for_search() }

internal fn Search.prefetch_keys<K: Ordered + Owned, V: Owned>(self) {
  proved require @can_finish()
  claim never panics

  @leaf.prefetch_keys(@edge)
}

internal fn Search.finish<K: Ordered + Owned, V: Owned>(self) -> Place {
  spec index = @edge.index_in(@leaf.entries)

  proved require @can_finish()
  claim result.path == @start.path + index
  claim result.ticket == @start.ticket + weight_of(@leaf.entries[..index])
  claim never panics

  proof weights_add_up(@leaf)
  lane = @leaf.place_of(@edge)
  Place { path: @start.path + lane, ticket: @start.ticket + @leaf.sums.start(lane) }
}

fn Branch.paths_per_child(self) -> i128 {
  proved require @height <= max_height
  claim result == path_count(@height - 1)
  claim never panics except ["deep recursion"]
  decreases @levels()

  proof paths_fit(@height)
  if @children is :branches(branches) { lanes * branches[0].paths_per_child() } else { lanes }
}

// The leaf that holds a ticket, and the ticket's number within that leaf.
pub data Holder<K: Owned, V: Owned> { leaf: read Leaf<K, V>, offset: Int }

pub spec fn Holder.is_for(self, entries: [Entry<K, V>], ticket: Int) -> Bool {
  is_within(@leaf.entries, @offset, entries, ticket)
}

// A ticket of all the entries has the number `offset` in some of them.
spec fn is_within<K, V>(part: [Entry<K, V>], offset: Int, all: [Entry<K, V>], ticket: Int) -> Bool {
  0 <= offset < weight_of(part) and has_tickets_from(part, all, ticket - offset)
}

// Returns the child that holds a ticket, and the ticket's number within that child.
inline fn Branch.child_holding(self, offset: Int) -> (Lane, Int) {
  proved require 0 <= offset < weight_of(@entries())
  claim result.0 < @parts.size and 0 <= result.1 < weight_of(@parts[result.0])
  claim result.1 == offset - weight_of(joined(@parts[..result.0]))
  claim never panics

  proof child_is_part(self, 0)
  at = @sums.holder(offset)
  (at, offset - @sums.start(at))
}

proof fn child_has_tickets<K: Owned, V: Owned>(
  branch: Branch<K, V>,
  at: Int,
  all: [Entry<K, V>],
  start: Int,
) {
  spec front = joined(branch.parts[..at])

  require 0 <= at < branch.parts.size, has_tickets_from(branch.entries(), all, start)

  claim has_tickets_from(branch.parts[at], all, start + weight_of(front))

  middle_has_tickets(front, branch.parts[at], joined(branch.parts[at + 1..]), all, start)
}

internal fn Branch.leaf_with(self, ticket: Int) -> Holder<K, V> {
  proved require 0 <= ticket < weight_of(@entries())
  claim result.is_for(@entries(), ticket)
  claim never panics
  claim terminates

  var branch: read Branch<K, V> = self, offset = ticket
  loop {
    // The ticket is the branch's ticket number `offset`.
    invariant is_within(branch.entries(), offset, @entries(), ticket)
    decreases branch.levels()

    (at, rest) = branch.child_holding(offset)
    proof child_has_tickets(branch, at, @entries(), ticket - offset)
    offset = rest
    match branch.children {
      :branches(branches) => branch = branches[at]
      :leaves(leaves) => return Holder { leaf: leaves[at], offset }
    }
  }
}

// The number of tickets that go down the tree side by side.
pub const group_size = 8

// Does what `leaf_with` does for each of a few tickets. They go down a level at a time, so that
// their waits for a branch overlap.
internal inline fn Branch.leaves_with(self, tickets: [Int], edit out: List<Holder<K, V>>) {
  spec all = @entries()
  spec known = (old out).size

  from self
  require 0 < tickets.size <= group_size
  proved require every ticket in tickets { 0 <= ticket < weight_of(all) }
  claim out.size == known + tickets.size and every k in 0..known { identical(out[k], (old out)[k]) }
  claim every k in known..out.size { out[k].is_for(all, tickets[k - known]) }
  claim never panics
  claim terminates

  var branches: [read Branch<K, V>; group_size] = [self; group_size], offsets = [0; group_size]
  for n, ticket in tickets {
    invariant every k in 0..n { offsets[k] == tickets[k] }

    offsets[n] = ticket
  }

  while branches[0].children is :branches(_) {
    invariant every k, ticket in tickets {
      branches[k].height == branches[0].height
        and is_within(branches[k].entries(), offsets[k], all, ticket)
    }

    decreases branches[0].levels()

    spec height = branches[0].height
    for n in 0..tickets.size {
      invariant every k, ticket in tickets {
        branches[k].height == height - Int(k < n)
          and is_within(branches[k].entries(), offsets[k], all, ticket)
      }

      branch = branches[n]
      :branches(children) = branch.children else panic("all the leaves are at the same depth")
      (at, rest) = branch.child_holding(offsets[n])
      proof child_has_tickets(branch, at, all, tickets[n] - offsets[n])
      offsets[n] = rest
      branches[n] = children[at]
    }
  }

  for n in 0..tickets.size {
    branch = branches[n]
    :leaves(leaves) = branch.children else panic("all the leaves are at the same depth")
    (at, offset) = branch.child_holding(offsets[n])
    proof child_has_tickets(branch, at, all, tickets[n] - offsets[n])
    out.push(Holder { leaf: leaves[at], offset })
  }
}

// Returns the first ticket of the entry with this id, or none if that's gone or weighs nothing.
internal fn Branch.first_ticket_of<K: Ordered + Owned, V: Owned>(self, id: Id<K>) -> Weight? {
  spec index = index_of(@entries(), id)

  proved require @is_valid()
  claim (result is not none) == (index < @entries().size and @entries()[index].weight > 0)
  claim if result is some(ticket) { ticket == weight_of(@entries()[..index]) }
  claim never panics except ["deep recursion"]
  decreases @levels()

  at = @child_with(id)
  proof child_is_part(self, at)
  proof weight_before_entry(self, at, index_of(@parts[at], id))
  in_child = match @children {
    :leaves(leaves) => try leaves[at].first_ticket_of(id)
    :branches(branches) => try branches[at].first_ticket_of(id)
  }

  @sums.start(at) + in_child
}

internal fn Branch.first_after<K: Ordered + Owned, V: Owned>(
  self,
  edge: Edge<K>,
) -> read Entry<K, V>? {
  spec index = edge.index_in(@entries())

  from self
  proved require @is_valid()
  claim if result is some(entry) {
    index < @entries().size and identical(entry, @entries()[index])
  } else {
    index == @entries().size
  }

  claim never panics except ["deep recursion"]
  decreases @levels()

  // If it isn't in the edge's own child, it's the first entry of the next.
  proof dividers.dividers_are_in_order(@parts, @keys, @serials)
  first = edge.place_in(@keys)
  proof dividers.edge_is_in_part(@parts, @keys, @serials, edge, first)
  for at in first..@size() {
    invariant every entry in joined(@parts[..at]) { edge.follows(entry.key) }

    proof joined_around(@parts, at)
    proof if edge.index_in(@parts[at]) < @parts[at].size {
      dividers.edge_is_in_middle(joined(@parts[..at]), @parts[at], joined(@parts[at + 1..]), edge)
    }

    match @children {
      :branches(branches) => if branches[at].first_after(edge) is some(entry) { return entry }
      :leaves(leaves) => {
        lane = leaves[at].place_of(edge)
        if lane < leaves[at].size { return leaves[at].entry(lane) }
      }
    }
  }

  none
}

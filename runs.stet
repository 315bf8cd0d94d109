// Some of a collection's tickets, numbered afresh from 0.
//
// The tickets of the entries in a range are all in a row, which is called a run. Leaving out an
// entry, or the gap between two ranges, cuts a run in two. The runs are in a small B+ tree, so each
// call takes logarithmic time however many there are.

import ./entry { Weight }
import ./sums { Lane, Sums }

// Most pools have few runs, and each draw without replacement rewrites a whole node.
const lanes = 16
const max_items = lanes - 1

// A node has either runs or parts, and its sums are of their lengths.
pub type Runs {
  sums: Sums<lanes>,
  size: Size,
  // For each run, the number that its first ticket has in the collection.
  origins: [Int; lanes],
  parts: List<Runs>,
}

// Returns the collection's tickets from `start` up to but not including `end`.
pub fn Runs.new(start: Int, end: Int) -> Runs {
  Runs { sums: Sums.single(end - start), size: 1, origins: [start; lanes], parts: [] }
}

// Returns the number that a ticket has in the collection.
pub inline fn Runs.origin_of(self, ticket: Int) -> Int {
  var node: read Runs = self, offset = ticket
  loop {
    at = node.sums.holder(offset)
    offset -= node.sums.start(at)
    if node.parts.is_empty() { return node.origins[at] + offset }
    node = node.parts[at]
  }
}

// Leaves out `count` tickets from `first` on, which have to be in one run.
pub fn Runs.remove(edit self, first: Int, count: Weight) {
  if count == 0 { return }
  @remove_below(first, count)
  if @size < max_items { return }

  part = replace(edit self, Runs.new(0, @sums.total()))
  @parts.push(part)
  @split_part(0)
}

fn Runs.remove_below(edit self, first: Int, count: Weight) {
  at = @sums.holder(first)
  offset = first - @sums.start(at)
  if @parts.is_empty() {
    @sums.divide(at, offset, count)
    @size += 1
    insert_after(edit @origins, at, @origins[at] + offset + count)
  } else {
    @sums.add(at, -count)
    @parts[at].remove_below(offset, count)
    if @parts[at].size == max_items { @split_part(at) }
  }
}

fn Runs.split_part(edit self, at: Lane) {
  kept = max_items / 2
  edit part = @parts[at]
  var rest = Runs {
    sums: part.sums.split_off(kept),
    size: part.size - kept,
    origins: part.origins,
    parts: if part.parts.is_empty() { [] } else { part.parts.split_off(kept) },
  }

  rest.origins.copy_items(kept, 0, rest.size)
  part.size = kept

  @sums.divide(at, part.sums.total())
  @size += 1
  @parts.insert(at + 1, rest)
}

simd fn insert_after(edit origins: [Int; lanes], at: Lane, origin: Int) {
  before = origins
  for k in 0..lanes {
    origins[k] = if k > at { before[max(k - 1, 0)] } else { before[k] }
  }

  origins[at + 1] = origin
}

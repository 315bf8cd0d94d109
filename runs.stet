// Some of a collection's tickets, numbered afresh from 0.
//
// The tickets of the entries in a range are all in a row, which is called a run. Leaving out an
// entry, or the gap between two ranges, cuts a run in two. The runs are in a small B+ tree, so each
// call takes logarithmic time however many there are.

part proofs/runs

import ./entry { Weight }
import ./sums { Lane, Sums }
import ./proofs/parts { is_part_of, joined, joined_around, joined_with_part, with_part_split }

// Most pools have few runs, and each draw without replacement rewrites a whole node.
const lanes = 16
const max_items = lanes - 1
const half = max_items / 2

// The collection's tickets from `start` up to but not including `end`.
pub data Run { start: Int, end: Int }

// A node has either runs or parts, and its sums are of their lengths.
pub type Runs {
  sums: Sums<lanes>,
  size: Size,
  // For each run or part, the number that its first ticket has in the collection.
  origins: [Int; lanes],
  parts: List<Runs>,
  // The numbers that each run's or part's tickets have in the collection.
  pieces: ProofOnly<List<List<Int>>>,
}
  claim 0 < @size == @pieces.size
  claim @sums.weights == @pieces.map(piece => piece.size)
  claim are_separate(@pieces)
  claim if @parts.size == 0 {
    every at, piece in @pieces { at < lanes and is_run(piece, @origins[at]) }
  } else {
    @pieces == @parts.map(part => part.tickets())
  }
  claim start_at(@pieces, @origins)
  claim every part in @parts {
    part.size >= half and part.height() == @height() - 1 and part.has_no_full_part()
  }

// The number that each of its tickets has in the collection.
pub spec fn Runs.tickets(self) -> [Int] { joined(@pieces) }

// The number of nodes on a path from here down to any run.
pub spec fn Runs.height(self) -> Int {
  claim result >= 1

  if @parts.size > 0 { 1 + @parts[0].height() } else { 1 }
}

// The number of runs, including any that have no tickets left.
pub spec fn Runs.run_count(self) -> Int {
  if @parts.size == 0 { @size } else { @parts.sum(part => part.run_count()) }
}

// What has to hold of the top node between two removals.
pub spec fn Runs.has_room(self) -> Bool { @size < max_items and @has_no_full_part() }

spec fn Runs.has_no_full_part(self) -> Bool {
  every part in @parts { part.size < max_items }
}

pub spec fn is_run(tickets: [Int], origin: Int) -> Bool {
  0 <= origin <= Int.max_value() - tickets.size
    and every k, ticket in tickets { ticket == origin + k }
}

// A piece that has no tickets left can have any origin.
spec fn start_at(pieces: [List<Int>], origins: [Int]) -> Bool {
  pieces.size <= origins.size
    and every at, piece in pieces { piece.size == 0 or piece[0] == origins[at] }
}

// At least one ticket was left out between any two pieces, so no run of tickets spans both.
spec fn are_separate(pieces: [List<Int>]) -> Bool {
  opaque

  every j in 0..pieces.size {
    every i in 0..j { are_apart(pieces[i], pieces[j]) }
  }
}

spec fn are_apart(earlier: [Int], later: [Int]) -> Bool {
  every low in earlier {
    every high in later { low + 1 < high }
  }
}

// It has `count` tickets from `first` on, whose numbers in the collection are all in a row.
pub spec fn has_run(tickets: [Int], first: Int, count: Int) -> Bool {
  0 <= first <= first + count <= tickets.size
    and every k in first..first + count { tickets[k] == tickets[first] + k - first }
}

pub spec fn without_run(tickets: [Int], first: Int, count: Int) -> [Int] {
  require 0 <= first <= first + count <= tickets.size

  tickets[..first] + tickets[first + count..]
}

// Returns the collection's tickets from `start` up to but not including `end`.
internal fn Runs.new(start: Int, end: Int) -> Runs {
  proved require 0 <= start <= end
  claim result.tickets() == range_list(start, end) and result.has_room() and result.run_count() == 1
  claim never panics

  Runs {
    sums: Sums.single(end - start),
    size: 1,
    origins: [start; lanes],
    parts: [],
    pieces: proof_only([range_list(start, end)]),
  }
}

// Returns the number that a ticket has in the collection. Every draw calls this, so it doesn't also
// work out where the run ends, as `run_from` does.
internal inline fn Runs.origin_of(self, ticket: Int) -> Int {
  proved require 0 <= ticket < @tickets().size
  claim result == @tickets()[ticket]
  claim never panics
  claim terminates

  var node: read Runs = self, offset = ticket
  loop {
    invariant 0 <= offset < node.tickets().size and node.tickets()[offset] == @tickets()[ticket]
    decreases node.height()

    proof piece_is_part(node, 0)
    at = node.sums.holder(offset)
    proof piece_is_part(node, at)
    offset -= node.sums.start(at)
    if node.parts.is_empty() { return node.origins[at] + offset }
    node = node.parts[at]
  }
}

// Counts the tickets whose numbers in the collection are below `origin`, and says whether the next
// ticket has that very number.
internal fn Runs.search(self, origin: Weight) -> (Weight, Bool) {
  claim result.0 + Int(result.1) <= @tickets().size
  claim every ticket, number in @tickets() { (number < origin) == (ticket < result.0) }
  claim every ticket, number in @tickets() {
    (number == origin) == (result.1 and ticket == result.0)
  }

  claim never panics except ["deep recursion"]
  decreases @height()

  for at in reverse 0..@size {
    // The pieces that have been passed over are empty, or start too late to have it.
    invariant every piece in @pieces[at..] { piece.size == 0 or piece[0] > origin }

    proof piece_is_part(self, at)
    if @origins[at] > origin or @sums.weight(at) == 0 { continue }

    proof origin_is_in_piece(self, at, origin)
    (below, is_found) = if @parts.is_empty() {
      offset = origin - @origins[at]
      (min(offset, @sums.weight(at)), offset < @sums.weight(at))
    } else {
      @parts[at].search(origin)
    }

    return (@sums.start(at) + below, is_found)
  }

  proof origin_is_in_piece(self, -1, origin)
  (0, false)
}

// Returns the ticket that has this number in the collection, or none if that was left out.
internal fn Runs.ticket_of(self, origin: Weight) -> Weight? {
  claim if result is some(ticket) { ticket < @tickets().size }
  claim every ticket, number in @tickets() { (number == origin) == (result == ticket) }
  claim never panics except ["deep recursion"]

  (ticket, is_found) = @search(origin)
  if is_found { ticket } else { none }
}

// Returns the rest of a ticket's run, from that ticket on.
internal inline fn Runs.run_from(self, ticket: Int) -> Run {
  proved require 0 <= ticket < @tickets().size
  claim 0 <= result.start == @tickets()[ticket] and result.start < result.end
  claim has_run(@tickets(), ticket, result.end - result.start)
  claim not has_run(@tickets(), ticket, result.end - result.start + 1)
  claim never panics
  claim terminates

  var node: read Runs = self, offset = ticket
  loop {
    invariant 0 <= offset < node.tickets().size
    invariant ends_with_a_run(node.tickets(), @tickets(), ticket - offset)
    decreases node.height()

    proof piece_is_part(node, 0)
    at = node.sums.holder(offset)
    proof piece_is_part(node, at)
    proof piece_ends_with_a_run(node.pieces, at, @tickets(), ticket - offset)
    offset -= node.sums.start(at)
    if node.parts.is_empty() {
      return Run { start: node.origins[at] + offset, end: node.origins[at] + node.sums.weight(at) }
    }

    node = node.parts[at]
  }
}

// Leaves out `count` tickets from `first` on.
internal fn Runs.remove(edit self, first: Int, count: Weight) {
  proved require @has_room() and has_run(@tickets(), first, count)
  claim @has_room() and @tickets() == without_run((old self).tickets(), first, count)
  claim @run_count() == (old self).run_count() + Int(count > 0)
  claim never panics except ["deep recursion"]
  claim terminates

  if count == 0 { return }
  @remove_below(first, count)
  if @size < max_items { return }

  spec all = @tickets()
  proof piece_is_part(self, 0)
  part = replace(edit self, Runs.new(0, @sums.total()))
  @origins[0] = part.first_origin()
  @parts.push(part)
  @pieces = proof_only([all])
  proof one_piece_is_separate(all)
  prove @tickets() == all
  @split_part(0)
}

fn Runs.remove_below(edit self, first: Int, count: Weight) {
  spec before = old self

  proved require @has_room() and has_run(@tickets(), first, count) and count > 0
  claim @has_no_full_part() and @tickets() == without_run(before.tickets(), first, count)
  claim @size >= before.size and @height() == before.height()
  claim @run_count() == before.run_count() + 1
  claim never panics except ["deep recursion"]
  claim terminates
  decreases @height()

  proof piece_is_part(self, 0)
  at = @sums.holder(first)
  offset = first - @sums.start(at)
  spec piece = @pieces[at]
  proof piece_is_part(self, at)
  proof run_is_in_piece(@pieces, at, offset, count)
  if @parts.is_empty() {
    proof pieces_after_split(@pieces, at, piece[..offset], piece[offset + count..])
    @sums.divide(at, offset, count)
    @size += 1
    insert_after(edit @origins, at, @origins[at] + offset + count)
    @pieces = proof_only(with_part_split(@pieces, at, piece[..offset], piece[offset + count..]))
  } else {
    proof pieces_after_shrinking(@pieces, at, without_run(piece, offset, count))
    @sums.add(at, -count)
    @parts[at].remove_below(offset, count)
    if offset == 0 { @origins[at] = @parts[at].first_origin() }
    @pieces = proof_only(@pieces.with_item_at(at, without_run(piece, offset, count)))
    prove @run_count() == before.run_count() + 1
    if @parts[at].size == max_items { @split_part(at) }
  }
}

// The number that its first ticket has in the collection, if it has any tickets.
fn Runs.first_origin(self) -> Int {
  claim @tickets().size == 0 or result == @tickets()[0]
  claim never panics

  proof piece_is_part(self, 0)
  proof if @tickets().size > 0 { piece_is_part(self, @sums.holder(0)) }
  @origins[if @sums.total() > 0 { @sums.holder(0) } else { 0 }]
}

fn Runs.split_part(edit self, at: Lane) {
  spec before = old self

  proved require at < @parts.size and @size < max_items
  proved require every k, part in @parts { (part.size == max_items) == (k == at) }
  claim @has_no_full_part() and @size == before.size + 1 and @tickets() == before.tickets()
  claim @height() == before.height() and @run_count() == before.run_count()
  claim never panics

  rest = @parts[at].split_off()
  spec front = @parts[at].tickets()
  spec back = rest.tickets()
  proof pieces_after_split(@pieces, at, front, back)
  proof joined_around(@pieces, at)
  proof piece_is_part(@parts[at], 0)

  @sums.divide(at, @parts[at].sums.total())
  @size += 1
  insert_after(edit @origins, at, rest.first_origin())
  @parts.insert(at + 1, rest)
  @pieces = proof_only(with_part_split(@pieces, at, front, back))
}

// Removes the second half of a full node, and returns it.
inline fn Runs.split_off(edit self) -> Runs {
  spec before = old self

  proved require @size == max_items and @has_no_full_part()
  claim @size == half and result.size == max_items - half
  claim @has_no_full_part() and result.has_no_full_part()
  claim @tickets() + result.tickets() == before.tickets()
    and are_apart(@tickets(), result.tickets())
  claim @height() == result.height() == before.height()
  claim @run_count() + result.run_count() == before.run_count()
  claim never panics

  proof pieces_in_two(@pieces, half)
  var rest = Runs {
    sums: @sums.split_off(half),
    size: @size - half,
    origins: @origins,
    parts: if @parts.is_empty() { [] } else { @parts.split_off(half) },
    pieces: proof_only(@pieces[half..]),
  }

  rest.origins.copy_items(half, 0, rest.size)
  @size = half
  @pieces = proof_only(@pieces[..half])
  rest
}

simd fn insert_after(edit origins: [Int; lanes], at: Lane, origin: Int) {
  proved require at < max_items
  claim every k in 0..lanes {
    origins[k]
      == if k <= at {
        (old origins)[k]
      } else if k == at + 1 {
        origin
      } else {
        (old origins)[k - 1]
      }
  }

  claim never panics

  before = origins
  for k in 0..lanes {
    origins[k] = if k > at { before[max(k - 1, 0)] } else { before[k] }
  }

  origins[at + 1] = origin
}

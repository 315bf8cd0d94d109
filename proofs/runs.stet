// The lemmas for runs.stet.

part of runs

proof fn lengths_add_up(runs: Runs, end: Int) {
  require 0 <= end <= runs.size
  claim runs.sums.weights[..end].sum() == joined(runs.pieces[..end]).size
  decreases end

  if end > 0 { lengths_add_up(runs, end - 1) }
}

// Where a piece's tickets lie among its node's.
proof fn piece_is_part(runs: Runs, at: Int) {
  spec front = joined(runs.pieces[..at])

  require 0 <= at < runs.size

  claim runs.tickets() == front + runs.pieces[at] + joined(runs.pieces[at + 1..])
  claim runs.sums.weights[..at].sum() == front.size
    and runs.sums.weights[at] == runs.pieces[at].size
  claim runs.sums.weights.sum() == runs.tickets().size <= Int.max_value()

  joined_around(runs.pieces, at)
  lengths_add_up(runs, runs.size)
  runs.sums.total_fits()
}

proof fn first_is_lowest(runs: Runs) {
  claim every piece in runs.pieces {
    every ticket in piece { 0 <= piece[0] <= ticket }
  }

  claim every ticket in runs.tickets() { 0 <= runs.tickets()[0] <= ticket }
  decreases runs.height()

  prove every part in runs.parts {
    every ticket in part.tickets() { 0 <= part.tickets()[0] <= ticket }
  } by {
    first_is_lowest(part)
  }

  if runs.tickets().size > 0 {
    piece_is_part(runs, 0)
    spec at = runs.sums.holder(0)
    piece_is_part(runs, at)
    pieces_in_two(runs.pieces, at + 1)
    joined_around(runs.pieces, at)
  }
}

// A number can only be in the last piece that starts at or before it. `at` is -1 if none does.
proof fn origin_is_in_piece(runs: Runs, at: Int, origin: Int) {
  require -1 <= at < runs.size
  require at < 0 or (runs.pieces[at].size > 0 and runs.pieces[at][0] <= origin)
  require every piece in runs.pieces[at + 1..] { piece.size == 0 or piece[0] > origin }
  claim every ticket in joined(runs.pieces[..max(at, 0)]) { ticket < origin }
  claim every ticket in joined(runs.pieces[at + 1..]) { ticket > origin }

  first_is_lowest(runs)
}

proof fn one_piece_is_separate(piece: [Int]) { claim are_separate([piece]) }

proof fn pieces_in_two(pieces: [List<Int>], at: Int) {
  require are_separate(pieces), 0 <= at <= pieces.size
  claim are_separate(pieces[..at]) and are_separate(pieces[at..])
  claim are_apart(joined(pieces[..at]), joined(pieces[at..]))
  claim joined(pieces) == joined(pieces[..at]) + joined(pieces[at..])
}

// A run ends in the piece that it starts in.
proof fn run_is_in_piece(pieces: [List<Int>], at: Int, offset: Int, count: Int) {
  spec front = joined(pieces[..at])
  spec back = joined(pieces[at + 1..])
  spec piece = pieces[at]

  require are_separate(pieces), 0 <= at < pieces.size, 0 <= offset < piece.size
  require has_run(joined(pieces), front.size + offset, count)

  claim has_run(piece, offset, count)
  claim without_run(joined(pieces), front.size + offset, count)
    == front + without_run(piece, offset, count) + back

  joined_around(pieces, at)
  if offset + count > piece.size {
    spec end = front.size + piece.size
    prove joined(pieces)[end] == joined(pieces)[end - 1] + 1
  }
}

// The part has all the tickets from `start` up to the end of some run.
spec fn ends_with_a_run(part: [Int], all: [Int], start: Int) -> Bool {
  end = start + part.size
  part.size > 0
    and is_part_of(part, all, start)
    and (end == all.size or all[end] > all[end - 1] + 1)
}

proof fn piece_ends_with_a_run(pieces: [List<Int>], at: Int, all: [Int], start: Int) {
  spec front = joined(pieces[..at])

  require are_separate(pieces), 0 <= at < pieces.size, pieces[at].size > 0
  require ends_with_a_run(joined(pieces), all, start)

  claim ends_with_a_run(pieces[at], all, start + front.size)

  pieces_in_two(pieces, at + 1)
}

spec fn are_among(tickets: [Int], all: [Int]) -> Bool {
  every ticket in tickets { all.has(ticket) }
}

proof fn pieces_after_shrinking(pieces: [List<Int>], at: Int, piece: [Int]) {
  require are_separate(pieces), 0 <= at < pieces.size, are_among(piece, pieces[at])
  claim are_separate(pieces.with_item_at(at, piece))
  claim joined(pieces.with_item_at(at, piece))
    == joined(pieces[..at]) + piece + joined(pieces[at + 1..])

  joined_with_part(pieces, at, piece)
}

proof fn pieces_after_split(pieces: [List<Int>], at: Int, first: [Int], second: [Int]) {
  spec after = with_part_split(pieces, at, first, second)

  require are_separate(pieces), 0 <= at < pieces.size, are_apart(first, second)
  require are_among(first, pieces[at]), are_among(second, pieces[at])

  claim are_separate(after)
  claim joined(after) == joined(pieces[..at]) + first + second + joined(pieces[at + 1..])
}

// The fewest runs that a tree of this height can have.
pub spec fn fewest_runs(height: Int) -> Int {
  decreases height
  claim result >= 1

  if height <= 1 { 1 } else { half * fewest_runs(height - 1) }
}

pub proof fn runs_are_shallow(runs: Runs) {
  claim runs.run_count() >= runs.size * fewest_runs(runs.height())
  claim runs.run_count() >= fewest_runs(runs.height())
  decreases runs.height()

  prove every part in runs.parts { part.run_count() >= fewest_runs(runs.height()) } by {
    runs_are_shallow(part)
  }
}

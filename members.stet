// A pool's *members* are the entries in its spans, less its removed winners.
//
// A pool doesn't list its removed winners. It only cuts their tickets out of its runs. So there's
// one test for them: a span's entry is a removed winner just if it has tickets, and they come
// before the pool's next run (`run_from`). There are two ways to apply it, and both are needed:
//
// - `drop_winners` goes through entries that have been read from the tree. It's for `entries()` and
//   the pages beside an id. It can't find a position, since it would visit the entries on the way.
// - `segments` jumps from one winner to the next, and reads no entry. It's for positions. It goes
//   down the tree twice for each winner, so among many it lists entries several times more slowly.

part of pool

// Returns the rest of the run that has one of the pool's tickets, from that ticket on. Past the
// pool's last ticket, it returns an empty run that comes after all of the collection's.
inline fn Pool.run_from(self, ticket: Int) -> Run {
  proved require ticket >= 0
  claim @has_run_from(ticket, result.start, result.end)
  claim never panics
  claim terminates

  proof @subset.has_a_ticket_per_weight(@subset.all.size)
  if ticket >= @total_weight { return Run { start: Int.max_value(), end: Int.max_value() } }
  run = @runs.run_from(ticket)
  Run { start: run.start, end: run.start + min(run.end - run.start, @total_weight - ticket) }
}

// Takes the removed winners out of `entries[known..]`, which have just been read from span `n` of
// the pool, starting at index `first`. Their tickets start at `first_origin` in the collection and
// at `first_ticket` in the pool. Returns the pool's next ticket after them.
fn Pool.drop_winners(
  self,
  edit entries: List<read Entry<K, V>>,
  known: Size,
  first_origin: Weight,
  first_ticket: Weight,
  n: ProofOnly<Int>,
  first: ProofOnly<Int>,
) -> Weight {
  spec before = old entries
  spec end = first + before.size - known

  proved require 0 <= n < @spans.size and known <= before.size
  proved require @spans[n].first_index(@tree) <= first and end <= @spans[n].end_index(@tree)
  proved require identical(before[known..], @subset.all[first..end])
  proved require first_origin == @subset.origin(first)
  proved require first_ticket == weight_of(@subset.entries(first))
  claim before[..known].is_prefix_of(entries) and entries.size <= before.size
  claim identical(@subset.entries(end), @subset.entries(first) + entries[known..])
  claim result == weight_of(@subset.entries(end))
  claim never panics
  claim terminates

  var origin: Int = first_origin, ticket: Int = first_ticket, size: Int = known

  // It looks up each run once, however many members and winners it passes.
  var run = Run { start: 0, end: 0 }
  for at in known..entries.size {
    invariant known <= size <= at and entries.size == before.size
    invariant every k in 0..known { identical(entries[k], before[k]) }
    invariant every k in at..before.size { identical(entries[k], before[k]) }
    invariant identical(
      @subset.entries(first + at - known),
      @subset.entries(first) + entries[known..size],
    )
    invariant origin == @subset.origin(first + at - known)
    invariant ticket == weight_of(@subset.entries(first + at - known))
    invariant origin >= run.end or @has_run_from(ticket, max(run.start, origin), run.end)

    entry: read Entry<K, V> = entries[at]
    prove identical(entry, @subset.all[first + at - known])
    proof member_has_next_ticket(self, n, first + at - known)
    proof next_ticket_is_later(self, first + at - known)
    proof next_ticket_is_later(self, first + at - known + 1)
    if origin >= run.end and entry.weight > 0 { run = @run_from(ticket) }
    if entry.weight == 0 or origin >= run.start {
      entries[size] = entry
      size += 1
      ticket += entry.weight
    }

    origin += entry.weight
  }

  entries.truncate(size)
  ticket
}

spec fn Pool.has_segments(self, segments: [Segment]) -> Bool {
  identical(entries_in(segments, @tree.entries()), @contents())
    and every segment in segments { segment.fits(@tree.entries().size) }
}

// Returns one segment for each span and one more for each removed winner, in logarithmic time each.
fn Pool.segments(self) -> List<Segment> {
  claim @has_segments(result)
  claim never panics except ["deep recursion"]
  claim terminates

  var segments = List<Segment>(), ticket = 0
  for n, span in @spans {
    invariant @is_covered_up_to(segments, end_before(@spans, @tree, n), ticket)

    proof span_is_placed(@spans, @tree, @subset, n)
    proof gap_is_empty(@spans, @tree, @subset, n)
    var first = @tree.count_before_path(span.start.path), origin = span.start.ticket
    loop {
      invariant span.first_index(@tree) <= first <= span.end_index(@tree)
        and origin == @subset.origin(first)
      invariant @is_covered_up_to(segments, first, ticket)
      decreases span.end_index(@tree) - first

      // A ticket that's in a span but not in the pool is a removed winner's.
      run = @run_from(ticket)
      proof next_ticket_is_later(self, first)
      in_a_row = if origin < run.start { 0 } else { run.end - origin }
      prove @has_in_a_row(ticket, origin, in_a_row)
      if in_a_row >= span.end.ticket - origin {
        proof row_has_its_entries(self, n, first, in_a_row, span.end_index(@tree))
        break
      }

      proof gap_is_a_winner(self, n, first, in_a_row)
      winner = @tree.count_before_holder(origin + in_a_row)
      proof segment_is_next(self, segments, first, winner, ticket)
      segments.push(Segment { first, end: winner })
      first = winner + 1
      ticket += in_a_row
      (leaf, lane) = @tree.leaf_at(winner)
      origin += in_a_row + leaf.sums.weight(lane)
    }

    proof segment_is_next(self, segments, first, span.end_index(@tree), ticket)
    segments.push(Segment { first, end: @tree.count_before_path(span.end.path) })
    ticket += span.end.ticket - origin
  }

  proof gap_is_empty(@spans, @tree, @subset, @spans.size)
  segments
}

// A pool's counts, positions and pages.
//
// A pool is made for drawing, and keeps nothing extra for these. Each question works out which
// segments of the tree's entries the pool has. Those are its spans, cut at each removed winner.

part of pool

// Counts the pool's entries, including those of weight zero.
pub fn Pool.size(self) -> Size {
  claim result == @contents().size
  claim never panics except ["deep recursion"]
  claim terminates

  @segments().sum(segment => segment.size())
}

// Counts the pool's entries that have a weight above zero.
pub fn Pool.pickable_count(self) -> Size {
  claim result == pickable_in(@contents())
  claim never panics except ["deep recursion"]
  claim terminates

  @segments()
    .sum(segment => @tree.pickable_before(segment.end) - @tree.pickable_before(segment.first))
}

// Returns one segment for each span and one more for each removed winner, in logarithmic time each.
fn Pool.segments(self) -> List<Segment> {
  claim identical(entries_in(result, @tree.entries()), @contents())
  claim every segment in result { segment.fits(@tree.entries().size) }
  claim never panics except ["deep recursion"]
  claim terminates

  var segments = List<Segment>(), ticket = 0
  for span in @spans {
    var first = @tree.count_before_path(span.start.path), origin = span.start.ticket
    loop {
      // A ticket that's in a span but not in the pool is a removed winner's.
      kept = @kept_in_a_row(ticket, origin)
      if kept >= span.end.ticket - origin { break }

      winner = @tree.count_before_holder(origin + kept)
      segments.push(Segment { first, end: winner })
      first = winner + 1
      ticket += kept
      origin += kept + @tree.entry_at(winner).weight
    }

    segments.push(Segment { first, end: @tree.count_before_path(span.end.path) })
    ticket += span.end.ticket - origin
  }

  segments
}

// Counts how many of the collection's tickets in a row, from `origin` on, are the pool's tickets
// from `ticket` on.
fn Pool.kept_in_a_row(self, ticket: Weight, origin: Int) -> Weight {
  if ticket >= @total_weight or @origin_of(ticket) != origin { return 0 }
  min(@runs.rest_of_run(ticket), @total_weight - ticket)
}

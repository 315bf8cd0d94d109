// A pool's counts, positions and pages.
//
// A pool is made for drawing, and keeps nothing extra for these. Each question works out which
// segments of the tree's entries the pool has. Those are its spans, cut at each removed winner.

part of pool

// Counts the pool's entries, including those of weight zero.
pub fn Pool.size(self) -> Size {
  claim result == @contents().size
  claim never panics except ["deep recursion"]
  claim terminates

  @segments().sum(segment => segment.size())
}

// Counts the pool's entries that have a weight above zero.
pub fn Pool.pickable_count(self) -> Size {
  claim result == pickable_in(@contents())
  claim never panics except ["deep recursion"]
  claim terminates

  @segments()
    .sum(segment => @tree.pickable_before(segment.end) - @tree.pickable_before(segment.first))
}

// Returns the entry at a position, counting from 0, or none if that's past the end.
pub fn Pool.entry_at(self, position: Int) -> read Entry<K, V>? {
  require position >= 0
  claim identical(result, @contents().get(position))
  claim never panics except ["deep recursion"]
  claim terminates

  [entry] = @members_from(@segments(), position, 1) else return none
  entry
}

// Returns the position of the entry with this id, or none if that entry isn't in the pool.
pub fn Pool.position_of<K: Ordered + Owned, V: Owned>(self, id: Id<K>) -> Size? {
  claim if @is_in_order() {
    (result is none or result is some(position) and position < @contents().size)
      and every at, entry in @contents() { has_id(entry, id) == (result == at) }
  }

  claim never panics except ["deep recursion"]
  claim terminates

  own = @positions_of(@segments(), id)
  if own.size() > 0 { own.first } else { none }
}

// Returns copies of up to `limit` entries in order, from a position on.
pub fn Pool.page<K: Owned + Copy, V: Owned + Copy>(
  self,
  position: Int,
  limit: Int,
) -> List<Entry<K, V>> {
  require position >= 0, limit >= 0
  claim identical(result, between(@contents(), position, position + limit))
  claim never panics except ["deep recursion"]
  claim terminates

  @members_from(@segments(), position, limit).map(entry => copy entry)
}

// Returns copies of the first `limit` entries that come after an id, in order. The id only marks a
// place, so its entry needn't be in the pool, or even still in the collection.
pub fn Pool.page_after<K: Ordered + Owned + Copy, V: Owned + Copy>(
  self,
  id: Id<K>,
  limit: Int,
) -> List<Entry<K, V>> {
  spec later = @contents().filter(entry => comes_after(entry, id.key, id.serial))

  require limit >= 0
  claim if @is_in_order() { identical(result, between(later, 0, limit)) }
  claim never panics except ["deep recursion"]
  claim terminates

  segments = @segments()
  @members_from(segments, @positions_of(segments, id).end, limit).map(entry => copy entry)
}

// Returns copies of the last `limit` entries that come before an id, in order. The id only marks a
// place, as it does for `page_after`.
pub fn Pool.page_before<K: Ordered + Owned + Copy, V: Owned + Copy>(
  self,
  id: Id<K>,
  limit: Int,
) -> List<Entry<K, V>> {
  spec earlier = @contents().filter(entry => comes_before(entry, id.key, id.serial))

  require limit >= 0
  claim if @is_in_order() {
    identical(result, between(earlier, earlier.size - limit, earlier.size))
  }

  claim never panics except ["deep recursion"]
  claim terminates

  segments = @segments()
  end = @positions_of(segments, id).first
  count = min(limit, end)
  @members_from(segments, end - count, count).map(entry => copy entry)
}

// Returns the position of the pool's entry with this id, or the gap where it would be.
fn Pool.positions_of<K: Ordered + Owned, V: Owned>(
  self,
  segments: [Segment],
  id: Id<K>,
) -> Segment {
  proved require @has_segments(segments)
  claim if @is_in_order() { result.is_of(id, @contents()) }
  claim never panics except ["deep recursion"]
  claim terminates

  in_tree = @tree.segment_of(id)
  var first = 0, end = 0
  for segment in segments {
    first += segment.count_before(in_tree.first)
    end += segment.count_before(in_tree.end)
  }

  Segment { first, end }
}

fn Pool.members_from(
  self,
  segments: [Segment],
  position: Int,
  limit: Int,
) -> List<read Entry<K, V>> {
  from self
  proved require @has_segments(segments) and position >= 0 and limit >= 0
  claim identical(result, between(@contents(), position, position + limit))
  claim never panics except ["deep recursion"]
  claim terminates

  var members = List<read Entry<K, V>>(), to_skip = position
  for segment in segments {
    skipped = min(to_skip, segment.size())
    to_skip -= skipped
    first = segment.first + skipped
    count = min(segment.end - first, limit - members.size)
    @tree.collect_segment(Segment { first, end: first + count }, edit members)
  }

  members
}

spec fn Pool.has_segments(self, segments: [Segment]) -> Bool {
  identical(entries_in(segments, @tree.entries()), @contents())
    and every segment in segments { segment.fits(@tree.entries().size) }
}

// Returns one segment for each span and one more for each removed winner, in logarithmic time each.
fn Pool.segments(self) -> List<Segment> {
  claim @has_segments(result)
  claim never panics except ["deep recursion"]
  claim terminates

  var segments = List<Segment>(), ticket = 0
  for span in @spans {
    var first = @tree.count_before_path(span.start.path), origin = span.start.ticket
    loop {
      // A ticket that's in a span but not in the pool is a removed winner's.
      kept = @kept_in_a_row(ticket, origin)
      if kept >= span.end.ticket - origin { break }

      winner = @tree.count_before_holder(origin + kept)
      segments.push(Segment { first, end: winner })
      first = winner + 1
      ticket += kept
      (leaf, position) = @tree.leaf_at(winner)
      origin += kept + leaf.sums.weight(position)
    }

    segments.push(Segment { first, end: @tree.count_before_path(span.end.path) })
    ticket += span.end.ticket - origin
  }

  segments
}

// Counts how many of the collection's tickets in a row, from `origin` on, are the pool's tickets
// from `ticket` on.
fn Pool.kept_in_a_row(self, ticket: Weight, origin: Int) -> Weight {
  if ticket >= @total_weight or @origin_of(ticket) != origin { return 0 }
  min(@runs.rest_of_run(ticket), @total_weight - ticket)
}

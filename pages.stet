// A pool's list of entries, and its counts, positions and pages.
//
// A pool is made for drawing, and all that it keeps for these is the number of removed winners. A
// count takes that off its spans' tallies. A question about a position works out which segments of
// the tree's entries the pool has (members.stet). A page beside an id walks out from it instead
// (nearby.stet).

part of pool

// Returns a copy of each entry in order, including those of weight zero.
pub fn Pool.entries<K: Owned + Copy, V: Owned + Copy>(self) -> List<Entry<K, V>> {
  claim identical(result, @contents())
  claim never panics except ["deep recursion"]

  var members = List<read Entry<K, V>>(), ticket: Weight = 0
  for n, span in @spans {
    invariant identical(members, @subset.entries(end_before(@spans, @tree, n)))
    invariant ticket == weight_of(@subset.entries(end_before(@spans, @tree, n)))

    spec first = span.first_index(@tree)
    proof span_is_placed(@spans, @tree, @subset, n)
    proof gap_is_empty(@spans, @tree, @subset, n)
    known = members.size
    @tree.collect_paths(span.start.path, span.end.path, edit members)
    ticket = @drop_winners(
      edit members,
      known,
      span.start.ticket,
      ticket,
      proof_only(n),
      proof_only(first),
    )
  }

  proof gap_is_empty(@spans, @tree, @subset, @spans.size)
  members.map(entry => copy entry)
}

// Counts the pool's entries, including those of weight zero.
pub fn Pool.size(self) -> Size {
  claim result == @contents().size
  claim never panics except ["deep recursion"]
  claim terminates

  proof counts_add_up(self)
  var size = 0
  for n, span in @spans {
    invariant size == spanned(@spans, @tree, n).size <= end_before(@spans, @tree, n)

    proof span_is_placed(@spans, @tree, @subset, n)
    size += @indexes_of(span).size()
  }

  size - @removed_count
}

// Counts the pool's entries that have a weight above zero.
pub fn Pool.pickable_count(self) -> Size {
  claim result == pickable_in(@contents())
  claim never panics except ["deep recursion"]
  claim terminates

  proof counts_add_up(self)
  var count = 0
  for n, span in @spans {
    invariant count == pickable_in(spanned(@spans, @tree, n)) <= end_before(@spans, @tree, n)

    proof span_is_placed(@spans, @tree, @subset, n)
    segment = @indexes_of(span)
    prove identical(
      @tree.entries()[..segment.end],
      @tree.entries()[..segment.first] + @tree.entries()[segment.first..segment.end],
    )
    count += @tree.pickable_before(segment.end) - @tree.pickable_before(segment.first)
  }

  // An entry can't win unless it has some weight.
  count - @removed_count
}

// Returns the entry at a position, counting from 0, or none if that's past the end.
pub fn Pool.entry_at(self, position: Int) -> read Entry<K, V>? {
  require position >= 0
  claim identical(result, @contents().get(position))
  claim never panics except ["deep recursion"]
  claim terminates

  [entry] = @members_from_position(position, 1) else return none
  entry
}

// Returns the position of the entry with this id, or none if that entry isn't in the pool.
pub fn Pool.position_of<K: Ordered + Owned, V: Owned>(self, id: Id<K>) -> Size? {
  claim if @is_in_order() {
    (result is none or result is some(position) and position < @contents().size)
      and every at, entry in @contents() { has_id(entry, id) == (result == at) }
  }

  claim never panics except ["deep recursion"]
  claim terminates

  own = @positions_of(id)
  proof if @is_in_order() { contents_are_in_order(self) }
  prove if @is_in_order() {
    every at, entry in @contents() { has_id(entry, id) == (own.first <= at < own.end) }
  }

  if own.size() > 0 { own.first } else { none }
}

// Returns copies of up to `limit` entries in order, from a position on.
pub fn Pool.page<K: Owned + Copy, V: Owned + Copy>(
  self,
  position: Int,
  limit: Int,
) -> List<Entry<K, V>> {
  require position >= 0, limit >= 0
  claim identical(result, between(@contents(), position, position + limit))
  claim never panics except ["deep recursion"]
  claim terminates

  @members_from_position(position, limit).map(entry => copy entry)
}

// Returns copies of the first `limit` entries that come after an id, in order. The id only marks a
// place, so its entry needn't be in the pool, or even still in the collection.
pub fn Pool.page_after<K: Ordered + Owned + Copy, V: Owned + Copy>(
  self,
  id: Id<K>,
  limit: Int,
) -> List<Entry<K, V>> {
  spec later = @contents().filter(entry => comes_after(entry, id.key, id.serial))

  require limit >= 0
  claim if @is_in_order() { identical(result, between(later, 0, limit)) }
  claim never panics except ["deep recursion"]
  claim terminates

  own = @tree.segment_of(id)
  proof if @is_in_order() { id_has_sides(@subset, id, own, @subset.all.size) }
  @members_from_index(own.end, limit).map(entry => copy entry)
}

// Returns copies of the last `limit` entries that come before an id, in order. The id only marks a
// place, as it does for `page_after`.
pub fn Pool.page_before<K: Ordered + Owned + Copy, V: Owned + Copy>(
  self,
  id: Id<K>,
  limit: Int,
) -> List<Entry<K, V>> {
  spec earlier = @contents().filter(entry => comes_before(entry, id.key, id.serial))

  require limit >= 0
  claim if @is_in_order() {
    identical(result, between(earlier, earlier.size - limit, earlier.size))
  }

  claim never panics except ["deep recursion"]
  claim terminates

  own = @tree.segment_of(id)
  proof if @is_in_order() { id_has_sides(@subset, id, own, @subset.all.size) }
  @members_before_index(own.first, limit).map(entry => copy entry)
}

// Returns the position of the pool's entry with this id, or the gap where it would be.
fn Pool.positions_of<K: Ordered + Owned, V: Owned>(self, id: Id<K>) -> Segment {
  claim if @is_in_order() { result.is_of(id, @contents()) }
  claim never panics except ["deep recursion"]
  claim terminates

  proof contents_fit(self)
  proof if @is_in_order() { contents_are_in_order(self) }
  segments = @segments()
  in_tree = @tree.segment_of(id)
  var first = 0, end = 0
  for n, segment in segments {
    invariant 0 <= first <= end <= entries_in(segments[..n], @tree.entries()).size <= Size.largest()
    invariant if @is_in_order() {
      Segment { first, end }.is_of(id, entries_in(segments[..n], @tree.entries()))
    }

    proof one_more_segment(segments, n, @tree.entries())
    proof if @is_in_order() {
      id_in_more_entries(
        id,
        @tree.entries(),
        in_tree,
        entries_in(segments[..n], @tree.entries()),
        Segment { first, end },
        segment,
        @contents(),
      )
    }

    first += segment.count_before(in_tree.first)
    end += segment.count_before(in_tree.end)
  }

  Segment { first, end }
}

// Returns up to `limit` of the pool's entries, from a position on.
fn Pool.members_from_position(self, position: Int, limit: Int) -> List<read Entry<K, V>> {
  from self
  proved require position >= 0 and limit >= 0
  claim identical(result, between(@contents(), position, position + limit))
  claim never panics except ["deep recursion"]
  claim terminates

  segments = @segments()
  var members = List<read Entry<K, V>>(), to_skip = position
  for n, segment in segments {
    invariant to_skip == max(position - entries_in(segments[..n], @tree.entries()).size, 0)
    invariant identical(
      members,
      between(entries_in(segments[..n], @tree.entries()), position, position + limit),
    )

    proof one_more_segment(segments, n, @tree.entries())
    skipped = min(to_skip, segment.size())
    to_skip -= skipped
    first = segment.first + skipped
    count = min(segment.end - first, limit - members.size)
    @tree.collect_segment(Segment { first, end: first + count }, edit members)
  }

  members
}

// Returns the indexes of a span's entries, including any removed winners.
fn Pool.indexes_of(self, span: Span) -> Segment {
  proved require span.start.is_at(@tree, span.first_index(@tree))
    and span.end.is_at(@tree, span.end_index(@tree))
  claim result.first == span.first_index(@tree) and result.end == span.end_index(@tree)
  claim never panics except ["deep recursion"]

  Segment {
    first: @tree.count_before_path(span.start.path),
    end: @tree.count_before_path(span.end.path),
  }
}

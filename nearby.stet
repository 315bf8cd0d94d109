// A pool's entries that are nearest to an index of its tree, for the pages beside an id.
//
// A walk finds its first span by a binary search. It then never reads more of the tree's entries at
// once than its page has room for, so it doesn't look at a span or a winner past the page's end.

part of pool

// Returns up to `limit` of the pool's entries, from an index of its tree on.
fn Pool.members_from_index(self, index: Size, limit: Int) -> List<read Entry<K, V>> {
  spec position = @subset.entries(index).size

  from self
  proved require index <= @tree.entries().size and limit >= 0
  claim identical(result, between(@contents(), position, position + limit))
  claim never panics except ["deep recursion"]
  claim terminates

  var members = List<read Entry<K, V>>()
  if index == @tree.entry_count() { return members }

  path = @tree.place_at(index).path
  nearest = @spans.partition_point(span => span.end.path <= path)
  proof if nearest > 0 { span_is_placed(@spans, @tree, @subset, nearest - 1) }
  proof if nearest < @spans.size { span_is_placed(@spans, @tree, @subset, nearest) }
  spec var done = index
  for n in nearest..@spans.size {
    invariant index <= done <= @subset.all.size and members.size <= limit
    invariant identical(@subset.entries(done), @subset.entries(index) + members)
    invariant members.size == limit or done == max(index, end_before(@spans, @tree, n))
    invariant n == @spans.size or index <= @spans[n].end_index(@tree)

    if members.size == limit { break }
    proof span_is_placed(@spans, @tree, @subset, n)
    proof if n + 1 < @spans.size { span_is_placed(@spans, @tree, @subset, n + 1) }
    segment = @indexes_of(@spans[n])
    var first = max(segment.first, index)
    proof if done < first { part_of_gap_is_empty(self, n, done, first) }
    spec done = first
    while first < segment.end and members.size < limit {
      invariant max(segment.first, index) <= first <= segment.end and members.size <= limit
      invariant done == first
      invariant identical(@subset.entries(first), @subset.entries(index) + members)
      decreases segment.end - first

      end = first + min(segment.end - first, limit - members.size)
      @collect_members(Segment { first, end }, proof_only(n), edit members)
      first = end
      spec done = end
    }
  }

  proof if members.size < limit {
    part_of_gap_is_empty(self, @spans.size, done, @subset.all.size)
  }

  proof @subset.grows_at_its_end(done, @subset.all.size)
  members
}

// Returns the last `limit` of the pool's entries that come before an index, or all that there are.
fn Pool.members_before_index(self, index: Size, limit: Int) -> List<read Entry<K, V>> {
  spec earlier = @subset.entries(index)

  from self
  proved require index <= @tree.entries().size and limit >= 0
  claim identical(result, between(earlier, earlier.size - limit, earlier.size))
  claim never panics except ["deep recursion"]
  claim terminates

  // These are in the order that they're met, until the end.
  var members = List<read Entry<K, V>>()
  if index == 0 { return members }

  path = @tree.place_at(index - 1).path
  count = @spans.partition_point(span => span.start.path <= path)
  proof if count > 0 { span_is_placed(@spans, @tree, @subset, count - 1) }
  proof if count < @spans.size { span_is_placed(@spans, @tree, @subset, count) }
  spec var done = index
  for n in reverse 0..count {
    invariant 0 <= done <= index and members.size <= limit
    invariant is_read_back(earlier, @subset.entries(done), members)
    invariant members.size == limit or done == min(index, start_of(@spans, @tree, n))
    invariant n == 0 or @spans[n - 1].first_index(@tree) <= index

    if members.size == limit { break }
    proof span_is_placed(@spans, @tree, @subset, n)
    proof if n + 1 < @spans.size { span_is_placed(@spans, @tree, @subset, n + 1) }
    proof if n > 0 { span_is_placed(@spans, @tree, @subset, n - 1) }
    segment = @indexes_of(@spans[n])
    var end = min(segment.end, index)
    proof if end < done { part_of_gap_is_empty(self, n + 1, end, done) }
    spec done = end
    while end > segment.first and members.size < limit {
      invariant segment.first <= end <= min(segment.end, index) and members.size <= limit
      invariant done == end
      invariant is_read_back(earlier, @subset.entries(end), members)
      decreases end

      first = end - min(end - segment.first, limit - members.size)
      known = members.size
      @collect_members(Segment { first, end }, proof_only(n), edit members)
      members[known..].reverse()
      end = first
      spec done = first
    }
  }

  proof if members.size < limit { part_of_gap_is_empty(self, 0, 0, done) }
  members.reverse()
  members
}

// Adds the entries in a segment of span `n` to a list, less any removed winners.
fn Pool.collect_members(
  self,
  segment: Segment,
  n: ProofOnly<Int>,
  edit out: List<read Entry<K, V>>,
) {
  spec earlier = @subset.entries(segment.first)
  spec known = (old out).size

  from self
  proved require 0 <= n < @spans.size
  proved require @spans[n].first_index(@tree) <= segment.first < segment.end
  proved require segment.end <= @spans[n].end_index(@tree)
  claim (old out).is_prefix_of(out) and out.size <= known + segment.size()
  claim identical(@subset.entries(segment.end), earlier + out[known..])
  claim never panics except ["deep recursion"]
  claim terminates

  start = out.size
  @tree.collect_segment(segment, edit out)

  // Finding the segment's first ticket is another trip down the tree, so it's only done if needed.
  if @removed_count == 0 or out[start..].all(entry => entry.weight == 0) {
    proof segment_is_full(self, n, segment, out[start..])
    return
  }

  origin = @tree.place_at(segment.first).ticket
  (below, _) = @runs.search(origin)
  proof tickets_before_origin(self, segment.first, below)

  // The runs may go on past the pool's last ticket.
  ticket = min(below, @total_weight)
  _ = @drop_winners(edit out, start, origin, ticket, n, proof_only(segment.first))
}

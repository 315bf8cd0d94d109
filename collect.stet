// The two ways of reading a tree's entries in order, which are by paths and by indexes.
//
// Turning a path into an index, or an index into a path, is a trip down the tree that adds up the
// tallies on its way. So each caller reads by the one that it already has:
//
// - `collect_paths` is for `entries()`, which reads whole spans, and a span only has paths. By
//   indexes, a pool of many short ranges took over three times the instructions to list.
// - `collect_segment` is for pages, which have to stop after a number of entries. By paths, a short
//   page took up to 60% more instructions.
//
// bench/pools.stet has those cases.

part of branch

// Adds the entries that lie between two paths to a list, going down the tree just once.
internal fn Branch.collect_paths(self, start: i128, end: i128, edit out: List<read Entry<K, V>>) {
  spec all = @entries()
  spec first_index = @index_at(start)
  spec end_index = @index_at(end)

  from self
  proved require @height <= max_height
  proved require 0 <= start < path_count(@height) and 0 <= end <= path_count(@height)
  claim identical(out, old out + between(all, first_index, end_index))
  claim never panics except ["deep recursion"]
  decreases @levels()

  step = @paths_per_child()
  proof {
    paths_fit(@height)
    path_is_in_child(self, start)
    path_is_in_child(self, end)
    if start / step > end / step { counts_never_fall(self, end / step + 1, start / step) }
  }

  for at in Int(start / step)..min(Int(end / step) + 1, @size()) {
    invariant identical(out, old out + between(all, first_index, min(end_index, @count_before(at))))

    proof {
      prove start - step * at < step and 0 <= step * at <= end
      path_within_child(self, start, at)
      path_within_child(self, end, at)
      joined_around(@parts, at)
      between_grows(
        joined(@parts[..at]),
        @parts[at],
        joined(@parts[at + 1..]),
        first_index,
        end_index,
      )
    }

    child_start = max(start - step * at, 0)
    child_end = min(end - step * at, step)
    spec known = out
    match @children {
      :branches(branches) => branches[at].collect_paths(child_start, child_end, edit out)
      :leaves(leaves) => for lane in Int(child_start)..min(Int(child_end), leaves[at].size) {
        invariant identical(out, known + between(@parts[at], child_start, lane))

        out.push(leaves[at].entry(lane))
      }
    }

    prove identical(
      out,
      known + between(@parts[at], first_index - @count_before(at), end_index - @count_before(at)),
    )
  }
}

// Adds a segment's entries to a list, going down the tree once for each leaf that has any.
internal fn Branch.collect_segment(self, segment: Segment, edit out: List<read Entry<K, V>>) {
  from self
  proved require segment.fits(@entries().size)
  claim identical(out, old out + @entries()[segment.first..segment.end])
  claim never panics except ["deep recursion"]
  claim terminates

  var index = segment.first
  while index < segment.end {
    invariant segment.first <= index <= segment.end
    invariant identical(out, old out + @entries()[segment.first..index])
    decreases segment.end - index

    (leaf, first) = @leaf_at(index)
    count = min(segment.end - index, leaf.size - first)
    for lane in first..first + count {
      invariant identical(out, old out + @entries()[segment.first..index + lane - first])

      prove identical(leaf.entries[lane], @entries()[index + lane - first])
      out.push(leaf.entry(lane))
    }

    index += count
  }
}

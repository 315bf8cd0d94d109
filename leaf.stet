// A short list of entries in order, at the bottom of the tree.
//
// The entries of a large collection don't fit in the cache, and loading one takes as long as the
// rest of a call. So they stay in the cells that they were put in, and a small index has all that a
// search needs. An entry's *lane* is its place in the leaf's order.

part proofs/leaf

import masks
import ./bits {
  bits_below, bits_from, count_below, has_bit, insert_bit, join_bits, lanes_below, nth_set_bit,
  rank, ranks_never_fall, with_bit,
}
import ./cells { Cells }
import ./edge { Edge, are_sorted, with_entry }
import ./entry { Entry, Id, Weight, are_in_order, comes_before, has_id, index_of, weight_of }
import ./segments { Segment }
import ./sums { CompactSums, Lane, lanes, max_items }
import ./tallies { Tally }
import ./proofs/tickets { holder, offset_in, tickets_are_in_a_row }

const sample_count = 7

// With keys of 8 bytes, the fields' order gives each row of lanes cache lines of its own.
pub type Leaf<K: Owned, V: Owned> {
  pub readonly sums: CompactSums,
  pub readonly size: Size,
  // Each different key in order, and a bit for the first lane that has it.
  keys: List<K>,
  first_lanes: u64,
  // The number of keys from one sample to the next.
  stride: Size,
  cells: Cells<Entry<K, V>>,
  // For each lane, the entry's cell, and a hash of its serial number.
  cell_at: [u8; lanes],
  tags: [u8; lanes],
  // Copies of all the keys if there are few, and otherwise of every eighth, with the last key
  // repeated after them. They save a search from loading the list, or at least most of it.
  samples: [K; sample_count]?,
  // The list that the leaf stands for.
  pub readonly entries: ProofOnly<List<Entry<K, V>>>,
}
  claim @entries.size == @size == @cells.size() and @size <= max_items
  claim @sums.weights == @entries.map(entry => Int(entry.weight))
  claim are_in_cells(@entries, @cell_at, @cells)
  claim every at, entry in @entries { at < lanes and @tags[at] == tag_of(entry.serial) }

// Each entry is in a cell of its own.
spec fn are_in_cells<K: Owned, V: Owned>(
  entries: [Entry<K, V>],
  cell_at: [u8; lanes],
  cells: Cells<Entry<K, V>>,
) -> Bool {
  entries.size <= lanes
    and (every at, entry in entries { identical(cells.get(cell_at[at]), some(entry)) })
    and every j in 0..entries.size {
      every i in 0..j { cell_at[i] != cell_at[j] }
    }
}

// The entries are in order, and the index of their keys is right.
pub spec fn Leaf.is_valid<K: Ordered + Owned, V: Owned>(self) -> Bool {
  are_in_order(@entries)
    and are_indexed(@entries, @keys, @first_lanes)
    and are_sampled(@keys, @samples, @stride)
}

// Counting the bits up to an entry's lane gives the number of its key.
spec fn are_indexed<K: Ordered, V>(entries: [Entry<K, V>], keys: [K], firsts: u64) -> Bool {
  opaque

  entries.size <= max_items
    and (every j in 0..keys.size {
      every i in 0..j { keys[i] < keys[j] }
    })
    and (every end in entries.size..=lanes { rank(firsts, end) == keys.size })
    and every at, entry in entries {
      0 < rank(firsts, at + 1) <= keys.size and keys[rank(firsts, at + 1) - 1] == entry.key
    }
}

spec fn are_sampled<K: Equal>(keys: [K], samples: [K; sample_count]?, stride: Int) -> Bool {
  if keys.size > max_items or stride != stride_for(keys.size) { return false }
  copies = samples else return keys.size == 0
  keys.size > 0
    and every n in 0..sample_count { copies[n] == keys[min((n + 1) * stride, keys.size) - 1] }
}

pub fn Leaf.new() -> Leaf<K, V> {
  claim result.size == 0 and result.keys.size == 0 and result.first_lanes == 0
  claim result.samples is none and result.stride == 1

  Leaf {
    sums: CompactSums.new(),
    cell_at: [0; lanes],
    tags: [0; lanes],
    keys: [],
    first_lanes: 0,
    samples: none,
    cells: Cells.new(),
    size: 0,
    stride: 1,
    entries: proof_only([]),
  }
}

internal fn Leaf.entry(self, at: Lane) -> read Entry<K, V> {
  proved require at < @size
  claim identical(result, @entries[at])
  claim never panics

  @cells.at(@cell_at[at])
}

// Returns the lane of the entry that holds one of the leaf's tickets.
internal inline fn Leaf.lane_holding(self, ticket: Int) -> Lane {
  proved require 0 <= ticket < weight_of(@entries)
  claim result == holder(@entries, ticket) and result < @size
  claim @sums.start(result) == ticket - offset_in(@entries, ticket)
  claim never panics

  at = @sums.holder(ticket)
  proof tickets_are_in_a_row(@entries, at, ticket)
  at
}

// Counts the entries before a lane, without loading any of them.
internal fn Leaf.tally_before(self, end: Lane) -> Tally {
  proved require end <= @size
  claim result.is_of(@entries[..end])
  claim never panics

  var pickable = 0
  for at in 0..end { pickable += Int(@sums.weight(at) > 0) }
  Tally { size: end, pickable }
}

// A caller with many leaves to visit starts to load them all first, in a loop that does nothing
// else. A prefetch that misses the TLB holds up the code behind it, so those that are far apart
// don't overlap.
pub fn Leaf.prefetch_for_draw(self) {
  @sums.prefetch()
  @cell_at.prefetch(0)
  @cells.prefetch_blocks()
}

pub fn Leaf.prefetch_for_search(self) {
  @sums.prefetch()
  if @samples is some(samples) { samples.prefetch(0) }
}

internal fn Leaf.prefetch_entry(self, at: Lane) {
  proved require at < @size
  claim never panics

  @cells.prefetch(@cell_at[at])
}

// Only loads the entries whose tags match, which is seldom more than the one.
pub fn Leaf.lane_of<K: Equal + Owned, V: Owned>(self, id: Id<K>) -> Lane? {
  claim index_of(@entries, id) == (result else @size)
  claim if result is some(at) { at < @size }
  claim never panics

  var matches = lanes_with(@tags, tag_of(id.serial)) & lanes_below(@size)
  while matches != 0 {
    invariant every k in @size..lanes { not has_bit(matches, k) }
    invariant every k, entry in @entries { has_bit(matches, k) or not has_id(entry, id) }

    at = matches.trailing_zeros()
    prove every k in 0..lanes {
      has_bit(matches & (matches - 1), k) == (k != at and has_bit(matches, k))
    }

    if has_id(@entry(at), id) { return at }
    matches &= matches - 1
  }

  none
}

// Returns the first ticket of the entry with this id, or none if that's gone or weighs nothing.
pub fn Leaf.first_ticket_of<K: Equal + Owned, V: Owned>(self, id: Id<K>) -> Weight? {
  spec index = index_of(@entries, id)

  claim (result is not none) == (index < @size and @entries[index].weight > 0)
  claim if result is some(ticket) { ticket == weight_of(@entries[..index]) }
  claim never panics

  proof weights_add_up(self)
  at = try @lane_of(id)
  if @sums.weight(at) > 0 { @sums.start(at) } else { none }
}

// Returns the lane of the entry with this id, or the gap where it would be.
pub fn Leaf.segment_of<K: Ordered + Owned, V: Owned>(self, id: Id<K>) -> Segment {
  claim result.fits(@size)
  claim if @is_valid() { result.is_of(id, @entries) }
  claim never panics

  if @lane_of(id) is some(at) { return Segment { first: at, end: at + 1 } }
  gap = @cell_at[..@size].partition_point(cell => comes_before(@cells.at(cell), id.key, id.serial))
  Segment { first: gap, end: gap }
}

// Counts the entries that come before the edge.
internal fn Leaf.place_of<K: Ordered + Owned, V: Owned>(self, edge: Edge<K>) -> Lane {
  proved require @is_valid()
  claim edge.is_at(@entries, result)
  claim never panics

  @lane_after_keys(@count_keys_before(edge))
}

// Starts to load the keys that `place_of` will need.
internal fn Leaf.prefetch_keys<K: Ordered + Owned, V: Owned>(self, edge: Edge<K>) {
  proved require @is_valid()
  claim never panics

  if @stride > 1 { @keys.prefetch(@skip_by_samples(edge)) }
}

inline fn Leaf.count_keys_before<K: Ordered + Owned, V: Owned>(self, edge: Edge<K>) -> Size {
  proved require are_sorted(@keys) and are_sampled(@keys, @samples, @stride)
  claim result <= @keys.size and every n, key in @keys { edge.follows(key) == (n < result) }
  claim never panics

  skipped = @skip_by_samples(edge)
  if @stride == 1 { return skipped }
  skipped + edge.place_in(@keys[skipped..].first_items(@stride - 1))
}

// Counts the keys up to the last sample that's before the edge.
inline fn Leaf.skip_by_samples<K: Ordered + Owned, V: Owned>(self, edge: Edge<K>) -> Size {
  proved require are_sampled(@keys, @samples, @stride)
  claim result <= @keys.size
  claim if are_sorted(@keys) {
    every n, key in @keys {
      if edge.follows(key) { n < result + @stride - 1 } else { n >= result }
    }
  }

  claim never panics

  samples = @samples else return 0
  min(edge.place_in(samples) * @stride, @keys.size)
}

fn stride_for(key_count: Size) -> Size {
  if key_count <= sample_count { 1 } else { lanes / (sample_count + 1) }
}

fn Leaf.key(self, number: Size) -> read K {
  if @stride == 1 and @samples is some(samples) { samples[number] } else { @keys[number] }
}

fn Leaf.resample<K: Equal + Copy + Owned, V: Owned>(edit self) {
  proved require @keys.size <= max_items
  claim are_sampled(@keys, @samples, @stride)
  claim identical(self, Leaf { ..old self, stride: @stride, samples: @samples })
  claim never panics

  @stride = stride_for(@keys.size)
  @samples = @sampled_keys()
}

fn Leaf.sampled_keys<K: Copy + Owned, V: Owned>(self) -> [K; sample_count]? {
  if @keys.is_empty() { return none }
  some([@sample(0), @sample(1), @sample(2), @sample(3), @sample(4), @sample(5), @sample(6)])
}

fn Leaf.sample(self, number: Size) -> read K { @keys[min((number + 1) * @stride, @keys.size) - 1] }

// Whether the entry is the leaf's first with its key.
fn Leaf.is_first(self, at: Lane) -> Bool { (@first_lanes >> at) & 1 == 1 }

fn Leaf.lane_after_keys(self, count: Size) -> Lane {
  proved require count <= rank(@first_lanes, @size)
  claim result <= @size and rank(@first_lanes, result) == count
  claim every at in 0..@size { (rank(@first_lanes, at + 1) <= count) == (at < result) }
  claim never panics

  marks = with_bit(@first_lanes, @size)
  proof ranks_never_fall(marks)
  nth_set_bit(marks, count)
}

// Whether a new entry with this key would come after all the others.
internal fn Leaf.would_end_with<K: Ordered + Owned, V: Owned>(self, key: K) -> Bool {
  proved require @is_valid()
  claim result == (@size == 0 or @entries[@size - 1].key <= key)
  claim never panics

  proof index_means(@entries, @keys, @first_lanes)
  @keys.is_empty() or @keys[@keys.size - 1] <= key
}

// Adds an entry that comes after all the others.
internal fn Leaf.push<K: Ordered + Copy + Owned, V: Owned>(edit self, take entry: Entry<K, V>) {
  proved require @is_valid() and @has_room_for(entry)
  proved require every other in @entries { comes_before(other, entry.key, entry.serial) }
  claim @is_valid() and identical(@entries, old @entries + [entry])
  claim never panics

  @insert(@size, @keys.size, entry)
}

// Adds an entry after any others that have its key.
internal fn Leaf.add<K: Ordered + Copy + Owned, V: Owned>(edit self, take entry: Entry<K, V>) {
  proved require @is_valid() and @has_room_for(entry)
  proved require every other in @entries { other.serial < entry.serial }
  claim @is_valid() and identical(@entries, with_entry(old @entries, entry))
  claim never panics

  key_count = @count_keys_before(:after(entry.key))
  at = @lane_after_keys(key_count)
  @insert(at, key_count, entry)
}

spec fn Leaf.has_room_for(self, entry: Entry<K, V>) -> Bool {
  @size < max_items and weight_of(@entries) + entry.weight <= Int.max_value()
}

// `key_count` is the number of different keys before the lane.
inline fn Leaf.insert<K: Ordered + Copy + Owned, V: Owned>(
  edit self,
  at: Lane,
  key_count: Size,
  take entry: Entry<K, V>,
) {
  spec before = old @entries
  spec after = before[..at] + [old entry] + before[at..]

  require @size < max_items
  proved require @is_valid() and @has_room_for(entry) and at <= @size
  proved require key_count == rank(@first_lanes, at)
  proved require every k, other in before {
    if k < at { comes_before(other, entry.key, entry.serial) } else { entry.key < other.key }
  }

  claim @is_valid() and identical(@entries, after)
  claim never panics

  proof index_means(before, @keys, @first_lanes)
  is_first = key_count == 0 or @key(key_count - 1) != entry.key
  if is_first {
    @keys.insert(key_count, entry.key)
    @resample()
  }

  @first_lanes = insert_bit(@first_lanes, at, is_first)
  proof index_after_insert(before, old @keys, old @first_lanes, at, entry, @keys, @first_lanes)
  @sums.insert(at, entry.weight)
  insert_byte(edit @tags, at, tag_of(entry.serial))
  insert_byte(edit @cell_at, at, u8(@cells.add(entry)))
  @size += 1
  @entries = proof_only(after)
}

internal fn Leaf.remove<K: Ordered + Copy + Owned, V: Owned>(edit self, at: Lane) -> Entry<K, V> {
  spec before = old @entries

  require at < @size
  proved require @is_valid()
  claim @is_valid() and identical(@entries, before.without(at)) and identical(result, before[at])
  claim never panics

  last = @size - 1
  is_first = @is_first(at)
  is_last = at == last or @is_first(at + 1)
  if is_first and is_last {
    prove rank(@first_lanes, at) < rank(@first_lanes, at + 1)
    _ = @keys.remove(count_below(@first_lanes, at))
    @resample()
  }

  // If it was the first with its key, then the next entry becomes a first, if it wasn't one.
  @first_lanes = bits_below(join_bits(@first_lanes, at), last)
  proof index_after_remove(before, old @keys, old @first_lanes, at, @keys, @first_lanes)

  cell = @cell_at[at]
  @sums.remove(at)
  remove_byte(edit @tags, at)
  remove_byte(edit @cell_at, at)
  @size = last
  @entries = proof_only(before.without(at))
  @cells.remove(cell)
}

// Returns the weight that the entry had.
internal fn Leaf.set_weight<K: Ordered + Owned, V: Owned>(
  edit self,
  at: Lane,
  weight: Weight,
) -> Weight {
  spec before = old @entries
  spec after = before.with_item_at(at, Entry { ..before[at], weight })

  proved require @is_valid() and at < @size
  proved require weight_of(before) - before[at].weight + weight <= Int.max_value()
  claim @is_valid() and identical(@entries, after) and result == before[at].weight
  claim never panics

  previous = @sums.weight(at)
  @sums.add(at, weight - previous)
  @cells.at(@cell_at[at]).weight = weight
  @entries = proof_only(after)
  previous
}

// Returns the value that the entry had.
internal fn Leaf.set_value<K: Ordered + Owned, V: Owned>(edit self, at: Lane, take value: V) -> V {
  spec before = old @entries
  spec after = before.with_item_at(at, Entry { ..before[at], value: old value })

  proved require @is_valid() and at < @size
  claim @is_valid() and identical(@entries, after) and identical(result, before[at].value)
  claim never panics

  proof index_of_same_keys(before, after, @keys, @first_lanes)
  @entries = proof_only(after)
  replace(edit @cells.at(@cell_at[at]).value, value)
}

// Removes the entries from `at` on, and returns them.
internal fn Leaf.split_off<K: Ordered + Copy + Owned, V: Owned>(edit self, at: Lane) -> Leaf<K, V> {
  spec before = old @entries

  require 0 < at < @size
  proved require @is_valid()
  claim @is_valid() and identical(@entries, before[..at])
  claim result.is_valid() and identical(result.entries, before[at..])
  claim never panics

  proof index_means(before, @keys, @first_lanes)
  for cell in @cell_at[at..@size] { @cells.prefetch(cell) }

  // The key at the split goes in both parts if it has entries in both.
  key_count = count_below(@first_lanes, at)
  var rest = Leaf<K, V> {
    ..Leaf.new(),
    sums: @sums.part(at, @size),
    keys: @keys.split_off(key_count),
    first_lanes: bits_from(@first_lanes, at),
    size: @size - at,
    entries: proof_only(before[at..]),
  }

  if not @is_first(at) { rest.keys.insert(0, @keys[key_count - 1]) }
  proof index_of_back(before, old @keys, old @first_lanes, at, rest.keys, rest.first_lanes)
  rest.tags[..rest.size].copy_from(@tags[at..@size])
  move_cells(@cell_at, at, @size, edit @cells, edit rest.cell_at, edit rest.cells, @entries)
  rest.resample()

  @sums = @sums.part(0, at)
  @first_lanes = bits_below(@first_lanes, at)
  proof index_of_front(before, old @keys, old @first_lanes, at, @first_lanes)
  @size = at
  @entries = proof_only(before[..at])
  pack_cells(edit @cell_at, at, edit @cells, @entries)
  @resample()
  rest
}

// Moves the entries from lane `start` on into cells that have nothing else.
inline fn move_cells<K: Owned, V: Owned>(
  cell_at: [u8; lanes],
  start: Lane,
  size: Size,
  edit cells: Cells<Entry<K, V>>,
  edit new_cell_at: [u8; lanes],
  edit new_cells: Cells<Entry<K, V>>,
  entries: ProofOnly<List<Entry<K, V>>>,
) {
  proved require start <= size and entries.size == size == cells.size() and new_cells.size() == 0
  proved require are_in_cells(entries, cell_at, cells)
  claim are_in_cells(entries[..start], cell_at, cells) and cells.size() == start
  claim are_in_cells(entries[start..], new_cell_at, new_cells) and new_cells.size() == size - start
  claim never panics

  for lane in 0..size - start {
    invariant cells.size() == size - lane and new_cells.size() == lane
    invariant every k, entry in entries {
      start <= k < start + lane or identical(cells.get(cell_at[k]), some(entry))
    }

    invariant are_in_cells(entries[start..start + lane], new_cell_at, new_cells)

    new_cell_at[lane] = u8(new_cells.add(cells.remove(cell_at[start + lane])))
  }
}

// Moves the entries into the first cells, which frees the other blocks.
inline fn pack_cells<K: Owned, V: Owned>(
  edit cell_at: [u8; lanes],
  size: Lane,
  edit cells: Cells<Entry<K, V>>,
  entries: ProofOnly<List<Entry<K, V>>>,
) {
  proved require entries.size == size == cells.size() and are_in_cells(entries, cell_at, cells)
  claim are_in_cells(entries, cell_at, cells) and cells.size() == size
  claim never panics

  for at in 0..size {
    invariant are_in_cells(entries, cell_at, cells) and cells.size() == size

    if cell_at[at] >= size { cell_at[at] = u8(cells.add(cells.remove(cell_at[at]))) }
  }
}

// Adds the entries of the leaf that comes next.
internal fn Leaf.append<K: Ordered + Copy + Owned, V: Owned>(edit self, take next: Leaf<K, V>) {
  spec joined = old @entries + (old next).entries

  proved require @is_valid() and next.is_valid() and are_in_order(joined)
  proved require joined.size <= max_items and weight_of(joined) <= Int.max_value()
  claim @is_valid() and identical(@entries, joined)
  claim never panics

  while next.size > 0 {
    invariant @is_valid() and next.is_valid() and identical(@entries + next.entries, joined)
    decreases next.size

    prove identical(next.entries[0], joined[@size])
    @push(next.remove(0))
  }
}

// The multiplication keeps serial numbers that are a power of two apart from sharing a tag.
fn tag_of(serial: Size) -> u8 { u8((u64(serial) *% 0x9e37_79b9_7f4a_7c15) >> 56) }

simd fn lanes_with(row: [u8; lanes], byte: u8) -> u64 {
  claim every k in 0..lanes { has_bit(result, k) == (row[k] == byte) }

  masks.bitmask_x64(k => row[k] == byte)
}

simd fn insert_byte(edit row: [u8; lanes], at: Lane, byte: u8) {
  claim every k in 0..lanes {
    row[k] == if k < at { (old row)[k] } else if k == at { byte } else { (old row)[k - 1] }
  }

  before = row
  for k in 0..lanes {
    moved = if u8(k) == u8(at) { byte } else { before[max(k - 1, 0)] }
    row[k] = if u8(k) < u8(at) { before[k] } else { moved }
  }
}

simd fn remove_byte(edit row: [u8; lanes], at: Lane) {
  claim every k in 0..max_items {
    row[k] == (old row)[if k < at { k } else { k + 1 }]
  }

  before = row
  for k in 0..lanes {
    row[k] = if u8(k) < u8(at) { before[k] } else { before[min(k + 1, max_items)] }
  }
}

// A short list of entries in order, at the bottom of the tree.
//
// The entries of a large collection don't fit in the cache, and loading one takes as long as the
// rest of a call. So they stay in the cells that they were put in, and a small index has all that a
// search needs. An entry's *position* is its place in the order.

import masks
import ./cells { Cells }
import ./edge { Edge }
import ./entry { Entry, Id, Weight, has_id }
import ./sums { CompactSums, Lane, lanes, max_items }

const sample_count = 7

// With keys of 8 bytes, the fields' order gives each row of lanes cache lines of its own.
pub type Leaf<K: Owned, V: Owned> {
  pub readonly sums: CompactSums,
  pub readonly size: Size,
  // Each different key in order, and a bit for the first position that has it.
  keys: List<K>,
  first_positions: u64,
  // The number of keys from one sample to the next.
  stride: Size,
  cells: Cells<Entry<K, V>>,
  // For each position, the entry's cell, and a hash of its serial number.
  cell_at: [u8; lanes],
  tags: [u8; lanes],
  // Copies of all the keys if there are few, and otherwise of every eighth, with the last key
  // repeated after them. They save a search from loading the list, or at least most of it.
  samples: [K; sample_count]?,
}

pub spec fn Leaf.entries(self) -> [Entry<K, V>] { range_list(0, @size).map(at => @entry(at)) }

// Each cell has one position, and the index says what the entries do.
pub spec fn Leaf.is_valid<K: Equal + Copy + Owned, V: Owned>(self) -> Bool {
  if @sums.start(@size) != @sums.total() { return false }
  if not (@cells.size() == @size) { return false }
  if not (every cell in 0..lanes { @cells.has(cell) == @cell_at[..@size].has(u8(cell)) }) {
    return false
  }

  if @stride != stride_for(@keys.size) { return false }

  entries = @entries()
  firsts = range_list(0, @size).filter(at => at == 0 or entries[at - 1].key != entries[at].key)
  @keys == firsts.map(at => entries[at].key)
    and @samples == @sampled_keys()
    and @first_positions == firsts.sum(at => u64(1) << at)
    and every at, entry in entries {
      @sums.weight(at) == entry.weight and @tags[at] == tag_of(entry.serial)
    }
}

pub fn Leaf.new() -> Leaf<K, V> {
  Leaf {
    sums: CompactSums.new(),
    cell_at: [0; lanes],
    tags: [0; lanes],
    keys: [],
    first_positions: 0,
    samples: none,
    cells: Cells.new(),
    size: 0,
    stride: 1,
  }
}

pub fn Leaf.entry(self, at: Lane) -> read Entry<K, V> { @cells.at(@cell_at[at]) }

// A caller with many leaves to visit starts to load them all first, in a loop that does nothing
// else. A prefetch that misses the TLB holds up the code behind it, so those that are far apart
// don't overlap.
pub fn Leaf.prefetch_for_draw(self) {
  @sums.prefetch()
  @cell_at.prefetch(0)
  @cells.prefetch_blocks()
}

pub fn Leaf.prefetch_for_search(self) {
  @sums.prefetch()
  if @samples is some(samples) { samples.prefetch(0) }
}

pub fn Leaf.prefetch_entry(self, at: Lane) { @cells.prefetch(@cell_at[at]) }

// Only loads the entries whose tags match, which is seldom more than the one.
pub fn Leaf.position_of<K: Equal + Owned, V: Owned>(self, id: Id<K>) -> Lane? {
  var matches = lanes_with(@tags, tag_of(id.serial)) & lanes_below(@size)
  while matches != 0 {
    at = matches.trailing_zeros()
    if has_id(@entry(at), id) { return at }
    matches &= matches - 1
  }

  none
}

// Counts the entries that come before the edge.
pub fn Leaf.place_of<K: Ordered + Owned, V: Owned>(self, edge: Edge<K>) -> Lane {
  @position_after_keys(@count_keys_before(edge))
}

// Starts to load the keys that `place_of` will need.
pub fn Leaf.prefetch_keys<K: Ordered + Owned, V: Owned>(self, edge: Edge<K>) {
  if @stride > 1 { @keys.prefetch(@skip_by_samples(edge)) }
}

inline fn Leaf.count_keys_before<K: Ordered + Owned, V: Owned>(self, edge: Edge<K>) -> Size {
  skipped = @skip_by_samples(edge)
  if @stride == 1 { return skipped }
  skipped + edge.place_in(@keys[skipped..].first_items(@stride - 1))
}

// Counts the keys up to the last sample that's before the edge.
inline fn Leaf.skip_by_samples<K: Ordered + Owned, V: Owned>(self, edge: Edge<K>) -> Size {
  samples = @samples else return 0
  min(edge.place_in(samples) * @stride, @keys.size)
}

fn stride_for(key_count: Size) -> Size {
  if key_count <= sample_count { 1 } else { lanes / (sample_count + 1) }
}

fn Leaf.key(self, number: Size) -> read K {
  if @stride == 1 and @samples is some(samples) { samples[number] } else { @keys[number] }
}

fn Leaf.resample<K: Copy + Owned, V: Owned>(edit self) {
  @stride = stride_for(@keys.size)
  @samples = @sampled_keys()
}

fn Leaf.sampled_keys<K: Copy + Owned, V: Owned>(self) -> [K; sample_count]? {
  if @keys.is_empty() { return none }
  some([@sample(0), @sample(1), @sample(2), @sample(3), @sample(4), @sample(5), @sample(6)])
}

fn Leaf.sample(self, number: Size) -> read K { @keys[min((number + 1) * @stride, @keys.size) - 1] }

// Whether the entry is the leaf's first with its key.
fn Leaf.is_first(self, at: Lane) -> Bool { (@first_positions >> at) & 1 == 1 }

fn Leaf.position_after_keys(self, count: Size) -> Lane {
  nth_set_bit(@first_positions | (u64(1) << @size), count)
}

// Whether a new entry with this key would come after all the others.
pub fn Leaf.would_end_with<K: Ordered + Owned, V: Owned>(self, key: K) -> Bool {
  @keys.is_empty() or @keys[@keys.size - 1] <= key
}

// Adds an entry that comes after all the others.
pub fn Leaf.push<K: Equal + Copy + Owned, V: Owned>(edit self, take entry: Entry<K, V>) {
  @insert(@size, @keys.size, entry)
}

// Adds an entry after any others that have its key.
pub fn Leaf.add<K: Ordered + Copy + Owned, V: Owned>(edit self, take entry: Entry<K, V>) {
  key_count = @count_keys_before(:after(entry.key))
  @insert(@position_after_keys(key_count), key_count, entry)
}

// `key_count` is the number of different keys before the position.
inline fn Leaf.insert<K: Equal + Copy + Owned, V: Owned>(
  edit self,
  at: Lane,
  key_count: Size,
  take entry: Entry<K, V>,
) {
  require @size < max_items

  is_first = key_count == 0 or @key(key_count - 1) != entry.key
  if is_first {
    @keys.insert(key_count, entry.key)
    @resample()
  }

  earlier = @first_positions & lanes_below(at)
  @first_positions = earlier | (u64(is_first) << at) | ((@first_positions ^ earlier) << 1)
  @sums.insert(at, entry.weight)
  insert_byte(edit @tags, at, tag_of(entry.serial))
  insert_byte(edit @cell_at, at, u8(@cells.add(entry)))
  @size += 1
}

pub fn Leaf.remove<K: Copy + Owned, V: Owned>(edit self, at: Lane) -> Entry<K, V> {
  require at < @size

  last = @size - 1
  earlier = @first_positions & lanes_below(at)
  is_first = @is_first(at)
  is_last = at == last or @is_first(at + 1)
  if is_first and is_last {
    _ = @keys.remove(earlier.count_ones())
    @resample()
  }

  // If it was the first with its key, then the next entry becomes a first, if it wasn't one.
  later = (@first_positions >> (at + 1)) | u64(is_first)
  @first_positions = (earlier | (later << at)) & lanes_below(last)

  cell = @cell_at[at]
  @sums.remove(at)
  remove_byte(edit @tags, at)
  remove_byte(edit @cell_at, at)
  @size = last
  @cells.remove(cell)
}

// Returns the weight that the entry had.
pub fn Leaf.set_weight(edit self, at: Lane, weight: Weight) -> Weight {
  previous = @sums.weight(at)
  @sums.add(at, weight - previous)
  @cells.at(@cell_at[at]).weight = weight
  previous
}

// Returns the value that the entry had.
pub fn Leaf.set_value(edit self, at: Lane, take value: V) -> V {
  replace(edit @cells.at(@cell_at[at]).value, value)
}

// Removes the entries from `at` on, and returns them.
pub fn Leaf.split_off<K: Ordered + Copy + Owned, V: Owned>(edit self, at: Lane) -> Leaf<K, V> {
  require 0 < at < @size

  for cell in @cell_at[at..@size] { @cells.prefetch(cell) }

  // The key at the split goes in both parts if it has entries in both.
  key_count = (@first_positions & lanes_below(at)).count_ones()
  var rest = Leaf<K, V> {
    ..Leaf.new(),
    sums: @sums.part(at, @size),
    keys: @keys.split_off(key_count),
    first_positions: (@first_positions >> at) | 1,
    size: @size - at,
  }

  if not @is_first(at) { rest.keys.insert(0, @keys[key_count - 1]) }
  rest.resample()
  rest.tags[..rest.size].copy_from(@tags[at..@size])
  for position, cell in @cell_at[at..@size] {
    rest.cell_at[position] = u8(rest.cells.add(@cells.remove(cell)))
  }

  @sums = @sums.part(0, at)
  @first_positions &= lanes_below(at)
  @size = at
  @resample()

  // The entries that are left move into the first cells, which frees the other blocks.
  for edit cell in @cell_at[..at] {
    if cell >= at { cell = u8(@cells.add(@cells.remove(cell))) }
  }

  rest
}

// Adds the entries of the leaf that comes next. There has to be room.
pub fn Leaf.append<K: Ordered + Copy + Owned, V: Owned>(edit self, take next: Leaf<K, V>) {
  while next.size > 0 { @push(next.remove(0)) }
}

// The multiplication keeps serial numbers that are a power of two apart from sharing a tag.
fn tag_of(serial: Size) -> u8 { u8((u64(serial) *% 0x9e37_79b9_7f4a_7c15) >> 56) }

fn lanes_below(end: Lane) -> u64 { (u64(1) << end) - 1 }

// Returns the position of the set bit that has `n` set bits below it.
simd fn nth_set_bit(bits: u64, n: Size) -> Lane {
  var at = 0
  for level in 0..6 {
    step = 32 >> level
    at += step * Int((bits & lanes_below(at + step)).count_ones() <= n)
  }

  at
}

simd fn lanes_with(row: [u8; lanes], byte: u8) -> u64 { masks.bitmask_x64(k => row[k] == byte) }

simd fn insert_byte(edit row: [u8; lanes], at: Lane, byte: u8) {
  before = row
  for k in 0..lanes {
    moved = if u8(k) == u8(at) { byte } else { before[max(k - 1, 0)] }
    row[k] = if u8(k) < u8(at) { before[k] } else { moved }
  }
}

simd fn remove_byte(edit row: [u8; lanes], at: Lane) {
  before = row
  for k in 0..lanes {
    row[k] = if u8(k) < u8(at) { before[k] } else { before[min(k + 1, max_items)] }
  }
}

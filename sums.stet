// The running totals of a row of weights, as one node of a tree keeps them.
//
// A row has a fixed number of lanes, so each call is a few vector instructions and has no branch to
// mispredict. The lanes that aren't in use count as items of weight zero.

import ./entry { Weight }

pub const lanes = 64

// The last lane only ever holds the total.
pub const max_items = lanes - 1

pub type Lane = Int where 0 <= it < lanes

// Each lane has the total weight of the items before it, which is its own item's first ticket.
pub type Sums { starts: [Int; lanes] }

// The totals start at zero and never fall, and the lanes after the first `size` items add nothing.
pub spec fn Sums.is_valid(self, size: Int) -> Bool {
  0 <= size <= max_items and @starts[0] == 0 and @starts.is_sorted() and @starts[size] == @total()
}

pub fn Sums.new() -> Sums { Sums { starts: [0; lanes] } }

pub fn Sums.total(self) -> Int { @starts[max_items] }

pub fn Sums.start(self, at: Lane) -> Int { @starts[at] }

pub fn Sums.weight(self, at: Lane) -> Int { @starts[at + 1] - @starts[at] }

// Returns the item that holds a ticket, which has to be below the total.
pub simd fn Sums.holder(self, ticket: Int) -> Lane {
  var count = 0
  for k in 0..lanes { count += Int(@starts[k] <= ticket) }
  count - 1
}

// Changes one item's weight.
pub simd fn Sums.add(edit self, at: Lane, change: Int) {
  for k in 0..lanes {
    @starts[k] += if k > at { change } else { 0 }
  }
}

// Adds an item to a row that has room for it.
pub simd fn Sums.insert(edit self, at: Lane, weight: Weight) {
  var moved = [0; lanes]
  for k in 1..lanes { moved[k] = @starts[k - 1] }
  for k in 0..lanes {
    @starts[k] = if k > at { moved[k] + weight } else { @starts[k] }
  }
}

pub fn Sums.remove(edit self, at: Lane) {
  @add(at, -@weight(at))
  @join(at)
}

// Makes two items of one, of which the first gets `weight` and the second the rest.
pub fn Sums.divide(edit self, at: Lane, weight: Weight) {
  @starts.copy_items(at, at + 1, max_items - at)
  @starts[at + 1] += weight
}

// Makes one item of this one and the next.
pub fn Sums.join(edit self, at: Lane) { @starts.copy_items(at + 2, at + 1, max_items - 1 - at) }

// Removes the items from `at` on, and returns them.
pub fn Sums.split_off(edit self, at: Lane) -> Sums {
  var rest = Sums.new()
  kept = @starts[at]
  for k in 0..lanes { rest.starts[k] = @starts[min(at + k, max_items)] - kept }
  @starts[at..].fill(kept)
  rest
}

// Sums that take a quarter of the space while their total fits in 16 bits. Most of a tree's nodes
// are leaves, so the size of theirs decides how much of it stays in the processor's cache.
pub type CompactSums { narrow: [u16; lanes], wide: Box<Sums>? }

const max_narrow_total = 0xffff

pub spec fn CompactSums.is_valid(self, size: Int) -> Bool {
  if @wide is some(wide) { return wide.is_valid(size) }
  0 <= size <= max_items and @narrow[0] == 0 and @narrow.is_sorted() and @narrow[size] == @total()
}

pub fn CompactSums.new() -> CompactSums { CompactSums { narrow: [0; lanes], wide: none } }

pub fn CompactSums.prefetch(self) {
  @narrow.prefetch(0)
  @narrow.prefetch(lanes / 2)
  @narrow.prefetch(lanes)
}

pub fn CompactSums.total(self) -> Int { @start(max_items) }

pub fn CompactSums.start(self, at: Lane) -> Int {
  if @wide is some(wide) { wide.start(at) } else { @narrow[at] }
}

pub fn CompactSums.weight(self, at: Lane) -> Int { @start(at + 1) - @start(at) }

pub fn CompactSums.holder(self, ticket: Int) -> Lane {
  if @wide is some(wide) { wide.holder(ticket) } else { narrow_holder(@narrow, u16(ticket)) }
}

pub fn CompactSums.add(edit self, at: Lane, change: Int) {
  @make_room(change)
  if edit @wide is some(wide) { wide.add(at, change) } else { narrow_add(edit @narrow, at, change) }
}

pub fn CompactSums.insert(edit self, at: Lane, weight: Weight) {
  @make_room(weight)
  if edit @wide is some(wide) {
    wide.insert(at, weight)
  } else {
    narrow_insert(edit @narrow, at, u16(weight))
  }
}

pub fn CompactSums.remove(edit self, at: Lane) {
  if edit @wide is some(wide) { wide.remove(at) } else { narrow_remove(edit @narrow, at) }
}

// Returns the sums of the items from `first` up to but not including `end`.
pub fn CompactSums.part(self, first: Lane, end: Lane) -> CompactSums {
  var part = CompactSums.new()
  before = @start(first)
  part.make_room(@start(end) - before)
  for k in 0..lanes {
    start = @start(min(first + k, end)) - before
    if edit part.wide is some(wide) { wide.starts[k] = start } else { part.narrow[k] = u16(start) }
  }

  part
}

fn CompactSums.make_room(edit self, weight: Int) {
  if @wide is none and weight > max_narrow_total - Int(@narrow[max_items]) { @widen() }
}

fn CompactSums.widen(edit self) {
  var wide = Sums.new()
  for k in 0..lanes { wide.starts[k] = @narrow[k] }
  @wide = Box.of(wide)
}

simd fn narrow_holder(starts: [u16; lanes], ticket: u16) -> Lane {
  var count: u16 = 0
  for k in 0..lanes { count += u16(starts[k] <= ticket) }
  Int(count) - 1
}

simd fn narrow_add(edit starts: [u16; lanes], at: Lane, change: Int) {
  gain = u16(max(change, 0))
  loss = u16(max(-change, 0))
  for k in 0..lanes {
    starts[k] = if u16(k) > u16(at) { starts[k] + gain - loss } else { starts[k] }
  }
}

simd fn narrow_insert(edit starts: [u16; lanes], at: Lane, weight: u16) {
  var moved = [u16(0); lanes]
  for k in 1..lanes { moved[k] = starts[k - 1] }
  for k in 0..lanes {
    starts[k] = if u16(k) > u16(at) { moved[k] + weight } else { starts[k] }
  }
}

simd fn narrow_remove(edit starts: [u16; lanes], at: Lane) {
  weight = starts[at + 1] - starts[at]
  var moved = [starts[max_items]; lanes]
  for k in 0..max_items { moved[k] = starts[k + 1] }
  for k in 0..lanes {
    starts[k] = if u16(k) > u16(at) { moved[k] - weight } else { starts[k] }
  }
}

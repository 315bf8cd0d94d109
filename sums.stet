// The running totals of a row of weights, as one node of a tree keeps them.
//
// A row has a fixed number of lanes, so a search or an edit has no branch to mispredict, and an
// edit takes a few vector instructions. The lanes that aren't in use count as items of weight zero.

import ./entry { Weight }

pub const lanes = 64

// The last lane only ever holds the total.
pub const max_items = lanes - 1

pub type Lane = Int where 0 <= it < lanes

// Each lane has the total weight of the items before it, which is its own item's first ticket. The
// number of lanes is a power of two, up to 64.
pub type Sums<n> { starts: [Int; n] }

// The totals start at zero and never fall, and the lanes after the first `size` items add nothing.
pub spec fn Sums.is_valid<n>(self, size: Int) -> Bool {
  0 <= size < n and @starts[0] == 0 and @starts.is_sorted() and @starts[size] == @total()
}

pub fn Sums.new<n>() -> Sums<n> { Sums { starts: [0; n] } }

pub fn Sums.total<n>(self) -> Int { @starts[n - 1] }

pub fn Sums.start<n>(self, at: Lane) -> Int { @starts[at] }

pub fn Sums.weight<n>(self, at: Lane) -> Int { @starts[at + 1] - @starts[at] }

// Returns the item that holds a ticket, which has to be below the total.
pub inline fn Sums.holder<n>(self, ticket: Int) -> Lane {
  var at = 0
  for level in 0..6 {
    next = at + (32 >> level)
    if (32 >> level) < n {
      at = if @starts[next] <= ticket { next } else { at }
    }
  }

  at
}

// Changes one item's weight.
pub simd fn Sums.add<n>(edit self, at: Lane, change: Int) {
  for k in 0..n {
    @starts[k] += if k > at { change } else { 0 }
  }
}

// Adds an item to a row that has room for it.
pub simd fn Sums.insert<n>(edit self, at: Lane, weight: Weight) {
  before = @starts
  for k in 0..n {
    @starts[k] = if k > at { before[max(k - 1, 0)] + weight } else { before[k] }
  }
}

pub fn Sums.remove<n>(edit self, at: Lane) {
  @add(at, -@weight(at))
  @join(at)
}

// Makes two items of one. The first gets `kept`, and the second what's left after `dropped`.
pub simd fn Sums.divide<n>(edit self, at: Lane, kept: Weight, dropped: Weight = 0) {
  before = @starts
  middle = before[at] + kept
  for k in 0..n {
    @starts[k] = if k <= at {
      before[k]
    } else if k == at + 1 {
      middle
    } else {
      before[max(k - 1, 0)] - dropped
    }
  }
}

// Makes one item of this one and the next.
pub fn Sums.join<n>(edit self, at: Lane) { @starts.copy_items(at + 2, at + 1, n - 2 - at) }

// Removes the items from `at` on, and returns them.
pub fn Sums.split_off<n>(edit self, at: Lane) -> Sums<n> {
  var rest = Sums<n>.new()
  kept = @starts[at]
  for k in 0..n { rest.starts[k] = @starts[min(at + k, n - 1)] - kept }
  @starts[at..].fill(kept)
  rest
}

// Sums that take a quarter of the space while their total fits in 16 bits. Most of a tree's nodes
// are leaves, so the size of theirs decides how much of it stays in the processor's cache.
pub type CompactSums { narrow: [u16; lanes], wide: Box<Sums<lanes>>? }

const max_narrow_total = 0xffff

pub spec fn CompactSums.is_valid(self, size: Int) -> Bool {
  if @wide is some(wide) { return wide.is_valid(size) }
  0 <= size <= max_items and @narrow[0] == 0 and @narrow.is_sorted() and @narrow[size] == @total()
}

pub fn CompactSums.new() -> CompactSums { CompactSums { narrow: [0; lanes], wide: none } }

// The last of these is past the array, for the cache line that has `wide`.
pub fn CompactSums.prefetch(self) {
  @narrow.prefetch(0)
  @narrow.prefetch(lanes / 2)
  @narrow.prefetch(lanes)
}

pub fn CompactSums.total(self) -> Int { @start(max_items) }

pub fn CompactSums.start(self, at: Lane) -> Int {
  if @wide is some(wide) { wide.start(at) } else { @narrow[at] }
}

pub fn CompactSums.weight(self, at: Lane) -> Int { @start(at + 1) - @start(at) }

pub fn CompactSums.holder(self, ticket: Int) -> Lane {
  if @wide is some(wide) { wide.holder(ticket) } else { narrow_holder(@narrow, u16(ticket)) }
}

pub fn CompactSums.add(edit self, at: Lane, change: Int) {
  @make_room(change)
  if edit @wide is some(wide) { wide.add(at, change) } else { narrow_add(edit @narrow, at, change) }
}

pub fn CompactSums.insert(edit self, at: Lane, weight: Weight) {
  @make_room(weight)
  if edit @wide is some(wide) {
    wide.insert(at, weight)
  } else {
    narrow_insert(edit @narrow, at, u16(weight))
  }
}

pub fn CompactSums.remove(edit self, at: Lane) {
  if edit @wide is some(wide) { wide.remove(at) } else { narrow_remove(edit @narrow, at) }
}

// Returns the sums of the items from `first` up to but not including `end`.
pub fn CompactSums.part(self, first: Lane, end: Lane) -> CompactSums {
  var part = CompactSums.new()
  before = @start(first)
  part.make_room(@start(end) - before)
  for k in 0..lanes {
    start = @start(min(first + k, end)) - before
    if edit part.wide is some(wide) { wide.starts[k] = start } else { part.narrow[k] = u16(start) }
  }

  part
}

fn CompactSums.make_room(edit self, weight: Int) {
  if @wide is none and weight > max_narrow_total - Int(@narrow[max_items]) { @widen() }
}

fn CompactSums.widen(edit self) {
  var wide = Sums<lanes>.new()
  for k in 0..lanes { wide.starts[k] = @narrow[k] }
  @wide = Box.of(wide)
}

simd fn narrow_holder(starts: [u16; lanes], ticket: u16) -> Lane {
  var count: u16 = 0
  for k in 0..lanes { count += u16(starts[k] <= ticket) }
  Int(count) - 1
}

simd fn narrow_add(edit starts: [u16; lanes], at: Lane, change: Int) {
  gain = u16(max(change, 0))
  loss = u16(max(-change, 0))
  for k in 0..lanes {
    starts[k] = if u16(k) > u16(at) { starts[k] + gain - loss } else { starts[k] }
  }
}

simd fn narrow_insert(edit starts: [u16; lanes], at: Lane, weight: u16) {
  before = starts
  for k in 0..lanes {
    starts[k] = if u16(k) > u16(at) { before[max(k - 1, 0)] + weight } else { before[k] }
  }
}

simd fn narrow_remove(edit starts: [u16; lanes], at: Lane) {
  before = starts
  weight = starts[at + 1] - starts[at]
  for k in 0..lanes {
    starts[k] = if u16(k) > u16(at) { before[min(k + 1, max_items)] - weight } else { before[k] }
  }
}

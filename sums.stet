// The running totals of a row of weights, as one node of a tree keeps them.
//
// A row has a fixed number of lanes, so a search or an edit has no branch to mispredict, and an
// edit takes a few vector instructions. The lanes that aren't in use count as items of weight zero.

import ./entry { Weight }

// A binary search of a row takes this many steps, since each halves the lanes that are left.
pub const search_steps = 6
pub const lanes = 1 << search_steps

// The last lane only ever holds the total.
pub const max_items = lanes - 1

pub type Lane = Int where 0 <= it < lanes

// Each lane has the total weight of the items before it, which is its own item's first ticket. The
// number of lanes is a power of two, up to 64.
pub type Sums<n> { pub readonly starts: [Int; n], pub readonly weights: ProofOnly<List<Int>> }
  claim are_totals(@starts, @weights)

spec fn are_totals(starts: [Int], weights: [Int]) -> Bool {
  weights.size < starts.size
    and starts[0] == 0
    and (every weight in weights { weight >= 0 })
    and (every k in 0..weights.size { starts[k + 1] == starts[k] + weights[k] })
    and every k in weights.size..starts.size { starts[k] == starts[weights.size] }
}

proof fn totals_never_fall(starts: [Int], weights: [Int]) {
  require are_totals(starts, weights)
  claim every j in 0..starts.size {
    every i in 0..=j { 0 <= starts[i] <= starts[j] }
  }
}

proof fn total_is_sum(starts: [Int], weights: [Int], at: Int) {
  require are_totals(starts, weights), 0 <= at <= weights.size
  claim starts[at] == weights[..at].sum()
  decreases at

  if at > 0 { total_is_sum(starts, weights, at - 1) }
}

// Returns a row of one item.
pub fn Sums.single<n>(weight: Weight) -> Sums<n> {
  require n > 1
  claim result.weights == [weight]

  var starts = [Int(weight); n]
  starts[0] = 0
  Sums { starts, weights: proof_only([weight]) }
}

pub fn Sums.total<n>(self) -> Int {
  claim result == @weights.sum() and result >= 0

  proof total_is_sum(@starts, @weights, @weights.size)
  @starts[n - 1]
}

pub proof fn Sums.total_fits<n>(self) {
  claim @weights.sum() == @starts[n - 1]

  total_is_sum(@starts, @weights, @weights.size)
}

pub fn Sums.start<n>(self, at: Lane) -> Int {
  claim if at <= @weights.size { result == @weights[..at].sum() }

  proof if at <= @weights.size { total_is_sum(@starts, @weights, at) }
  @starts[at]
}

pub fn Sums.weight<n>(self, at: Lane) -> Int {
  claim if at < @weights.size { result == @weights[at] }

  @starts[at + 1] - @starts[at]
}

// Returns the item that holds a ticket.
internal inline fn Sums.holder<n>(self, ticket: Int) -> Lane {
  proved require 0 <= ticket < @total()
  claim result < @weights.size and @starts[result] <= ticket < @starts[result + 1]
  claim never panics

  // A row that has fewer lanes skips the steps that are too long for it.
  var at = 0
  for level in 0..search_steps {
    step = (lanes / 2) >> level
    next = at + step
    if step < n {
      at = if @starts[next] <= ticket { next } else { at }
    }
  }

  at
}

// Changes one item's weight.
internal simd fn Sums.add<n>(edit self, at: Lane, change: Int) {
  spec weights = old @weights

  proved require at < weights.size and weights[at] + change >= 0
  proved require weights.sum() + change <= Int.max_value()
  claim @weights == weights.with_item_at(at, weights[at] + change)
  claim every k in 0..n {
    @starts[k] == (old @starts)[k] + if k > at { change } else { 0 }
  }

  claim never panics

  proof total_is_sum(@starts, weights, weights.size)
  for k in 0..n {
    @starts[k] += if k > at { change } else { 0 }
  }

  @weights = proof_only(weights.with_item_at(at, weights[at] + change))
}

internal simd fn Sums.insert<n>(edit self, at: Lane, weight: Weight) {
  spec weights = old @weights

  proved require at <= weights.size < n - 1 and weights.sum() + weight <= Int.max_value()
  claim @weights == weights[..at] + [weight] + weights[at..]
  claim never panics

  proof total_is_sum(@starts, weights, weights.size)
  before = @starts
  for k in 0..n {
    @starts[k] = if k > at { before[max(k - 1, 0)] + weight } else { before[k] }
  }

  @weights = proof_only(weights[..at] + [weight] + weights[at..])
}

// Adds the `count` items of another row after this one's `size`.
internal fn Sums.append<n>(edit self, size: Lane, more: Sums<n>, count: Size) {
  proved require size == @weights.size and count == more.weights.size and size + count < n
  proved require @weights.sum() + more.weights.sum() <= Int.max_value()
  claim @weights == old @weights + more.weights
  claim never panics

  for at in 0..count {
    invariant @weights == old @weights + more.weights[..at]

    @insert(size + at, more.weight(at))
  }
}

internal fn Sums.remove<n>(edit self, at: Lane) {
  proved require at < @weights.size
  claim @weights == (old @weights).without(at)
  claim never panics

  proof @total_fits()
  @add(at, -@weight(at))
  @starts.copy_items(at + 2, at + 1, n - 2 - at)
  @weights = proof_only(@weights.without(at))
}

// Makes two items of one. The first gets `front`, and the second what's left after `dropped`.
internal simd fn Sums.divide<n>(edit self, at: Lane, front: Weight, dropped: Weight = 0) {
  spec weights = old @weights
  spec divided = weights[..at] + [front, weights[at] - front - dropped] + weights[at + 1..]

  proved require at < weights.size < n - 1 and front + dropped <= weights[at]
  claim @weights == divided
  claim every k in 0..=at { @starts[k] == (old @starts)[k] }
  claim @starts[at + 1] == @starts[at] + front
  claim every k in at + 2..n { @starts[k] == (old @starts)[k - 1] - dropped }
  claim never panics

  before = @starts
  middle = before[at] + front
  for k in 0..n {
    @starts[k] = if k <= at {
      before[k]
    } else if k == at + 1 {
      middle
    } else {
      before[max(k - 1, 0)] - dropped
    }
  }

  @weights = proof_only(divided)
}

// Makes one item of this one and the next.
internal fn Sums.join<n>(edit self, at: Lane) {
  spec weights = old @weights
  spec joined = weights[..at] + [weights[at] + weights[at + 1]] + weights[at + 2..]

  proved require at + 1 < weights.size
  claim @weights == joined
  claim never panics

  @starts.copy_items(at + 2, at + 1, n - 2 - at)
  @weights = proof_only(joined)
}

// Removes the items from `at` on, and returns them.
internal fn Sums.split_off<n>(edit self, at: Lane) -> Sums<n> {
  spec weights = old @weights

  proved require at <= weights.size
  claim @weights == weights[..at] and result.weights == weights[at..]
  claim never panics

  var rest = [0; n]
  front = @starts[at]
  for k in 0..n { rest[k] = @starts[min(at + k, n - 1)] - front }
  @starts[at..].fill(front)
  @weights = proof_only(weights[..at])
  Sums { starts: rest, weights: proof_only(weights[at..]) }
}

// Sums that take a quarter of the space while their total fits in 16 bits. Most of a tree's nodes
// are leaves, so the size of theirs decides how much of it stays in the processor's cache.
pub type CompactSums {
  narrow: [u16; lanes],
  wide: Box<Sums<lanes>>?,
  pub readonly weights: ProofOnly<List<Int>>,
}
  claim if @wide is some(wide) { wide.weights == @weights } else { are_totals(@narrow, @weights) }

const max_narrow_total = 0xffff

pub fn CompactSums.new() -> CompactSums {
  claim result.weights.size == 0 and result.wide is none

  CompactSums { narrow: [0; lanes], wide: none, weights: proof_only([]) }
}

// The last of these is past the array, for the cache line that has `wide`.
pub fn CompactSums.prefetch(self) {
  @narrow.prefetch(0)
  @narrow.prefetch(lanes / 2)
  @narrow.prefetch(lanes)
}

pub fn CompactSums.total(self) -> Int {
  claim result == @weights.sum() and result >= 0

  @start(max_items)
}

pub fn CompactSums.start(self, at: Lane) -> Int {
  claim result == @weights[..min(at, @weights.size)].sum()

  proof total_is_sum(@starts(), @weights, min(at, @weights.size))
  if @wide is some(wide) { wide.start(at) } else { @narrow[at] }
}

spec fn CompactSums.starts(self) -> [Int] {
  if @wide is some(wide) { wide.starts } else { @narrow }
}

pub fn CompactSums.weight(self, at: Lane) -> Int {
  claim if at < @weights.size { result == @weights[at] }

  @start(at + 1) - @start(at)
}

internal fn CompactSums.holder(self, ticket: Int) -> Lane {
  proved require 0 <= ticket < @total()
  claim result < @weights.size and 0 <= ticket - @weights[..result].sum() < @weights[result]
  claim never panics

  at = if @wide is some(wide) { wide.holder(ticket) } else { narrow_holder(@narrow, u16(ticket)) }
  proof total_is_sum(@starts(), @weights, at)
  at
}

internal fn CompactSums.add(edit self, at: Lane, change: Int) {
  spec weights = old @weights

  proved require at < weights.size and weights[at] + change >= 0
  proved require weights.sum() + change <= Int.max_value()
  claim @weights == weights.with_item_at(at, weights[at] + change)
  claim never panics

  @make_room(change)
  if edit @wide is some(wide) { wide.add(at, change) } else { narrow_add(edit @narrow, at, change) }
  @weights = proof_only(weights.with_item_at(at, weights[at] + change))
}

internal fn CompactSums.insert(edit self, at: Lane, weight: Weight) {
  spec weights = old @weights

  proved require at <= weights.size < max_items and weights.sum() + weight <= Int.max_value()
  claim @weights == weights[..at] + [weight] + weights[at..]
  claim never panics

  @make_room(weight)
  if edit @wide is some(wide) {
    wide.insert(at, weight)
  } else {
    narrow_insert(edit @narrow, at, u16(weight))
  }

  @weights = proof_only(weights[..at] + [weight] + weights[at..])
}

internal fn CompactSums.remove(edit self, at: Lane) {
  proved require at < @weights.size
  claim @weights == (old @weights).without(at)
  claim never panics

  if edit @wide is some(wide) { wide.remove(at) } else { narrow_remove(edit @narrow, at) }
  @weights = proof_only(@weights.without(at))
}

// Returns the sums of the items from `first` up to but not including `end`.
internal fn CompactSums.part(self, first: Lane, end: Lane) -> CompactSums {
  proved require first <= end <= @weights.size
  claim result.weights == @weights[first..end]
  claim never panics

  proof totals_never_fall(@starts(), @weights)
  spec weights = @weights[first..end]
  before = @start(first)
  if @start(end) - before > max_narrow_total {
    var starts = [0; lanes]
    for k in 0..lanes { starts[k] = @start(min(first + k, end)) - before }
    wide = Box.of(Sums<lanes> { starts, weights: proof_only(weights) })
    return CompactSums { narrow: [0; lanes], wide, weights: proof_only(weights) }
  }

  var narrow = [u16(0); lanes]
  for k in 0..lanes { narrow[k] = u16(@start(min(first + k, end)) - before) }
  CompactSums { narrow, wide: none, weights: proof_only(weights) }
}

fn CompactSums.make_room(edit self, weight: Int) {
  claim @weights == old @weights
  claim @wide is not none or @narrow[max_items] + weight <= max_narrow_total

  if @wide is none and weight > max_narrow_total - Int(@narrow[max_items]) { @widen() }
}

fn CompactSums.widen(edit self) {
  proved require @wide is none
  claim @weights == old @weights and @wide is not none

  var starts = [0; lanes]
  for k in 0..lanes { starts[k] = @narrow[k] }
  @wide = Box.of(Sums<lanes> { starts, weights: @weights })
}

spec fn never_fall(starts: [u16; lanes]) -> Bool {
  every j in 0..lanes {
    every i in 0..=j { starts[i] <= starts[j] }
  }
}

simd fn narrow_holder(starts: [u16; lanes], ticket: u16) -> Lane {
  proved require never_fall(starts) and starts[0] <= ticket < starts[max_items]
  claim result < max_items and starts[result] <= ticket < starts[result + 1]
  claim never panics

  var count: u16 = 0
  for k in 0..lanes {
    invariant count <= k and every i in 0..k { (starts[i] <= ticket) == (i < count) }

    count += u16(starts[k] <= ticket)
  }

  Int(count) - 1
}

simd fn narrow_add(edit starts: [u16; lanes], at: Lane, change: Int) {
  proved require at < max_items and never_fall(starts)
  proved require starts[at + 1] + change >= 0 and starts[max_items] + change <= max_narrow_total
  claim every k in 0..lanes {
    starts[k] == (old starts)[k] + if k > at { change } else { 0 }
  }

  claim never panics

  gain = u16(max(change, 0))
  loss = u16(max(-change, 0))
  for k in 0..lanes {
    starts[k] = if u16(k) > u16(at) { starts[k] + gain - loss } else { starts[k] }
  }
}

simd fn narrow_insert(edit starts: [u16; lanes], at: Lane, weight: u16) {
  proved require never_fall(starts) and starts[max_items] + weight <= max_narrow_total
  claim every k in 0..lanes {
    starts[k] == if k > at { (old starts)[k - 1] + weight } else { (old starts)[k] }
  }

  claim never panics

  before = starts
  for k in 0..lanes {
    starts[k] = if u16(k) > u16(at) { before[max(k - 1, 0)] + weight } else { before[k] }
  }
}

simd fn narrow_remove(edit starts: [u16; lanes], at: Lane) {
  spec removed = (old starts)[at + 1] - (old starts)[at]

  proved require at < max_items and never_fall(starts)
  claim every k in 0..lanes {
    starts[k]
      == if k > at { (old starts)[min(k + 1, max_items)] - removed } else { (old starts)[k] }
  }

  claim never panics

  before = starts
  weight = starts[at + 1] - starts[at]
  for k in 0..lanes {
    starts[k] = if u16(k) > u16(at) { before[min(k + 1, max_items)] - weight } else { before[k] }
  }
}

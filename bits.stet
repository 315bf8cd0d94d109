// A word whose bits each stand for one lane of a node.

import ./sums { Lane, lanes, search_steps }

pub spec fn has_bit(bits: u64, at: Int) -> Bool { 0 <= at < lanes and (bits >> at) & 1 == 1 }

// The number of set bits below a lane.
pub spec fn rank(bits: u64, end: Int) -> Int {
  decreases end
  claim 0 <= result <= max(end, 0)

  if end <= 0 { 0 } else { rank(bits, end - 1) + Int(has_bit(bits, end - 1)) }
}

pub proof fn ranks_never_fall(bits: u64) {
  claim every j in 0..=lanes {
    every i in 0..=j { rank(bits, i) <= rank(bits, j) }
  }
}

pub fn lanes_below(end: Lane) -> u64 { (u64(1) << end) - 1 }

// Counts the set bits below a lane.
pub inline fn count_below(bits: u64, end: Lane) -> Size {
  claim result == rank(bits, end)

  proof ones_are_the_rank(bits, end)
  (bits & lanes_below(end)).count_ones()
}

proof fn ones_are_the_rank(bits: u64, end: Lane) {
  claim (bits & lanes_below(end)).count_ones() == rank(bits, end)
  decreases end

  if end > 0 {
    ones_are_the_rank(bits, end - 1)
    one_more_lane(bits, end - 1)
  }
}

proof fn one_more_lane(bits: u64, at: Lane) {
  require at < lanes - 1
  claim (bits & lanes_below(at + 1)).count_ones()
    == (bits & lanes_below(at)).count_ones() + Int(has_bit(bits, at))
}

// Returns the lane of the set bit that has `n` set bits below it.
pub simd fn nth_set_bit(bits: u64, n: Size) -> Lane {
  claim rank(bits, result) <= n and (result == lanes - 1 or n < rank(bits, result + 1))
  claim never panics

  var at = 0
  for level in 0..search_steps {
    invariant 0 <= at <= lanes - (lanes >> level) and rank(bits, at) <= n
    invariant at + (lanes >> level) == lanes or n < rank(bits, at + (lanes >> level))

    step = (lanes / 2) >> level
    at += step * Int(count_below(bits, at + step) <= n)
  }

  at
}

pub inline fn with_bit(bits: u64, at: Lane) -> u64 {
  claim every end in 0..=at { rank(result, end) == rank(bits, end) }
  claim has_bit(result, at)

  bits | (u64(1) << at)
}

// Clears the bits from `end` on.
pub inline fn bits_below(bits: u64, end: Lane) -> u64 {
  claim every k in 0..=lanes { rank(result, k) == rank(bits, min(k, end)) }

  low = bits & lanes_below(end)
  prove every k in 0..lanes { has_bit(low, k) == (k < end and has_bit(bits, k)) }
  low
}

// Moves the bits from `start` on to the front, and sets the first of them.
pub inline fn bits_from(bits: u64, start: Lane) -> u64 {
  claim every k in 1..=lanes {
    rank(result, k) == 1 + rank(bits, min(start + k, lanes)) - rank(bits, start + 1)
  }

  (bits >> start) | 1
}

// Moves the bits from `at` on up by one, to make room for another.
internal inline fn insert_bit(bits: u64, at: Lane, is_set: Bool) -> u64 {
  proved require not has_bit(bits, lanes - 1)
  claim every k in 0..=at { rank(result, k) == rank(bits, k) }
  claim every k in at + 1..=lanes { rank(result, k) == rank(bits, k - 1) + Int(is_set) }
  claim never panics

  earlier = bits & lanes_below(at)
  more = earlier | (u64(is_set) << at) | ((bits ^ earlier) << 1)
  proof {
    prove every k in 0..at { has_bit(more, k) == has_bit(bits, k) }
  }

  more
}

// Makes one bit of this one and the next, which is set if either was.
internal inline fn join_bits(bits: u64, at: Lane) -> u64 {
  spec lost = Int(has_bit(bits, at) and has_bit(bits, at + 1))

  proved require at < lanes - 1
  claim every k in 0..=at { rank(result, k) == rank(bits, k) }
  claim every k in at + 1..lanes { rank(result, k) == rank(bits, k + 1) - lost }
  claim never panics

  later = (bits >> (at + 1)) | ((bits >> at) & 1)
  fewer = (bits & lanes_below(at)) | (later << at)
  proof {
    prove every k in 0..at { has_bit(fewer, k) == has_bit(bits, k) }
  }

  fewer
}

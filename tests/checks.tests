// Checks that several of the example tests make.

import random { Rng }
import tasks

// A test that expects a panic has to call `sim.allow_panics` first.
pub fn panics<E: Copy>(call: concurrent fn() fails E) -> Bool fails E {
  tasks.isolated(call) catch tasks.StopReport(_) { return true }
  false
}

// The generator is as `random.new(1)` made it.
pub fn is_unused(take rng: Rng) -> Bool {
  var unused = random.new(1)
  rng.next() == unused.next()
}

// Just the expected winners came up, and each one's wins are less than `margin` from its share.
pub fn expect_wins(winners: [Text], shares: [(Str, Int)], margin: Int) {
  var wins = Map<Text, Int>()
  for winner in winners { wins.increment(winner) }

  expect wins.size == shares.size
  for (winner, share) in shares { expect (wins[winner] - share).abs() < margin }
}

// What the large scripts share. It has no main, so it isn't a script itself.

import rangepicks { Entry }

const time_limit = 10s

pub data Wrong { expected: Text }

pub fn check(holds: Bool, expected: Str) {
  if not holds { fail Wrong { expected } }
}

// Times one piece of work, whose name finishes the sentence "It takes under 10s to …".
pub type Timer { work: Text, started: MonotonicTime }

pub fn Timer.start(work: Str) -> Timer { Timer { work, started: Clock.monotonic() } }

// A loop calls this each time around, so that a slow one fails without running for hours.
pub fn Timer.check(self) {
  if Clock.monotonic() - @started >= time_limit {
    fail Wrong { expected: "it takes under {time_limit} to {@work}" }
  }
}

pub fn values(entries: [Entry<Int, Int>]) -> List<Int> { entries.map(entry => entry.value) }

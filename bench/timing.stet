// What the benchmarks share.

// The time goes to standard error, so that two runs' answers on standard output can be compared.
pub fn timed<E>(name: LogLine, work: fn() fails E) fails E {
  start = Clock.monotonic()
  work()
  Log.line("{(Clock.monotonic() - start).ms()} ms to {name}")
}

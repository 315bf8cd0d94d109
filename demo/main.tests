import system { FakeLog, FakeStdout }

test "the demo shows each affordable product that's in stock once" {
  var stdout = FakeStdout.new()
  code = with Console = edit stdout, Log = FakeLog.new() { main() }
  expect code == 0

  output = stdout.out.utf8_lossy()
  shown = products.map(((_, name, _)) => output.count(name))
  expect shown == [0, 0, 1, 1, 0, 1, 1, 1, 1, 0]
  expect output.contains("(83 in stock)")

  // The ranges cover 28 hours, which have 17 errors and 1,663 requests.
  expect output.contains("(of total weight 2513)")
}

import system { FakeLog, FakeStdout }

test "the demo finds the cart's two trips and three stops" {
  var stdout = FakeStdout.new()
  code = with Console = edit stdout, Log = FakeLog.new() { main() }
  printed = stdout.out.utf8_lossy()
  expect code == 0 and printed.contains("Distance 4081.935 m, climb 83.769 m")
  expect (printed.count("Trip at"), printed.count("Stop at"), printed.count("Split at"))
    == (2, 3, 4)
}

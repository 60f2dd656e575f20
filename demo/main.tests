import system { FakeLog, FakeStdout }

test "the demo shows each outcome that it promises" {
  var stdout = FakeStdout.new()
  with Console = edit stdout, Log = FakeLog.new() { main() }

  printed = stdout.out.utf8_lossy()
  expect printed.contains("9 uses left") and printed.contains("8 uses left")
  expect printed.contains("pitch 40, yaw 20: followed; the cables are at 50.0, 10.0, -10.0, -50.0")
  expect printed.contains("pitch 80, yaw 100: scaled back to 49%")
  expect printed.contains("failed: disk 2: its cable lost tension")
  expect printed.contains("failed: disk 1: it met friction")
}

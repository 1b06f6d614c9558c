import system { FakeLog, FakeStdout }

test "the whistle shares the bass's pad, and loses two notes" {
  var stdout = FakeStdout.new()
  code = with Console = edit stdout, Log = FakeLog.new() { main() }
  printed = stdout.out.utf8_lossy()
  expect code == 0
  expect printed.contains("Ben feels  ▄▆▇▇▇▇▇▇▁ ") and printed.contains("Ben sees     ggggggg ")
  expect printed.contains("The bass goes to Ada.") and printed.contains("The whistle goes to Ada.")
  expect printed.contains("26 of 28 notes are played.")
}

import system { FakeLog, FakeStdout }

test "the demo shows a full repair, an uncertain block and a lost stretch" {
  var stdout = FakeStdout.new()
  status = with Console = edit stdout, Log = FakeLog.new() { main() }
  expect status == 0

  printed = stdout.out.utf8_lossy()
  expect printed.count("Meet me at the old lighthouse at nine") == 1
  expect printed.contains("bits 0..70: uncertain")
  expect printed.contains("bits 316..364: lost")
}

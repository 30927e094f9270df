import system { FakeLog, FakeStdout }

test "the tutor finds that the pupil's trouble is distractions" {
  var stdout = FakeStdout.new()
  code = with Console = edit stdout, Log = FakeLog.new() { main() }
  expect code == 0
  printed = stdout.out.utf8_lossy()
  expect printed.lines().size == lessons + 1 and printed.ends_with("  distractions\n")
}

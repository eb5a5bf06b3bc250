import system { FakeLog, FakeStdout }

test "the demo shows a jam, and both cures work" {
  var stdout = FakeStdout.new()
  code = with Console = edit stdout, Log = FakeLog.new() { main() }
  expect code == 0

  verdicts =
    stdout.out.utf8_lossy().lines().filter(line => line.starts_with("These routes")).join(" ")
  expect verdicts == "These routes can gridlock: These routes are safe. These routes are safe."
}

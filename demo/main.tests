import system { FakeLog, FakeStdout }

test "every grid of the demo keeps all of the frame's points" {
  set_time_limit(120s)
  var stdout = FakeStdout.new()
  code = with Console = edit stdout, Log = FakeLog.new() { main() }
  expect code == 0

  rows = stdout.out.utf8_lossy().lines()[1..].map(line => Text(line.words().get(2) else ""))
  expect rows == List.filled(4, "307,200")
}

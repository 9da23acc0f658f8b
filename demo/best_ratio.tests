import system { FakeLog, FakeStdout }

test "the demo prints the best ratio" {
  var stdout = FakeStdout.new()
  code = with Console = edit stdout, Log = FakeLog.new() { main() }
  expect code == 0
  expect stdout.out.utf8_lossy() == "124/71, which is 1.746479\n"
}

import system { FakeLog, FakeStdout }

const expected = """
  14/23 x 89/31 = 1246/713
  30/40 x 35/50 x 45/75 = 63/200, with an error of exactly 1/25400
    30 drives 40
    35 drives 50
    45 drives 75
  """

test "the demo prints a train for each way of asking" {
  var stdout = FakeStdout.new()
  code = with Console = edit stdout, Log = FakeLog.new() { main() }
  expect code == 0
  expect stdout.out.utf8_lossy() == "{expected}\n"
}

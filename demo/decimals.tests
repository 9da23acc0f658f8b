import system { FakeLog, FakeStdout }

const expected = """
  95/67 x 121/104 x 125/118 = 1436875/822224
  ratio: 1.747546897
  error: between 0.000000001489469 and 0.000000001489470
  """

test "the demo prints a train's ratio and error in decimals" {
  var stdout = FakeStdout.new()
  code = with Console = edit stdout, Log = FakeLog.new() { main() }
  expect code == 0
  expect stdout.out.utf8_lossy() == "{expected}\n"
}

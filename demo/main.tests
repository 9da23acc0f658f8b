import system { FakeLog, FakeStdout }

const expected = """
  √2 + 1/3
    term 1, ratio 1/1, between 5/3 and 11/6
    term 1, ratio 2/1, between 5/3 and 11/6
    term 2, ratio 5/3, between 89/51 and 7/4
    term 1, ratio 7/4, between 89/51 and 7/4
    term 24, ratio 173/99, between 886/507 and 1253/717
    the best gears with up to 20 teeth are 7/4
    the best gears with up to 127 teeth are 124/71
    the best gears with up to 400 teeth are 353/202
  [1; 2, 3] ÷ [0; 3]
    term 4, ratio 4/1, between 4/1 and 9/2
    term 3, ratio 13/3, exactly 30/7
    term 2, ratio 30/7, exactly 30/7
    finished, exactly 30/7
  √2 × √2
    unsettled, between 19600/9801 and 9801/4900
    unsettled, between 768398400/384199201 and 384199201/192099600
  """

test "the demo prints its three examples" {
  var stdout = FakeStdout.new()
  code = with Console = edit stdout, Log = FakeLog.new() { main() }
  expect code == 0
  expect stdout.out.utf8_lossy() == "{expected}\n"
}

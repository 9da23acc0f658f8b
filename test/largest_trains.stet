// Checks the answers to the largest requests for a train, and how long they take.
import confrac { Gears, Number, Unsettled }
import /tests/support/script { Timer, check, default_time_limit }

fn expect_answer(
  number: Number,
  gears: Gears,
  expected: Str,
  time_limit: Duration = default_time_limit,
) {
  timer = Timer.start(time_limit)
  answer = ("{number.best_train(3, gears)}") catch Unsettled(_) { "unsettled" }
  timer.finish(answer)
  check(answer == expected)
}

fn main() {
  wanted = Number.sqrt(2).add(Number.ratio(1, 3))
  expect_answer(wanted, :range(12, 127), "95/67 x 121/104 x 125/118 = 1436875/822224", 2s)
  expect_answer(wanted, :range(1, 256), "151/103 x 171/149 x 188/181 = 4854348/2777807")
  expect_answer(wanted, :range(745, 1000), "919/766 x 935/767 x 981/821 = 842938965/482355562")
  spread = List.filled_by(50, at => 20 + 3 * at)
  expect_answer(wanted, :box(spread), "23/38 x 101/44 x 161/128 = 374003/214016")

  // Millions of trains tie for this one.
  hidden_one = Number.sqrt(2).div(Number.sqrt(2))
  expect_answer(hidden_one, :range(1, 256), "1/1 x 1/1 x 1/1 = 1/1")

  // Many of the nearest pairs of groups need the same gear twice.
  lopsided = [1, 2, 3] + List.filled_by(47, at => 1000 - at)
  expect_answer(hidden_one, :box(lopsided), "960/962 x 975/972 x 999/1000 = 1/1")

  // This is midway between two trains, so the bounds are tried after each of many terms.
  midway = Number.ratio(43_478_063_515_425_099, 24_879_483_132_754_432)
  expect_answer(hidden_one.mul(midway), :range(745, 1000), "unsettled")
}

// Checks the answers to long running totals of plain ratios, and how long they take.
import confrac { Number }

type Problem = wrong_answer | too_slow

// Works out `next(total, at)` for each position, and asks for the last total's best ratio.
fn expect_total(
  start: Number,
  count: Int,
  expected: Str,
  next: fn(Number, Int) -> Number fails confrac.DivisionByZero,
) {
  began = Clock.monotonic()
  var total = start
  for at in 0..count {
    total = next(total, at)
    if Clock.monotonic() - began > 10s { fail Problem.too_slow }
  }

  answer = "{total.best_ratio(127)}"
  taken = Clock.monotonic() - began
  Console.print("{answer} from {count} ratios, in {taken}")
  if answer != expected { fail Problem.wrong_answer }
  if taken > 10s { fail Problem.too_slow }
}

fn main() {
  expect_total(
    Number.whole(0),
    10_000,
    "333/106",
    (sum, at) => sum.add(Number.ratio(if at % 2 == 0 { 4 } else { -4 }, 2 * at + 1)),
  )
  expect_total(
    Number.whole(1),
    3650,
    "61/37",
    (product, _) => product.mul(Number.ratio(7301, 7300)),
  )
}

// Times two long running totals whose best ratios are known: a series for π, and ten years of daily
// interest.
import confrac { Number }
import /tests/support/script { Timer, check }

// Works out `next(total, at)` for each position, and asks for the last total's best ratio.
fn expect_total(
  start: Number,
  count: Int,
  expected: Str,
  next: fn(Number, Int) -> Number fails confrac.DivisionByZero,
) {
  timer = Timer.start()
  var total = start
  for at in 0..count {
    total = next(total, at)
    timer.check()
  }

  answer = "{total.best_ratio(127)}"
  timer.finish("{answer} from {count} ratios")
  check(answer == expected)
}

fn main() {
  expect_total(
    Number.whole(0),
    10_000,
    "333/106",
    (sum, at) => sum.add(Number.ratio(if at % 2 == 0 { 4 } else { -4 }, 2 * at + 1)),
  )
  expect_total(
    Number.whole(1),
    3650,
    "61/37",
    (product, _) => product.mul(Number.ratio(7301, 7300)),
  )
}

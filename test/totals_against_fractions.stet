// Times long running totals of plain ratios, for every operation and with the total first, second
// or both. Each has to be exactly what schoolbook fractions give.
import big { Integer }
import confrac { Number, Ratio }
import /tests/support/fraction { Fraction }
import /tests/support/sample { Model, Operator, Sample, combine }
import /tests/support/script { Timer, check }

const count = 10_000

// The value by the schoolbook rules, which is never reduced.
data Total { value: Fraction }

Total is Model {
  fn combine(self, operator: Operator, other: Total) -> Total {
    Total { value: operator.apply(@value, other.value) else panic("no ratio here is zero") }
  }
}

fn ratio(top: Int, bottom: Int) -> Sample<Total> {
  value = Fraction { top: Integer.from_int(top), bottom: Integer.from_int(bottom) }
  Sample { number: Number.ratio(top, bottom), model: Total { value } }
}

fn expect_value(number: Number, expected: Ratio) {
  check(number.expand().step(work_limit: 0).bounds == :exactly(expected))
}

fn check_total(operator: Operator, goes_first: Bool) {
  timer = Timer.start()
  var total = ratio(1, 1)
  for at in 1..=count {
    part = ratio(2 * at, 2 * at - 1)
    total = if goes_first { combine(total, operator, part) } else { combine(part, operator, total) }
    timer.check()
  }

  expect_value(total.number, Ratio.from_big(total.model.value.top, total.model.value.bottom))
  timer.finish("{operator}, {count} times")
}

// Each round gives the number back, but would multiply its length if common factors were kept.
fn check_reuse() {
  timer = Timer.start()
  var x = Number.ratio(-355, 113)
  for _ in 0..count {
    x = (copy x).add(copy x).sub(x)
    x = (copy x).mul(copy x).div(x)
    timer.check()
  }

  expect_value(x, Ratio(-355, 113))
}

fn main() {
  check_reuse()
  for operator in Operator.all {
    for goes_first in [true, false] { check_total(operator, goes_first) }
  }
}

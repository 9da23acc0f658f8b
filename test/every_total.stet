// Checks that a long run of any operation on plain ratios is exact and quick, whether the total
// comes first, second or both.
import big { Integer }
import confrac { Number, Ratio }
import /tests/support/fraction { Fraction }
import /tests/support/sample { Model, Operator, Sample, combine }

type Problem = wrong_answer | too_slow

const count = 10_000

// The value by the schoolbook rules, which is never reduced.
data Total { value: Fraction }

Total is Model {
  fn combine(self, operator: Operator, other: Total) -> Total {
    Total { value: operator.apply(@value, other.value) else panic("no ratio here is zero") }
  }
}

fn ratio(top: Int, bottom: Int) -> Sample<Total> {
  value = Fraction { top: Integer.from_int(top), bottom: Integer.from_int(bottom) }
  Sample { number: Number.ratio(top, bottom), model: Total { value } }
}

fn expect_in_time(began: MonotonicTime) {
  if Clock.monotonic() - began > 10s { fail Problem.too_slow }
}

fn expect_value(number: Number, expected: Ratio) {
  if number.expand().step(work_limit: 0).bounds != :exactly(expected) { fail Problem.wrong_answer }
}

fn check_total(operator: Operator, goes_first: Bool) {
  began = Clock.monotonic()
  var total = ratio(1, 1)
  for at in 1..=count {
    part = ratio(2 * at, 2 * at - 1)
    total = if goes_first { combine(total, operator, part) } else { combine(part, operator, total) }
    expect_in_time(began)
  }

  expect_value(total.number, Ratio.from_big(total.model.value.top, total.model.value.bottom))
  expect_in_time(began)
  Console.print("{operator}, {count} times, in {Clock.monotonic() - began}")
}

// Each round gives the number back, but would multiply its length if common factors were kept.
fn check_reuse() {
  began = Clock.monotonic()
  var x = Number.ratio(-355, 113)
  for _ in 0..count {
    x = (copy x).add(copy x).sub(x)
    x = (copy x).mul(copy x).div(x)
    expect_in_time(began)
  }

  expect_value(x, Ratio(-355, 113))
}

fn main() {
  check_reuse()
  for operator in Operator.all {
    for goes_first in [true, false] { check_total(operator, goes_first) }
  }
}

// Checks that a long run of any operation on plain ratios is exact and quick, whether the total
// comes first, second or both.
import big { Integer }
import confrac { Number, Ratio }

type Problem = wrong_answer | too_slow
type Operator = add | sub | mul | div

const count = 10_000

// A number, and its value by the schoolbook rules.
data Sample { number: Number, top: Integer, bottom: Integer }

fn ratio(top: Int, bottom: Int) -> Sample {
  Sample {
    number: Number.ratio(top, bottom),
    top: Integer.from_int(top),
    bottom: Integer.from_int(bottom),
  }
}

fn combine(take a: Sample, operator: Operator, take b: Sample) -> Sample {
  (left, right, bottoms) = (a.top.mul(b.bottom), b.top.mul(a.bottom), a.bottom.mul(b.bottom))
  match operator {
    :add => Sample { number: a.number.add(b.number), top: left.add(right), bottom: bottoms }
    :sub => Sample { number: a.number.sub(b.number), top: left.sub(right), bottom: bottoms }
    :mul => Sample { number: a.number.mul(b.number), top: a.top.mul(b.top), bottom: bottoms }
    :div => Sample { number: a.number.div(b.number), top: left, bottom: right }
  }
}

fn expect_in_time(began: MonotonicTime) {
  if Clock.monotonic() - began > 10s { fail Problem.too_slow }
}

fn expect_value(number: Number, expected: Ratio) {
  if number.expand().step(work_limit: 0).bounds != :exactly(expected) { fail Problem.wrong_answer }
}

fn check_total(operator: Operator, goes_first: Bool) {
  began = Clock.monotonic()
  var total = ratio(1, 1)
  for at in 1..=count {
    part = ratio(2 * at, 2 * at - 1)
    total = if goes_first { combine(total, operator, part) } else { combine(part, operator, total) }
    expect_in_time(began)
  }

  expect_value(total.number, Ratio.from_big(total.top, total.bottom))
  expect_in_time(began)
  Console.print("{operator}, {count} times, in {Clock.monotonic() - began}")
}

// Each round gives the number back, but would multiply its length if common factors were kept.
fn check_reuse() {
  began = Clock.monotonic()
  var x = Number.ratio(-355, 113)
  for _ in 0..count {
    x = (copy x).add(copy x).sub(x)
    x = (copy x).mul(copy x).div(x)
    expect_in_time(began)
  }

  expect_value(x, Ratio(-355, 113))
}

fn main() {
  check_reuse()
  for operator in Operator.all {
    for goes_first in [true, false] { check_total(operator, goes_first) }
  }
}

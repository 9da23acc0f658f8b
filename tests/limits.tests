// Limits that are only known at run time, such as those that a user types.
import confrac { InvalidLimit, Number }

const largest_work_limit = 1 << 56

// Each of these returns the answer for √2, or the failure's message.
fn first_step(work_limit: Int) -> Text {
  step = Number.sqrt(2).expand().step(work_limit) catch e { return "{e}" }
  if step.outcome is :term(term) { "term {term}" } else { "no term" }
}

fn best_ratio(denominator: Int, numerator: Int, work_limit: Int) -> Text {
  ("{Number.sqrt(2).best_ratio(denominator, numerator, work_limit)}") catch e { "{e}" }
}

fn best_train(stages: Int, most_teeth: Int, work_limit: Int) -> Text {
  ("{Number.sqrt(2).best_train(stages, :range(12, most_teeth), work_limit)}") catch e { "{e}" }
}

test first_step {
  -1                     => "a work limit runs from 0 to 2^56, not -1"
  0                      => "no term"
  largest_work_limit     => "term 1"
  largest_work_limit + 1 => "a work limit runs from 0 to 2^56, not 72057594037927937"
}

test best_ratio {
  0, 9, 9                      => "the largest denominator has to be at least 1, not 0"
  -5, 9, 9                     => "the largest denominator has to be at least 1, not -5"
  9, 0, 9                      => "the largest numerator has to be at least 1, not 0"
  9, 9, -1                     => "a work limit runs from 0 to 2^56, not -1"
  9, 9, largest_work_limit + 1 => "a work limit runs from 0 to 2^56, not 72057594037927937"
  0, 9, -1                     => "the largest denominator has to be at least 1, not 0"
  1, 1, 1000                   => "1/1"
  9, 9, largest_work_limit     => "7/5"
}

test best_train {
  1, 127, -1                     => "a work limit runs from 0 to 2^56, not -1"
  1, 127, largest_work_limit + 1 => "a work limit runs from 0 to 2^56, not 72057594037927937"
  4, 127, -1                     => "a train has 1 to 3 stages, not 4"
  1, 11, -1                      => "the range's least is above its most"
  1, 127, largest_work_limit     => "99/70 = 99/70"
}

type Near = Int where -2 <= it <= 2

// Most of these are next to an end of some limit's range.
type Typed = any_int(Int) | near_zero(Near) | near_largest(Near)

fn Typed.value(self) -> Int {
  match self {
    :any_int(value) => value
    :near_zero(offset) => offset
    :near_largest(offset) => largest_work_limit + offset
  }
}

// The word for the first limit that's wrong, if any is.
fn first_wrong(denominator: Int, numerator: Int, work_limit: Int) -> Str? {
  if denominator < 1 { return "denominator" }
  if numerator < 1 { return "numerator" }
  if work_limit < 0 or work_limit > largest_work_limit { "work limit runs" } else { none }
}

fn word_in(answer: Str) -> Str? {
  ["denominator", "numerator", "work limit runs"].first_where(word => answer.contains(word))
}

test "any limits get an answer, or a failure that names the first wrong one" (
  typed: (Typed, Typed, Typed),
) {
  (denominator, numerator, work_limit) = (typed.0.value(), typed.1.value(), typed.2.value())
  expect word_in(best_ratio(denominator, numerator, work_limit))
    == first_wrong(denominator, numerator, work_limit)
  expect word_in(first_step(work_limit)) == first_wrong(1, 1, work_limit)
  expect word_in(best_train(1, 127, work_limit)) == first_wrong(1, 1, work_limit)
}

test "a bad limit is refused whatever the number, even one that needs no reading" {
  number = each(Number.whole(1), Number.whole(1).div(Number.whole(0)))
  expect number.expand().step(-1) fails InvalidLimit.work_limit(-1)
  expect number.best_ratio(0) fails InvalidLimit.max_denominator(0)
  expect number.best_ratio(1, -3, -1) fails InvalidLimit.max_numerator(-3)
  expect number.best_train(1, :range(1, 2), -1) fails InvalidLimit.work_limit(-1)
}

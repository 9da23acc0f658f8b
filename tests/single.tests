// Numbers by themselves, with no arithmetic.
import confrac { Number, Ratio }
import ./helpers { e, outcomes, ratios, root_two, root_two_up_to, steps }

expect outcomes(Number.whole(-7), 3) == "-7 . ."
expect outcomes(Number.ratio(415, 93), 5) == "4 2 6 7 ."
expect outcomes(Number.ratio(1, -3), 4) == "-1 1 2 ."
expect outcomes(Number.finite([4, 2, 6, 6, 1]), 5) == "4 2 6 7 ."
expect outcomes(Number.repeating([], [1, 2]), 5) == "1 2 1 2 1"
expect outcomes(e(), 10) == "2 1 2 1 1 4 1 1 6 1"
expect ratios(root_two(), 5) == "1/1 3/2 7/5 17/12 41/29"
expect Number.ratio(1, 0) fails confrac.DivisionByZero {}
expect Number.repeating([1], [2, 0]) fails :not_positive(2)

test "the bounds close in on a finite number, and are exact from its last term on" {
  bounds = steps(Number.finite([4, 2, 6]), 4).map(step => "{step.bounds}")
  expect bounds == ["between 4/1 and 5/1", "between 13/3 and 9/2", "exactly 58/13", "exactly 58/13"]
}

test "bounds leave out their ends" {
  bounds = root_two().expand().step().bounds
  expect bounds.contains(Ratio(3, 2))
  expect not bounds.contains(Ratio(1, 1)) and not bounds.contains(Ratio(2, 1))
}

test "a step that may read nothing is unsettled, and can be resumed" {
  idle = root_two().expand().step(work_limit: 0)
  expect idle.outcome == :unsettled and idle.ratio is none and idle.bounds == :unbounded

  resumed = idle.rest.step(work_limit: 1)
  expect resumed.ratio == Ratio(1, 1) and resumed.rest.terms_read == 1
}

test "an earlier expansion can be resumed again" {
  saved = e().expand().step().rest
  expect saved.step().rest.step().ratio == Ratio(8, 3)
  expect saved.step().ratio == Ratio(3, 1)
}

fn square(position: Int) -> confrac.Term { position * position }

expect outcomes(Number.from_rule(-5, square), 5) == "-5 1 4 9 16"

test "a rule is only asked for the terms that are needed" {
  // Four terms put it between 24/17 and 17/12, so a third more is between 89/51 and 7/4.
  number = root_two_up_to(3).add(Number.ratio(1, 3))
  expect outcomes(number, 4) == "1 1 2 1"
}

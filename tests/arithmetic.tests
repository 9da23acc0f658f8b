// The expected terms come from exact fractions that are within 10^-400 of each input.
import confrac { DivisionByZero, Number, Ratio }
import ./helpers { e, hidden_two, hidden_zero, outcomes, ratios, root_two, steps }

fn one() -> Number { Number.whole(1) }

fn third() -> Number { Number.finite([0, 3]) }

expect outcomes(root_two().add(third()), 14) == "1 1 2 1 24 1 2 1 2 12 2 1 2 1"
expect ratios(root_two().add(third()), 5) == "1/1 2/1 5/3 7/4 173/99"
expect outcomes(root_two().sub(e()), 14) == "-2 1 2 3 2 6 3 17 1 1 3 3 1 8"
expect outcomes(root_two().mul(e()), 14) == "3 1 5 2 2 1 1 1 1 1 1 13 1 1"
expect outcomes(root_two().div(e()), 14) == "0 1 1 11 1 5 4 3 6 1 4 1 46 1"
expect outcomes(e().add(one()).div(e().sub(one())), 8) == "2 6 10 14 18 22 26 30"
expect outcomes(e().div(one().sub(root_two())), 14) == "-7 2 3 2 303 2 1 1 6 2 8 2 1 4"

test "finite inputs give the exact finite answer" {
  expect outcomes(third().add(Number.finite([0, 1, 2])), 2) == "1 ."
  expect outcomes(third().sub(third()), 2) == "0 ."
  expect outcomes(Number.finite([4, 2, 6, 7]).div(Number.ratio(-5, 3)), 6) == "-3 3 10 . . ."
}

test "terms may outgrow an Int" {
  largest = Number.finite([Int.max_value()])
  expect outcomes(largest.mul(largest), 2) == "85070591730234615847396907784232501249 ."
}

test "zero times an endless number is exactly zero" {
  expect outcomes(Number.whole(0).mul(e()), 2) == "0 ."
  expect outcomes(third().sub(third()).div(e()), 2) == "0 ."
}

fn first_term_and_reads(number: Number) -> Text {
  step = number.expand().step()
  if step.outcome is :term(term) { "{term} after {step.rest.terms_read}" } else { "none" }
}

test "nothing is read for a term that's certain, even if a part has no bounds" {
  zero = Number.whole(0)
  roots = Number.sqrt(2).add(Number.sqrt(3)).add(Number.sqrt(5))
  idle = each(zero.mul(roots), roots.mul(zero)).expand().step(work_limit: 0)
  expect idle.ratio == Ratio(0, 1) and idle.bounds == :exactly(Ratio(0, 1))

  // Only the divisor is read, to see that it isn't zero.
  expect first_term_and_reads(zero.mul(roots.add(one().div(e())))) == "0 after 1"

  // Each inverse is known only to be below -1, or above 1.
  (negative, positive) = (Number.repeating([-1], [2]), Number.repeating([0], [2]))
  expect first_term_and_reads(one().div(one().div(negative))) == "-1 after 1"
  expect first_term_and_reads(one().div(one().div(positive).add(one().div(positive))))
    == "0 after 2"
}

test "a term that can't be settled gives bounds, which resuming narrows" {
  first = hidden_two().expand().step(work_limit: 4)
  expect first.outcome == :unsettled and first.ratio is none
  expect first.bounds == :between(Ratio(16, 9), Ratio(9, 4))

  second = first.rest.step(work_limit: 2)
  expect second.outcome == :unsettled and second.rest.terms_read == 6
  expect second.bounds == :between(Ratio(49, 25), Ratio(100, 49))
}

test "a step reads at most 1,000 terms unless it's told otherwise" {
  step = hidden_two().expand().step()
  expect step.outcome == :unsettled and step.rest.terms_read == 1000
}

test "an unsettled operand only holds up the terms that depend on it" {
  expect outcomes(hidden_two().add(e()), 8) == "4 1 2 1 1 4 1 1"
  expect outcomes(hidden_two().add(third()), 3) == "2 ? ?"
}

test "an unsettled step keeps the last ratio" {
  expect steps(hidden_two().add(third()), 2)[1].ratio == Ratio(2, 1)
}

test "a division by zero fails, wherever it is" {
  undefined = e().div(each(Number.whole(0), third().sub(third()), Number.whole(0).mul(e())))
  number = each(undefined, one().div(undefined), Number.whole(0).mul(undefined), e().add(undefined))
  expect number.expand().step() fails DivisionByZero {}
}

test "a divisor that might be zero gives no term and no bounds" {
  doubtful = each(one(), Number.whole(0), hidden_zero()).div(hidden_zero())
  number = each(doubtful, one().div(doubtful), Number.whole(0).mul(doubtful))
  step = number.expand().step(work_limit: 50)
  expect step.outcome == :unsettled and step.bounds == :unbounded
}

test "an input that hardly matters is hardly read" {
  tiny = root_two().div(Number.whole(1_000_000_000_000))

  // Adding anything moves e's bounds off the edge of a term, so it takes 11 of e's and 1 of tiny's.
  expect steps(e().add(tiny), 10)[9].rest.terms_read == 12
}

fn many_roots() -> Number {
  var sum = Number.whole(0)
  for k in 1..=1200 { sum = sum.add(Number.sqrt(k * k + 1)) }
  sum
}

test "zero times a quotient reads only the divisor" {
  (zero, quotient) = (Number.whole(0), each(Number.sqrt(3), many_roots()).div(Number.sqrt(2)))
  step = each(zero.mul(quotient), quotient.mul(zero)).expand().step(work_limit: 1)
  expect step.outcome is :term(term) and term.is_zero()
  expect step.bounds == :exactly(Ratio(0, 1)) and step.rest.terms_read == 1
}

test "a product reads only its divisors once its zero is known" {
  (list, root) = (Number.finite([0]), Number.sqrt(2))
  quotient = Number.sqrt(3).div(Number.sqrt(5).div(root))
  (product, reads) =
    each((Number.whole(0).mul(quotient), 2), (root.mul(list), 2), (list.mul(root), 1))

  expect first_term_and_reads(product) == "0 after {reads}"
  expect product.expand().step().bounds == :exactly(Ratio(0, 1))
}

test "zero times a quotient still fails if the divisor is zero" {
  list = Number.finite([4, 2, 6])
  expect Number.whole(0)
    .mul(Number.sqrt(3).div(list.sub(list)))
    .expand()
    .step() fails DivisionByZero {}
}

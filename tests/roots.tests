import confrac { DivisionByZero, NegativeSquare, Number, Ratio }
import ./support/fraction { Fraction }
import ./helpers { outcomes, steps }

expect outcomes(Number.sqrt(2), 4) == "1 2 2 2"
expect outcomes(Number.sqrt(61), 13) == "7 1 4 3 1 2 2 1 3 4 1 14 1"
expect outcomes(Number.sqrt_of_ratio(Ratio(2, 3)), 6) == "0 1 4 2 4 2"
expect Number.sqrt(-1) fails NegativeSquare {}

test "a perfect square has a finite root" {
  expect outcomes(Number.sqrt(0), 2) == "0 ."
  expect outcomes(Number.sqrt(49), 2) == "7 ."
  expect outcomes(Number.sqrt_of_ratio(Ratio(18, 8)), 3) == "1 2 ."
}

test "a root that's a fraction combines exactly, with no reading" {
  root = Number.sqrt_of_ratio(Ratio(18, 8))
  (number, whole) = each((root.add(Number.ratio(1, 2)), 2), (root.mul(Number.ratio(2, 3)), 1))
  first = number.expand().step(work_limit: 0)
  expect first.outcome is :term(term) and term.to_int() == whole
  expect first.bounds == :exactly(Ratio(whole, 1))
  expect first.rest.step(work_limit: 0).outcome == :finished

  undefined = Number.whole(1).div(root.sub(Number.ratio(3, 2)))
  expect undefined.expand().step(work_limit: 0) fails DivisionByZero {}
}

test "the largest Int has a root" {
  root = Number.sqrt(Int.max_value())
  expect outcomes(root, 5) == "3037000499 1 40 1 3"

  third = steps(root, 3)[2]
  expect third.ratio == Ratio(124_517_020_499, 41)
  expect "{third.bounds}" == "between 124517020499/41 and 127554020999/42"
}

fn squared(ratio: Ratio) -> Fraction { Fraction.of(ratio).mul(Fraction.of(ratio)) }

type Top = Int where it >= 0
type Bottom = Int where it >= 1

test "a root's bounds square to either side of its square" (top: Top, bottom: Bottom) {
  square = Ratio(top, bottom)
  for step in steps(Number.sqrt_of_ratio(square), 25) {
    match step.bounds {
      :exactly(root) => expect squared(root).compare(Fraction.of(square)) == 0
      :between(low, high) => {
        expect squared(low).compare(Fraction.of(square)) < 0
        expect squared(high).compare(Fraction.of(square)) > 0
      }
      :unbounded => expect false
    }
  }
}

import confrac { NegativeSquare, Number, Ratio }
import ./fraction { Fraction }
import ./helpers { outcomes, steps }

expect outcomes(Number.sqrt(2), 4) == "1 2 2 2"
expect outcomes(Number.sqrt(61), 13) == "7 1 4 3 1 2 2 1 3 4 1 14 1"
expect outcomes(Number.sqrt_of_ratio(Ratio(2, 3)), 6) == "0 1 4 2 4 2"
expect Number.sqrt(-1) fails NegativeSquare {}

test "a perfect square has a finite root" {
  expect outcomes(Number.sqrt(0), 2) == "0 ."
  expect outcomes(Number.sqrt(49), 2) == "7 ."
  expect outcomes(Number.sqrt_of_ratio(Ratio(18, 8)), 3) == "1 2 ."
}

fn squared(ratio: Ratio) -> Fraction { Fraction.of(ratio).mul(Fraction.of(ratio)) }

type Top = Int where it >= 0
type Bottom = Int where it >= 1

test "a root's bounds square to either side of its square" (top: Top, bottom: Bottom) {
  square = Ratio(top, bottom)
  for step in steps(Number.sqrt_of_ratio(square), 25) {
    match step.bounds {
      :exactly(root) => expect squared(root).compare(Fraction.of(square)) == 0
      :between(low, high) => {
        expect squared(low).compare(Fraction.of(square)) < 0
        expect squared(high).compare(Fraction.of(square)) > 0
      }
      :unbounded => expect false
    }
  }
}

// Zeros that only show as their inputs are read. An endless one never does.
import big { Integer }
import confrac { Bounds, DivisionByZero, Number, Progression, Ratio }
import ./helpers { hidden_zero }
import ./support/fraction { Fraction }

fn minus_itself(number: Number) -> Number { number.sub(number) }

fn finite_zero() -> Number { minus_itself(Number.finite([4, 2, 6])) }

fn endless_zeros() -> List<Number> {
  root = Number.sqrt(2)
  [minus_itself(root), hidden_zero(root)]
}

fn inverse(number: Number) -> Number { Number.whole(1).div(number) }

test "a finite zero times an endless one is exactly zero, either way round" {
  (w, z) = (finite_zero(), each(endless_zeros()))
  product = each(w.mul(z), z.mul(w))
  step = product.expand().step()
  expect step.outcome == :term(Integer.from_int(0)) and step.bounds == :exactly(Ratio(0, 1))
  expect inverse(product).expand().step() fails DivisionByZero {}

  train = product.add(Number.ratio(5, 12)).best_train(1, :box([1, 2, 3]))
  expect "{train}, {train.error}" == "1/2 = 1/2, exactly 1/12"
}

test "a divisor that can't be told from zero doesn't hide one that's zero" {
  (w, doubtful) = (finite_zero(), inverse(each(endless_zeros())))
  alone = doubtful.expand().step()
  expect alone.outcome == :unsettled and alone.bounds == :unbounded

  number = each(
    doubtful.add(inverse(w)),
    inverse(w).add(doubtful),
    doubtful.div(w),
    doubtful.div(Number.whole(0)),
  )

  expect number.expand().step() fails DivisionByZero {}
}

fn are_closer_than(bounds: Bounds, places: Size) -> Bool {
  :between(low, high) = bounds else return false
  limit = Fraction { top: Integer.from_int(1), bottom: Integer.from_int(10).pow(places) }
  Fraction.of(high).sub(Fraction.of(low)).compare(limit) < 0
}

test "a product of two endless zeros closes in fast, either way round" {
  slow = minus_itself(Number.repeating([1], [1]))
  fast = minus_itself(Number.patterned([2], [Progression { first: 6, step: 4 }]))
  step = each(slow.mul(fast), fast.mul(slow)).expand().step()
  expect step.outcome == :unsettled and step.rest.terms_read == 1000
  expect step.bounds.contains(Ratio(0, 1)) and are_closer_than(step.bounds, 600)
}

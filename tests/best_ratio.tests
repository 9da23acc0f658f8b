import confrac { DivisionByZero, Number, Ratio, Unsettled }
import ./helpers { e, hidden_two, root_two, root_two_up_to }

fn pi() -> Number { Number.finite([3, 7, 15, 1, 292, 1, 1, 1, 2]) }

expect pi().best_ratio(100) == Ratio(311, 99)
expect pi().best_ratio(1000) == Ratio(355, 113)
expect pi().best_ratio(200, max_numerator: 200) == Ratio(179, 57)
expect e().best_ratio(1) == Ratio(3, 1)
expect root_two().add(Number.ratio(1, 3)).best_ratio(100) == Ratio(173, 99)
expect e().div(Number.whole(0)).best_ratio(9) fails DivisionByZero {}

test "the limits may be as large as an Int" {
  best = root_two().best_ratio(Int.max_value(), Int.max_value())
  expect best == Ratio(6_882_627_592_338_442_563, 4_866_752_642_924_153_522)
}

test "the best ratio can be certain when no term is" {
  expect hidden_two().best_ratio(1000, work_limit: 50) == Ratio(2, 1)
}

test "a tie at an end of the bounds doesn't count, since the value isn't there" {
  // One term puts the root between 1 and 2.
  expect root_two().add(Number.ratio(1, 2)).best_ratio(1, work_limit: 1) == Ratio(2, 1)
  expect Number.ratio(-1, 2).sub(root_two()).best_ratio(1, work_limit: 1) == Ratio(-2, 1)
}

// No number of terms can show whether this is nearer 0 or 1.
fn hidden_half() -> Number { hidden_two().div(Number.whole(4)) }

test "a tie that can't be settled fails with the bounds" {
  expect hidden_half().best_ratio(1, work_limit: 4) fails Unsettled { bounds: :between(_, _) }
}

test "the first term keeps to the work limit" {
  two = hidden_two()
  expect two.best_ratio(1, work_limit: 0) fails Unsettled { bounds: :unbounded }
  expect two.best_ratio(1, work_limit: 2) fails Unsettled(failure)
    and failure.bounds == :between(Ratio(1, 1), Ratio(4, 1))
}

test "a ratio needs none of the work limit" {
  expect Number.ratio(355, 113).best_ratio(10, work_limit: 0) == Ratio(22, 7)
}

test "a value that's only bounded on one side is unsettled" {
  // One term shows that this is above 1, which would be enough to choose 1/1.
  golden = Number.whole(1).div(Number.repeating([0], [1]))
  expect golden.best_ratio(1, 1, work_limit: 1) fails Unsettled { bounds: :unbounded }
  expect golden.best_ratio(1, 1, work_limit: 2) == Ratio(1, 1)
}

test "each later term has the same work limit to itself" {
  // Two reads give the term 0, and two more put each root between 4/3 and 3/2.
  expect hidden_half().best_ratio(1, work_limit: 2) fails Unsettled(failure)
    and failure.bounds == :between(Ratio(4, 9), Ratio(9, 16))
}

test "the work limit is 1,000 unless it's given" {
  stuck = hidden_half().expand().step().rest.step(work_limit: 1000)
  expect hidden_half().best_ratio(1) fails Unsettled(failure) and failure.bounds == stuck.bounds
}

// Tries every ratio, in the order that wins a tie.
fn best_by_search(top: Int, bottom: Int, max_denominator: Int, max_numerator: Int) -> Ratio {
  var best_top = 0, best_bottom = 1
  for q in 1..=max_denominator {
    for size in 0..=max_numerator {
      for p in [size, -size] {
        error = (top * q - p * bottom).abs() * best_bottom
        if error < (top * best_bottom - best_top * bottom).abs() * q {
          (best_top, best_bottom) = (p, q)
        }
      }
    }
  }

  Ratio(best_top, best_bottom)
}

test "every small case agrees with a search" {
  for top in -25..=25 {
    for bottom in 1..=12 {
      number = Number.ratio(top, bottom)
      for limit in 1..=7 {
        expect number.best_ratio(limit) == best_by_search(top, bottom, limit, 25)
        for max_numerator in [1, 2, 5] {
          expected = best_by_search(top, bottom, limit, max_numerator)
          expect number.best_ratio(limit, max_numerator) == expected
        }
      }
    }
  }
}

type Teeth = Int where 1 <= it <= 60

test "a sum's best ratio agrees with a search" (top: i8, denominator: Teeth, numerator: Teeth) {
  number = root_two().add(Number.ratio(top, 20))

  // 22619537/15994428 is within 10^-14 of the square root of 2.
  near_top = 22_619_537 * 20 + Int(top) * 15_994_428
  expected = best_by_search(near_top, 15_994_428 * 20, denominator, numerator)
  expect number.best_ratio(denominator, numerator) == expected
}

type Sixtieths = Int where -150 <= it <= 150
type Width = Int where 1 <= it <= 60
type FewTeeth = Int where 1 <= it <= 5

// With so few teeth, many ties fall on a whole number of sixtieths.
test "it's only unsettled if the bounds allow two answers" (
  low: Sixtieths,
  width: Width,
  denominator: FewTeeth,
  numerator: FewTeeth,
) {
  // One read puts the fraction between 0 and 1.
  fraction = Number.repeating([0], [1])
  number = fraction.mul(Number.ratio(width, 60)).add(Number.ratio(low, 60))
  first = number.expand().step(work_limit: 1)
  expect first.bounds == :between(Ratio(low, 60), Ratio(low + width, 60))

  above_low = best_by_search(low * 1000 + 1, 60_000, denominator, numerator)
  below_high = best_by_search((low + width) * 1000 - 1, 60_000, denominator, numerator)
  if above_low == below_high {
    expect number.best_ratio(denominator, numerator, work_limit: 1) == above_low
  } else if first.outcome is :unsettled {
    expect number.best_ratio(denominator, numerator, work_limit: 1) fails Unsettled { .. }
  }
}

test "a large work limit costs nothing once the answer is certain" {
  root = root_two_up_to(100)
  expect root.mul(root).best_ratio(1000, work_limit: 1_000_000_000) == Ratio(2, 1)
}

fn best_for_end(end: Ratio, denominator: Int, numerator: Int) -> Ratio {
  top = end.numerator.to_int() else panic("a few terms make a small numerator")
  bottom = end.denominator.to_int() else panic("a few terms make a small denominator")
  best_by_search(top, bottom, denominator, numerator)
}

// Reads a term at a time, until both ends of the bounds have the same best ratio. Returns that and
// the number of reads, or none if the value is at or very near a tie.
fn best_by_reading(number: Number, denominator: Int, numerator: Int) -> (Ratio, Int)? {
  var rest = number.expand()
  while rest.terms_read < 20 {
    step = rest.step(work_limit: 1)
    rest = step.rest
    (low, high) = match step.bounds {
      :exactly(value) => (value, value)
      :between(low, high) => (low, high)
      :unbounded => continue
    }

    best = best_for_end(low, denominator, numerator)
    if best == best_for_end(high, denominator, numerator) { return (best, rest.terms_read) }
  }

  none
}

type Square = Int where 1 <= it <= 8
type AmpleLimit = Size where it >= 20

// If the square is 2 or 8, the value is a fraction whose last term never settles.
fn scaled_root(root: Number, square: Square, sixtieths: Sixtieths) -> Number {
  root.mul(Number.sqrt(square)).mul(Number.ratio(sixtieths, 60))
}

test "it reads about as much as its answer needs, whatever the work limit" (
  square: Square,
  sixtieths: Sixtieths,
  denominator: Teeth,
  numerator: Teeth,
  work_limit: AmpleLimit,
) {
  plain = scaled_root(root_two(), square, sixtieths)
  (best, needed) = best_by_reading(plain, denominator, numerator) else return
  watched = scaled_root(root_two_up_to(2 * needed), square, sixtieths)
  expect watched.best_ratio(denominator, numerator, work_limit) == best
}

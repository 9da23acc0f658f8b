// The ratios that users see, which are always in lowest terms.
import big { Integer }
import ./core/convergents { Convergents }
import ./core/decimals {
  InvalidPlaces, Places, check_places, decimal_text, decimal_value, is_decimal,
}
import ./core/pair { Pair }
import ./core/point { Point }

pub data DivisionByZero {}

pub DivisionByZero is Shown {
  fn text(self) -> Text { "division by zero" }
}

// A fraction in lowest terms. The numerator has the sign, so `==` compares values.
pub type Ratio { pub readonly numerator: Integer, pub readonly denominator: Integer }
  claim @denominator.value() > 0

pub Ratio is Equal

pub Ratio is Shown {
  fn text(self) -> Text { "{@numerator}/{@denominator}" }
}

internal spec fn Ratio.value(self) -> Pair {
  Pair { top: @numerator.value(), bottom: @denominator.value() }
}

pub fn Ratio.new(numerator: Int, denominator: Int) -> Ratio fails DivisionByZero {
  Ratio.from_big(Integer.from_int(numerator), Integer.from_int(denominator))
}

pub fn Ratio.whole(value: Int) -> Ratio {
  Ratio { numerator: Integer.from_int(value), denominator: Integer.from_int(1) }
}

pub fn Ratio.from_big(numerator: Integer, denominator: Integer) -> Ratio fails DivisionByZero {
  Ratio.reduce(Point { top: numerator, bottom: denominator }) else fail DivisionByZero {}
}

// Returns -1, 0 or 1, as this ratio is less than, equal to or greater than `other`.
pub fn Ratio.compare(self, other: Ratio) -> Int {
  claim result == other.value().gap_to(@value()).sign()

  other.point().gap_to(@point()).sign()
}

// Returns the nearest float, or none if the ratio is too large for one.
pub fn Ratio.to_float(self) -> F64? { @numerator.divide_to_float(@denominator) }

// `shown` is within half of 1/shown.bottom of the value, and at a half it's the farther from zero.
spec fn is_nearest(shown: Pair, value: Pair) -> Bool {
  twice_gap = 2 * shown.gap_to(value).abs()
  twice_gap < value.bottom
    or (twice_gap == value.bottom
      and shown.top.abs() * value.bottom > value.top.abs() * shown.bottom)
}

// Returns the nearest decimal with this many places, from 0 to 1,000. A half goes away from zero.
pub fn Ratio.to_decimal(self, places: Int) -> Text fails InvalidPlaces {
  claim succeeds == (0 <= places <= 1_000)
  claim if succeeds {
    is_decimal(result, places) and is_nearest(decimal_value(result, places), @value())
  }

  checked = check_places(places)
  decimal_text(@to_units(checked, :half_up), checked)
}

// Returns the ratio times 10^places, rounded to a whole number.
internal fn Ratio.to_units(self, places: Places, rounding: Round) -> Integer {
  scaled = @numerator.mul(Integer.from_int(10).pow(places))
  scaled.div_rounded(@denominator, rounding) else panic("a denominator isn't zero")
}

internal fn Ratio.point(self) -> Point { Point { top: @numerator, bottom: @denominator } }

internal fn Ratio.sub(self, other: Ratio) -> Ratio {
  claim result.value().gap_to(@value().minus(other.value())) == 0

  Ratio.reduce(@point().sub(other.point())) else panic("neither denominator is zero")
}

// Returns the point in lowest terms, or none if it's infinite.
internal fn Ratio.reduce(point: Point) -> Ratio? {
  claim (result is none) == (point.value().bottom == 0)
  claim if result is some(ratio) { ratio.value().gap_to(point.value()) == 0 }
  claim if result is some(ratio) and point.value().is_in_lowest_terms() {
    ratio.value() == point.value()
  }

  if not point.is_finite() { return none }

  common = point.top.magnitude.gcd(point.bottom.magnitude)
  divisor = Integer.from_sign_and_magnitude(point.bottom.negative, common)
  Point { top, bottom } = point.without_factor(divisor)
  ratio = Ratio { numerator: top, denominator: bottom }

  prove point.value().gap_to(ratio.value()) == 0
  prove if point.value().is_in_lowest_terms() { divisor.value() == 1 }
  ratio
}

// Returns the value of the given terms, or none if there are none. That's always in lowest terms
// already, so a step needs no gcd however long its ratio is.
internal fn Ratio.of_terms(given: Convergents) -> Ratio? {
  claim (result is none) == (given.latest.value().bottom == 0)
  claim if result is some(ratio) { ratio.value() == given.latest.value() }

  Ratio.from_reduced(given.latest)
}

// Returns the value of the given terms and then this tail, or none if it's infinite. Terms bring in
// no common factor, so it's enough to reduce the tail, which may be far shorter than the result.
internal fn Ratio.with_tail(given: Convergents, tail: Point) -> Ratio? {
  spec value = given.value_with(tail.value())
  claim (result is none) == (value.bottom == 0)
  claim if result is some(ratio) { value.bottom > 0 and ratio.value().gap_to(value) == 0 }
  claim if result is some(ratio) and tail.value().top == 1 { ratio.value() == value }

  common = tail.top.magnitude.gcd(tail.bottom.magnitude).to_integer()
  reduced = given.with_tail(tail.without_factor(common))
  prove common.value() > 0 and value == reduced.value().times(common.value())
  Ratio.from_reduced(reduced)
}

// The point has to be in lowest terms. Returns none if it's infinite.
fn Ratio.from_reduced(take point: Point) -> Ratio? {
  Point { top, bottom } = take point
  if bottom.is_zero() { return none }
  if bottom.sign() < 0 { panic("a tail is positive once a term has been given") }
  Ratio { numerator: top, denominator: bottom }
}

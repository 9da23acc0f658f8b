// What a form's values at the ends of its operands' ranges say about all the values in between.
part proofs/corners

import ./form { Form }
import ./pair { Pair, order_is_transitive }
import ./point { Point }
import ./range { Range }

pub type Side = left | right

// Each name has the left operand's end first.
pub type Corners { low_low: Point, low_high: Point, high_low: Point, high_high: Point }

// If none of the first four is negative, nor is `inside`, and it's zero only if they all are.
spec fn agree(a: Int, b: Int, c: Int, d: Int, inside: Int) -> Bool {
  not (a >= 0 and b >= 0 and c >= 0 and d >= 0)
    or (inside >= 0 and (inside > 0) == (a > 0 or b > 0 or c > 0 or d > 0))
}

spec fn Corners.agree_on(self, value: Pair, probe: Pair) -> Bool {
  agree(
    probe.gap_to(@low_low.value()),
    probe.gap_to(@low_high.value()),
    probe.gap_to(@high_low.value()),
    probe.gap_to(@high_high.value()),
    probe.gap_to(value),
  )
}

// The value is above any probe that the corners are above, so it's somewhere among them.
pub spec fn Corners.surround(self, value: Pair) -> Bool {
  every probe: Pair { @agree_on(value, probe) }
}

// Returns none unless both ranges are known.
pub fn Corners.of(form: Form, left: Range, right: Range) -> Corners? {
  claim (result is not none) == (left.is_known() and right.is_known())
  claim if result is some(corners) {
    every x: Pair, y: Pair {
      if left.holds(x) and right.holds(y) { corners.surround(form.value_at(x, y)) }
    }
  }

  (left_low, left_high) = try left.ends()
  (right_low, right_high) = try right.ends()
  corners = Corners {
    low_low: form.at(left_low, right_low),
    low_high: form.at(left_low, right_high),
    high_low: form.at(left_high, right_low),
    high_high: form.at(left_high, right_high),
  }

  prove every x: Pair, y: Pair, probe: Pair {
    if left.holds(x) and right.holds(y) { corners.agree_on(form.value_at(x, y), probe) }
  } by {
    corners_decide(form, left, right, x, y, probe)
  }

  corners
}

// Returns the range of the form's values. Unless its bottom passes through zero, a form only rises
// or only falls as one operand grows, so its extremes are at the corners.
pub fn Corners.range(self) -> Range {
  claim every value: Pair {
    if @surround(value) { result.describes(value) }
  }

  if @all(corner => not corner.is_finite()) {
    prove every value: Pair {
      if @surround(value) { value.bottom == 0 }
    } by {
      prove @agree_on(value, Pair { top: -1, bottom: 0 })
    }

    return :undefined
  }

  if @all(is_upright) { return @span() }

  flipped = Corners {
    low_low: @low_low.flipped(),
    low_high: @low_high.flipped(),
    high_low: @high_low.flipped(),
    high_high: @high_high.flipped(),
  }

  prove every value: Pair, probe: Pair {
    if @surround(value) { flipped.agree_on(value.flipped(), probe) }
  } by {
    prove @agree_on(value, probe.flipped())
  }

  if flipped.all(is_upright) { flipped.span() } else { :unknown }
}

fn Corners.all(self, test: fn(Point) -> Bool) -> Bool {
  test(@low_low) and test(@low_high) and test(@high_low) and test(@high_high)
}

// Returns true if the point can be an end of a Range.
fn is_upright(point: Point) -> Bool {
  claim result == point.value().is_upright()

  if point.is_finite() { point.bottom.sign() > 0 } else { point.top.sign() > 0 }
}

fn Corners.span(self) -> Range {
  proved require @all(is_upright) and not @all(corner => not corner.is_finite())
  claim result.is_known()
  claim every value: Pair {
    if @surround(value) { value.bottom > 0 and result.holds(value) }
  }

  (low_a, high_a) = in_order(@low_low, @high_high)
  (low_b, high_b) = in_order(@low_high, @high_low)
  (low, _) = in_order(low_a, low_b)
  (_, high) = in_order(high_a, high_b)
  proof extremes(
    low_a.value(),
    high_a.value(),
    low_b.value(),
    high_b.value(),
    low.value(),
    high.value(),
  )
  prove every value: Pair {
    if @surround(value) { is_inside(value, low.value(), high.value()) }
  } by {
    between_extremes(self, low.value(), high.value(), value)
  }

  if low.gap_to(high).is_zero() { :exactly(low) } else { :between(low, high) }
}

fn in_order(a: Point, b: Point) -> (Point, Point) {
  claim result == (a, b) or result == (b, a)
  claim result.0.value().gap_to(result.1.value()) >= 0

  if a.gap_to(b).negative { (b, a) } else { (a, b) }
}

// Returns the operand that leaves the result less certain. It's never one that's known exactly,
// unless the result is exact or undefined too.
pub fn Corners.wider_side(self) -> Side {
  // An operand that can take the bottom to zero comes first, since the result has no limit there.
  // The right one is tried first because it may be a divisor.
  if signs_differ(@low_low, @low_high) or signs_differ(@high_low, @high_high) { return :right }
  if signs_differ(@low_low, @high_low) or signs_differ(@low_high, @high_high) { return :left }

  by_left = max(gap_bits(@low_low, @high_low), gap_bits(@low_high, @high_high))
  by_right = max(gap_bits(@low_low, @low_high), gap_bits(@high_low, @high_high))
  if by_left >= by_right { :left } else { :right }
}

fn signs_differ(a: Point, b: Point) -> Bool { a.bottom.sign() != b.bottom.sign() }

// Returns the base 2 logarithm of the distance between two points, to within 2.
fn gap_bits(a: Point, b: Point) -> Int {
  gap = a.gap_to(b)
  if gap.is_zero() { return Int.min_value() }
  gap.magnitude.bit_length() - a.bottom.magnitude.bit_length() - b.bottom.magnitude.bit_length()
}

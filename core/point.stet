// The fractions that the arithmetic works with. They aren't reduced, and they can be infinite.
import big { Integer }
import ./pair { Pair }

// Stands for top / bottom. 1/0 is infinity, which is what's left of a number after its last term.
pub data Point { top: Integer, bottom: Integer }

pub spec fn Point.value(self) -> Pair { Pair { top: @top.value(), bottom: @bottom.value() } }

pub fn Point.of(top: Int, bottom: Int) -> Point {
  Point { top: Integer.from_int(top), bottom: Integer.from_int(bottom) }
}

pub fn Point.whole(number: Integer) -> Point {
  claim result.value() == Pair { top: number.value(), bottom: 1 }

  Point { top: number, bottom: Integer.from_int(1) }
}

pub fn Point.infinity() -> Point { Point.of(1, 0) }

pub fn Point.is_finite(self) -> Bool { not @bottom.is_zero() }

// Returns the same value with both signs changed.
pub fn Point.flipped(self) -> Point { Point { top: @top.neg(), bottom: @bottom.neg() } }

// Returns the top of `other - self`. It's positive if other is larger, unless a bottom is negative.
pub fn Point.gap_to(self, other: Point) -> Integer {
  claim result.value() == @value().gap_to(other.value())

  other.top.mul(@bottom).sub(@top.mul(other.bottom))
}

pub fn Point.sub(self, other: Point) -> Point {
  claim result.value() == @value().minus(other.value())

  Point { top: other.gap_to(self), bottom: @bottom.mul(other.bottom) }
}

// Returns a value between this one and the other.
pub fn Point.mediant(self, other: Point) -> Point {
  Point { top: @top.add(other.top), bottom: @bottom.add(other.bottom) }
}

// Returns the largest whole number that isn't above this one, or none for infinity.
pub fn Point.floor(self) -> Integer? {
  claim (result is none) == (@bottom.value() == 0)
  claim if result is some(floor) and @bottom.value() > 0 { @value().has_floor(floor.value()) }
  claim if result is some(floor) and @bottom.value() == 1 { floor.value() == @top.value() }

  @top.div_rem_floor(@bottom)?.quotient
}

// Returns the same value, with a factor of both its parts taken out.
pub fn Point.without_factor(self, factor: Integer) -> Point {
  claim factor.value() != 0 and result.value().times(factor.value()) == @value()

  Point { top: divide_exactly(@top, factor), bottom: divide_exactly(@bottom, factor) }
}

fn divide_exactly(number: Integer, divisor: Integer) -> Integer {
  claim divisor.value() != 0 and result.value() * divisor.value() == number.value()

  division = number.div_rem_floor(divisor) else panic("a common divisor isn't zero")
  if not division.remainder.is_zero() { panic("a common divisor leaves no remainder") }
  division.quotient
}

// Returns 1 / (self - term), which is what's left of a continued fraction after that term.
pub fn Point.after(take self, term: Integer) -> Point {
  claim result.value() == (old self).value().after(term.value())

  remainder = @top.sub(term.mul(@bottom))
  Point { top: @bottom, bottom: remainder }
}

// Returns `weights.top * a + weights.bottom * b`, taking the tops and the bottoms separately.
pub fn blend(weights: Point, a: Point, b: Point) -> Point {
  claim result.value() == weights.value().blend(a.value(), b.value())

  Point {
    top: weights.top.mul(a.top).add(weights.bottom.mul(b.top)),
    bottom: weights.top.mul(a.bottom).add(weights.bottom.mul(b.bottom)),
  }
}

// Returns `term * a + b`, taking the tops and the bottoms separately.
pub fn scale_and_add(term: Integer, a: Point, b: Point) -> Point {
  Point { top: term.mul(a.top).add(b.top), bottom: term.mul(a.bottom).add(b.bottom) }
}

// Schoolbook fractions for the tests to compare with. They share no code with the package.
import big { Integer }
import confrac { Ratio }

// The bottom is positive.
pub data Fraction { top: Integer, bottom: Integer }

pub fn Fraction.whole(value: Integer) -> Fraction {
  Fraction { top: value, bottom: Integer.from_int(1) }
}

pub fn Fraction.of(ratio: Ratio) -> Fraction {
  Fraction { top: ratio.numerator, bottom: ratio.denominator }
}

pub fn Fraction.add(self, other: Fraction) -> Fraction {
  Fraction {
    top: @top.mul(other.bottom).add(other.top.mul(@bottom)),
    bottom: @bottom.mul(other.bottom),
  }
}

pub fn Fraction.sub(self, other: Fraction) -> Fraction {
  @add(Fraction { top: other.top.neg(), bottom: other.bottom })
}

pub fn Fraction.mul(self, other: Fraction) -> Fraction {
  Fraction { top: @top.mul(other.top), bottom: @bottom.mul(other.bottom) }
}

pub fn Fraction.inverse(self) -> Fraction? {
  if @top.is_zero() { return none }
  Fraction { top: @bottom.mul_int(@top.sign()), bottom: @top.abs() }
}

pub fn Fraction.compare(self, other: Fraction) -> Int { @sub(other).top.sign() }

pub fn Fraction.distance(self, other: Fraction) -> Fraction {
  if @compare(other) < 0 { other.sub(self) } else { @sub(other) }
}

// Returns the first terms of the continued fraction, by Euclid's algorithm.
pub fn Fraction.terms(self, count: Int) -> List<Integer> {
  var terms = List<Integer>(), top = @top, bottom = @bottom
  while terms.size < count and top.div_rem_floor(bottom) is some(division) {
    terms.push(division.quotient)
    (top, bottom) = (bottom, division.remainder)
  }

  terms
}

pub fn Fraction.from_terms(terms: [Integer]) -> Fraction {
  var value = Fraction.whole(terms[terms.size - 1])
  for term in reverse terms[..terms.size - 1] {
    value = Fraction.whole(term).add(value.inverse() else panic("a tail is at least 1"))
  }

  value
}

pub fn Fraction.from_ints(terms: [Int]) -> Fraction {
  Fraction.from_terms(terms.map(term => Integer.from_int(term)))
}

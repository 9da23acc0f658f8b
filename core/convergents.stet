// The terms that a number has given, folded into the last two ratios that they make.
import big { Integer }
import ./pair { Pair }
import ./point { Point, blend, scale_and_add }

// `latest` is infinite until there's a term.
pub type Convergents { pub readonly latest: Point, pub readonly previous: Point }
  // So different tails give different numbers.
  claim @latest.value().gap_to(@previous.value()).abs() == 1

// The value of the whole number, if this tail follows the terms so far.
pub spec fn Convergents.value_with(self, tail: Pair) -> Pair {
  tail.blend(@latest.value(), @previous.value())
}

pub fn Convergents.new() -> Convergents {
  claim every tail: Pair { result.value_with(tail) == tail }

  Convergents { latest: Point.infinity(), previous: Point.of(0, 1) }
}

pub fn Convergents.push(edit self, term: Integer) {
  claim every tail: Pair {
    @value_with(tail.after(term.value())) == (old self).value_with(tail)
  }

  self = Convergents { latest: scale_and_add(term, @latest, @previous), previous: @latest }
}

// Returns the value of the whole number, if this tail follows the terms so far.
pub fn Convergents.with_tail(self, tail: Point) -> Point {
  claim result.value() == @value_with(tail.value())

  blend(tail, @latest, @previous)
}

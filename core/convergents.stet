// The terms that a number has given, folded into the last two ratios that they make.
import big { Integer }
import ./point { Point, blend, scale_and_add }

// `latest` is infinite until there's a term.
pub type Convergents { pub readonly latest: Point, pub readonly previous: Point }

pub fn Convergents.new() -> Convergents {
  Convergents { latest: Point.infinity(), previous: Point.of(0, 1) }
}

pub fn Convergents.push(edit self, term: Integer) {
  self = Convergents { latest: scale_and_add(term, @latest, @previous), previous: @latest }
}

// Returns the value of the whole number, if this tail follows the terms so far.
pub fn Convergents.with_tail(self, tail: Point) -> Point { blend(tail, @latest, @previous) }

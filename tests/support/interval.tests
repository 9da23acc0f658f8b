// Schoolbook interval arithmetic on the first terms of every input. It shows what reading them all
// in turn would find, for comparing with what the package finds in as many reads.
import confrac { DivisionByZero, Number, Step }
import ./fraction { Fraction }
import ./sample { Model, Operator, Sample }

pub type Known = undefined | doubtful | within(Fraction, Fraction)

pub data Interval { known: Known, inputs: Int }

pub Interval is Model {
  fn combine(self, operator: Operator, other: Interval) -> Interval {
    Interval { known: apply(@known, operator, other.known), inputs: @inputs + other.inputs }
  }
}

fn apply(left: Known, operator: Operator, right: Known) -> Known {
  if left is :undefined or right is :undefined { return :undefined }
  :within(c, d) = right else return :doubtful
  if operator == :div and c.top.is_zero() and d.top.is_zero() { return :undefined }
  if operator == :div and c.top.sign() * d.top.sign() <= 0 { return :doubtful }
  :within(a, b) = left else return :doubtful
  spanning([a, b].flat_map(x => [c, d].map(y => {
    operator.apply(x, y) else panic("the divisor isn't zero")
  })))
}

fn spanning(take ends: List<Fraction>) -> Known {
  ends.sort_with((a, b) => a.compare(b) < 0)
  :within(ends[0], ends[ends.size - 1])
}

pub fn constant(value: Int) -> Sample<Interval> {
  known = spanning([Fraction.from_ints([value])])
  Sample { number: Number.whole(value), model: Interval { known, inputs: 0 } }
}

// The model reads the list to its end.
pub fn finite_input(terms: [Int]) -> Sample<Interval> {
  known = spanning([Fraction.from_ints(terms)])
  Sample { number: Number.finite(terms), model: Interval { known, inputs: 1 } }
}

// The model reads `depth` terms of whole, term, term and so on.
pub fn endless_input(whole: Int, term: Int, depth: Int) -> Sample<Interval> {
  start = [whole] + List.filled(depth - 2, term)
  known = spanning([term, term + 1].map(last => Fraction.from_ints(start + [last])))
  Sample { number: Number.repeating([whole], [term]), model: Interval { known, inputs: 1 } }
}

// Returns the step that's reached when the reads run out, or none for a division by zero.
pub fn step_after(number: Number, reads: Size) -> Step? {
  var step = number.expand().step(reads) catch DivisionByZero(_) { return none }
  while step.outcome is :term(_) { step = step.rest.step(reads - step.rest.terms_read) }
  step
}

// Whatever reading every input in turn would show, the package shows too, in at most twice the
// reads. The model is schoolbook interval arithmetic on the first terms of every input.
import big { Integer }
import confrac { DivisionByZero, Number, Step }
import ./fraction { Fraction }

// This is more than any finite input has.
const depth = 8

type Whole = Int where -2 <= it <= 2
type Term = Int where 1 <= it <= 30
type Terms = List<Term> where it.size <= 4
type Input = finite(Whole, Terms) | endless(Whole, Term)
type Operator = add | sub | mul | div

// A hidden zero is an input minus itself.
type Expression =
  | constant(Whole)
  | input(Input)
  | hidden_zero(Input)
  | operation(Expression, Operator, Expression)

type Known = undefined | doubtful | within(Fraction, Fraction)

data Sample { number: Number, known: Known, inputs: Int }

fn spanning(take ends: List<Fraction>) -> Known {
  ends.sort_with((a, b) => a.compare(b) < 0)
  :within(ends[0], ends[ends.size - 1])
}

fn value_of(terms: [Int]) -> Fraction {
  Fraction.from_terms(terms.map(term => Integer.from_int(term)))
}

fn sample_of_input(input: Input) -> Sample {
  match input {
    :finite(whole, rest) => {
      terms = [Int(whole)] + rest.map(term => Int(term))
      Sample { number: Number.finite(terms), known: spanning([value_of(terms)]), inputs: 1 }
    }
    :endless(whole, term) => {
      start = [Int(whole)] + List.filled(depth - 2, Int(term))
      known = spanning([value_of(start + [term]), value_of(start + [term + 1])])
      Sample { number: Number.repeating([whole], [term]), known, inputs: 1 }
    }
  }
}

fn apply(left: Known, operator: Operator, right: Known) -> Known {
  if left is :undefined or right is :undefined { return :undefined }
  :within(c, d) = right else return :doubtful
  if operator == :div and c.top.is_zero() and d.top.is_zero() { return :undefined }
  if operator == :div and c.top.sign() * d.top.sign() <= 0 { return :doubtful }
  :within(a, b) = left else return :doubtful
  spanning([a, b].flat_map(x => [c, d].map(y => match operator {
    :add => x.add(y)
    :sub => x.sub(y)
    :mul => x.mul(y)
    :div => x.mul(y.inverse() else panic("the divisor isn't zero"))
  })))
}

fn combine(a: Sample, operator: Operator, b: Sample) -> Sample {
  number = match operator {
    :add => a.number.add(b.number)
    :sub => a.number.sub(b.number)
    :mul => a.number.mul(b.number)
    :div => a.number.div(b.number)
  }

  Sample { number, known: apply(a.known, operator, b.known), inputs: a.inputs + b.inputs }
}

fn sample_of(expression: Expression) -> Sample {
  match expression {
    :constant(value) => Sample {
      number: Number.whole(value),
      known: spanning([value_of([value])]),
      inputs: 0,
    }
    :input(input) => sample_of_input(input)
    :hidden_zero(input) => combine(sample_of_input(input), :sub, sample_of_input(input))
    :operation(left, operator, right) => combine(sample_of(left), operator, sample_of(right))
  }
}

// Returns the step that's reached when the reads run out, or none for a division by zero.
fn step_after(number: Number, reads: Size) -> Step? {
  var step = number.expand().step(reads) catch DivisionByZero(_) { return none }
  while step.outcome is :term(_) { step = step.rest.step(reads - step.rest.terms_read) }
  step
}

fn keeps_up(sample: Sample) -> Bool {
  if sample.known is :doubtful { return true }
  step = step_after(sample.number, 2 * depth * sample.inputs) else return sample.known is :undefined
  :within(least, most) = sample.known else return false
  if least.terms(1) == most.terms(1) and step.ratio is none { return false }
  match step.bounds {
    :exactly(_) => true
    :between(low, high) => Fraction.of(high).sub(Fraction.of(low)).compare(most.sub(least)) <= 0
    :unbounded => false
  }
}

test "any expression keeps up with reading in turn, either way round" (
  left: Expression,
  right: Expression,
) {
  (a, b) = (sample_of(left), sample_of(right))
  for operator in Operator.all {
    expect keeps_up(combine(a, operator, b))
    expect keeps_up(combine(b, operator, a))
  }
}

// A link brings in a hidden zero, or one over it.
data Link { zero: Input, goes_first: Bool }
type Links = List<Link> where 1 <= it.size <= 4
type Length = Int where 1 <= it <= 12

fn hidden_zero(input: Input, is_divisor: Bool) -> Sample {
  zero = Expression.hidden_zero(input)
  sample_of(if is_divisor { :operation(:constant(1), :div, zero) } else { zero })
}

test "so does a hidden zero at the bottom of a long chain of others" (
  first: Input,
  links: Links,
  length: Length,
) {
  for (operator, are_divisors) in [
    (Operator.mul, false),
    (Operator.div, false),
    (Operator.add, true),
  ] {
    var chain = hidden_zero(first, are_divisors)
    for at in 0..length {
      link = links[at % links.size]
      part = hidden_zero(link.zero, are_divisors)
      (a, b) = if link.goes_first { (part, chain) } else { (chain, part) }
      chain = combine(a, operator, b)
    }

    expect keeps_up(chain)
  }
}

// Whatever reading every input in turn would show, the package shows too, in at most twice the
// reads. The model is schoolbook interval arithmetic on the first terms of every input.
import ./support/fraction { Fraction }
import ./support/interval { Interval, constant, endless_input, finite_input, step_after }
import ./support/sample { Operator, Sample, combine }

// This is more than any finite input has.
const depth = 8

type Whole = Int where -2 <= it <= 2
type Term = Int where 1 <= it <= 30
type Terms = List<Term> where it.size <= 4
type Input = finite(Whole, Terms) | endless(Whole, Term)

// A hidden zero is an input minus itself.
type Expression =
  | constant(Whole)
  | input(Input)
  | hidden_zero(Input)
  | operation(Expression, Operator, Expression)

fn sample_of_input(input: Input) -> Sample<Interval> {
  match input {
    :finite(whole, rest) => finite_input([Int(whole)] + rest.map(term => Int(term)))
    :endless(whole, term) => endless_input(whole, term, depth)
  }
}

fn sample_of(expression: Expression) -> Sample<Interval> {
  match expression {
    :constant(value) => constant(value)
    :input(input) => sample_of_input(input)
    :hidden_zero(input) => combine(sample_of_input(input), :sub, sample_of_input(input))
    :operation(left, operator, right) => combine(sample_of(left), operator, sample_of(right))
  }
}

fn keeps_up(sample: Sample<Interval>) -> Bool {
  Interval { known, inputs } = sample.model
  if known is :doubtful { return true }
  step = step_after(sample.number, 2 * depth * inputs) else return known is :undefined
  :within(least, most) = known else return false
  if least.terms(1) == most.terms(1) and step.ratio is none { return false }
  match step.bounds {
    :exactly(_) => true
    :between(low, high) => Fraction.of(high).sub(Fraction.of(low)).compare(most.sub(least)) <= 0
    :unbounded => false
  }
}

test "any expression keeps up with reading in turn, either way round" (
  left: Expression,
  right: Expression,
) {
  (a, b) = (sample_of(left), sample_of(right))
  for operator in Operator.all {
    expect keeps_up(combine(a, operator, b))
    expect keeps_up(combine(b, operator, a))
  }
}

// A link brings in a hidden zero, or one over it.
data Link { zero: Input, goes_first: Bool }
type Links = List<Link> where 1 <= it.size <= 4
type Length = Int where 1 <= it <= 12

fn hidden_zero(input: Input, is_divisor: Bool) -> Sample<Interval> {
  zero = Expression.hidden_zero(input)
  sample_of(if is_divisor { :operation(:constant(1), :div, zero) } else { zero })
}

test "so does a hidden zero at the bottom of a long chain of others" (
  first: Input,
  links: Links,
  length: Length,
) {
  for (operator, are_divisors) in [
    (Operator.mul, false),
    (Operator.div, false),
    (Operator.add, true),
  ] {
    var chain = hidden_zero(first, are_divisors)
    for at in 0..length {
      link = links[at % links.size]
      part = hidden_zero(link.zero, are_divisors)
      (a, b) = if link.goes_first { (part, chain) } else { (chain, part) }
      chain = combine(a, operator, b)
    }

    expect keeps_up(chain)
  }
}

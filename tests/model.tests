// Checks the package's rules on generated expressions, against schoolbook fractions.
//
// The model cuts each endless input off after more terms than a test can read. The package can't
// tell the cut input from the endless one, so all it says has to be exactly true of that fraction.
import big { Integer }
import confrac { Bounds, DivisionByZero, Number, Progression, Ratio }
import ./support/fraction { Fraction }
import ./support/sample { Model, Operator, Sample, combine }

const step_count = 8
const cut_after = 200

// Small terms make inputs equal, and results whole or zero, far more often.
type Whole = Int where -3 <= it <= 3
type Term = Int where 1 <= it <= 4
type Growth = Int where 0 <= it <= 2
type Terms = List<Term> where it.size <= 5
type Cycle = List<(Term, Growth)> where 1 <= it.size <= 3
type WorkLimit = Int where 0 <= it <= 20

type Input = ratio(Whole, Term) | finite(Whole, Terms) | endless(Whole, Terms, Cycle)

// Each link combines the result so far with a new input, or with an earlier result.
type Operand = new(Input) | earlier(u8)
data Link { operator: Operator, operand: Operand, goes_first: Bool }
type Links = List<Link> where it.size <= 4

// The value is none after a division by zero. A tiny divisor may be a zero that the cut has hidden.
data Exact { value: Fraction?, has_tiny_divisor: Bool = false }

Exact is Model {
  fn combine(self, operator: Operator, other: Exact) -> Exact {
    is_tiny = operator == :div and other.value is some(y) and is_below_power_of_half(y, 100)
    Exact {
      value: if (@value, other.value) is (some(x), some(y)) { operator.apply(x, y) } else { none },
      has_tiny_divisor: is_tiny or @has_tiny_divisor or other.has_tiny_divisor,
    }
  }
}

fn is_below_power_of_half(value: Fraction, exponent: Size) -> Bool {
  value.top.abs().shl(exponent).compare(value.bottom) < 0
}

fn sample_of(input: Input) -> Sample<Exact> {
  var terms = List<Int>()
  number = match input {
    :ratio(top, bottom) => {
      value = Fraction { top: Integer.from_int(top), bottom: Integer.from_int(bottom) }
      return Sample { number: Number.ratio(top, bottom), model: Exact { value } }
    }
    :finite(whole, rest) => {
      terms.push(whole)
      for term in rest { terms.push(term) }
      Number.finite(terms)
    }
    :endless(whole, rest, cycle) => {
      terms.push(whole)
      for term in rest { terms.push(term) }
      start = copy terms
      for round in 0..cut_after.ceil_div(cycle.size) {
        for (first, step) in cycle { terms.push(first + step * round) }
      }

      Number.patterned(start, cycle.map(((first, step)) => Progression { first, step }))
    }
  }

  Sample { number, model: Exact { value: Fraction.from_ints(terms) } }
}

fn build(first: Input, links: Links) -> Sample<Exact> {
  var results: List<Sample<Exact>> = [sample_of(first)]
  for at, link in links {
    other = match link.operand {
      :new(input) => sample_of(input)
      :earlier(index) => results[Int(index) % results.size]
    }

    (a, b) = if link.goes_first { (other, results[at]) } else { (results[at], other) }
    results.push(combine(a, link.operator, b))
  }

  results[links.size]
}

fn holds(bounds: Bounds, value: Fraction) -> Bool {
  match bounds {
    :exactly(ratio) => Fraction.of(ratio).compare(value) == 0
    :between(low, high) => Fraction.of(low).compare(value) < 0 < Fraction.of(high).compare(value)
    :unbounded => true
  }
}

fn is_within(inner: Bounds, outer: Bounds) -> Bool {
  match (inner, outer) {
    (:exactly(ratio), _) => holds(outer, Fraction.of(ratio))
    (:between(a, b), :between(low, high)) => low.compare(a) <= 0 and b.compare(high) <= 0
    (_, _) => outer is :unbounded
  }
}

fn is_reduced(ratio: Ratio) -> Bool {
  ratio.numerator.magnitude.gcd(ratio.denominator.magnitude).to_u64() == 1
}

fn are_reduced(bounds: Bounds) -> Bool {
  match bounds {
    :exactly(ratio) => is_reduced(ratio)
    :between(low, high) => is_reduced(low) and is_reduced(high)
    :unbounded => true
  }
}

// Returns true if all the values within the bounds have the same first `count` terms. Values that
// do form an interval, so it's enough to try one just inside each end.
fn settles(bounds: Bounds, count: Int) -> Bool {
  :between(low, high) = bounds else return bounds is :exactly(_)
  scale = low.denominator.mul(high.denominator).mul(high.numerator.abs().add_int(2))
  nudge = Fraction { top: Integer.from_int(1), bottom: scale.pow(2).shl(8) }
  Fraction.of(low).add(nudge).terms(count) == Fraction.of(high).sub(nudge).terms(count)
}

test "terms, ratios and bounds are true" (first: Input, links: Links, work_limit: WorkLimit) {
  sample = build(first, links)
  value = sample.model.value else return
  var rest = sample.number.expand(), given = List<Integer>()
  var bounds = Bounds.unbounded, error: Fraction? = none
  for _ in 0..step_count {
    step = rest.step(work_limit)
    expect step.rest.terms_read <= rest.terms_read + work_limit
    expect holds(step.bounds, value) and is_within(step.bounds, bounds)
    expect are_reduced(step.bounds)
    match step.outcome {
      :term(term) => {
        given.push(term)
        expect given == value.terms(given.size) and step.bounds is not :unbounded

        new_error = Fraction.from_terms(given).distance(value)
        if error is some(old_error) { expect new_error.compare(old_error) < 0 }
        error = new_error
      }
      :finished => expect given == value.terms(given.size + 1) and step.bounds is :exactly(_)
      :unsettled => expect step.rest.terms_read == rest.terms_read + work_limit
    }

    expected_ratio = if given.is_empty() { none } else { some(Fraction.from_terms(given)) }
    expect step.ratio.map(ratio => Fraction.of(ratio)) == expected_ratio
    (rest, bounds) = (step.rest, step.bounds)
  }
}

test "a term is given as soon as the bounds settle it" (first: Input, links: Links) {
  sample = build(first, links)
  if sample.model.value is none { return }
  var rest = sample.number.expand(), given = 0
  for _ in 0..20 {
    // With no work allowed, this shows what was certain before the next read.
    idle = rest.step(work_limit: 0)
    expect (idle.outcome is :unsettled) == not settles(idle.bounds, given + 1)
    step = rest.step(work_limit: 1)
    if idle.outcome is not :unsettled { expect step.rest.terms_read == rest.terms_read }
    if step.outcome is :term(_) { given += 1 }
    rest = step.rest
  }
}

test "resuming in small steps gives what one large step does" (first: Input, links: Links) {
  sample = build(first, links)
  if sample.model.value is none { return }
  var rest = sample.number.expand()
  for _ in 0..4 {
    large = rest.step(work_limit: 30)
    var small = rest.step(work_limit: 1)
    for _ in 1..30 {
      if small.outcome is :unsettled { small = small.rest.step(work_limit: 1) }
    }

    expect (small.outcome, small.ratio, small.bounds) == (large.outcome, large.ratio, large.bounds)
    expect small.rest.terms_read == large.rest.terms_read
    rest = small.rest
  }
}

fn finite_only(input: Input) -> Input {
  if input is :endless(whole, rest, _) { :finite(whole, rest) } else { input }
}

test "finite inputs give the exact answer, or divide by zero" (first: Input, links: Links) {
  var finite_links = List<Link>()
  for link in links {
    operand = if link.operand is :new(input) {
      Operand.new(finite_only(input))
    } else {
      link.operand
    }

    finite_links.push(Link { ..link, operand })
  }

  sample = build(finite_only(first), finite_links)
  value = sample.model.value else {
    expect sample.number.expand().step() fails DivisionByZero {}
    return
  }

  var step = sample.number.expand().step(), given = List<Integer>()
  while step.outcome is :term(term) {
    given.push(term)
    step = step.rest.step()
  }

  expect step.outcome == :finished and given == value.terms(Int.max_value())
  expect step.bounds is :exactly(ratio) and step.ratio == ratio and holds(step.bounds, value)
}

test "a division by zero never gives an answer" (first: Input, links: Links, last: Link) {
  sample = build(first, links)
  undefined = combine(sample, :div, combine(sample, :sub, sample))
  (a, b) = if last.goes_first { (sample, undefined) } else { (undefined, sample) }
  step = combine(a, last.operator, b).number.expand().step(work_limit: 100) catch _ { return }
  expect step.outcome == :unsettled and step.ratio is none and step.bounds == :unbounded
}

test "a step that stays unsettled still narrows its bounds" (first: Input, links: Links) {
  sample = build(first, links)
  if sample.model.has_tiny_divisor { return }

  // Taking a number from itself makes sure that endless inputs leave it unsettled.
  step = sample.number.sub(sample.number).expand().step(work_limit: 600)
  match step.bounds {
    :exactly(ratio) => expect ratio.numerator.is_zero()
    :between(low, high) =>
      expect is_below_power_of_half(Fraction.of(high).sub(Fraction.of(low)), 20)
    :unbounded => expect false
  }
}

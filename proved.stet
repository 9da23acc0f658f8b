// The package's main promises, for any number of steps. This file is only here for its proofs.
import big { Integer }
import ./confrac { Bounds, DivisionByZero, InvalidLimit, Number, Ratio, Step }
import ./core/pair { Pair, one_more_term }

// The ratio and the bounds are those of the last step.
pub data Answer { terms: List<Integer>, ratio: Ratio?, bounds: Bounds }

spec fn values(terms: [Integer]) -> [Int] { terms.map(term => term.value()) }

// What's left of a value's continued fraction after these terms.
spec fn tail_after(value: Pair, terms: [Integer]) -> Pair {
  last = terms.last() else return value
  tail_after(value, terms[..terms.size - 1]).after(last.value())
}

// Each term is the whole part of what the ones before it leave.
spec fn begins_with(value: Pair, terms: [Integer]) -> Bool {
  last = terms.last() else return true
  earlier = terms[..terms.size - 1]
  begins_with(value, earlier) and tail_after(value, earlier).has_floor(last.value())
}

// The ratio is the value of the terms, in lowest terms, and is closer than it was without the last.
spec fn is_ratio_of(ratio: Ratio?, terms: [Integer], value: Pair) -> Bool {
  some(latest) = ratio else return terms.is_empty()
  terms.size > 0
    and latest.value() == Pair.of_terms(values(terms))
    and latest.value().is_in_lowest_terms()
    and (terms.size == 1
      or latest.value().is_closer(Pair.of_terms(values(terms[..terms.size - 1])), value))
}

// Takes one step for each work limit, resuming each time. Any value that agrees with as many input
// terms as the steps could read begins with the terms that they gave, and is within their bounds.
pub fn take_steps(number: Number, work_limits: [Size]) -> Answer
    fails InvalidLimit | DivisionByZero {
  claim every value: Pair, depth: Size {
    if number.may_be(value, depth) and depth >= work_limits.sum() {
      succeeds
        and begins_with(value, result.terms)
        and result.bounds.holds(value)
        and is_ratio_of(result.ratio, result.terms, value)
    }
  }

  claim every depth: Size {
    if succeeds and number.may_divide_by_zero(depth) and depth >= work_limits.sum() {
      result.terms.is_empty() and result.ratio is none and result.bounds is :unbounded
    }
  }

  var rest = number.expand(), terms = List<Integer>(), bounds = Bounds.unbounded
  var ratio: Ratio? = none
  for at, work_limit in work_limits {
    invariant rest.terms_read <= work_limits[..at].sum()
    invariant every tail: Pair { rest.value_with(tail) == tail.preceded_by(values(terms)) }
    invariant every value: Pair, depth: Size {
      if number.may_be(value, depth) and depth >= work_limits.sum() {
        rest.may_be(value, tail_after(value, terms), depth)
          and begins_with(value, terms)
          and bounds.holds(value)
          and is_ratio_of(ratio, terms, value)
      }
    }

    invariant every depth: Size {
      if number.may_divide_by_zero(depth) and depth >= work_limits.sum() {
        rest.may_divide_by_zero(depth)
          and terms.is_empty()
          and ratio is none
          and bounds is :unbounded
      }
    }

    step = rest.step(work_limit)
    spec end = Pair { top: 1, bottom: 0 }
    prove rest.ratio() == rest.value_with(end) and step.rest.ratio() == step.rest.value_with(end)
    if step.outcome is :term(term) {
      prove values(terms + [term]) == values(terms) + [term.value()]
      prove every tail: Pair {
        step.rest.value_with(tail) == tail.preceded_by(values(terms + [term]))
      } by {
        one_more_term(tail, values(terms), term.value())
      }

      terms.push(term)
    }

    (rest, ratio, bounds) = (step.rest, step.ratio, step.bounds)
  }

  Answer { terms, ratio, bounds }
}

// Steps until there are no more terms. For finite inputs that always comes, with the exact answer.
pub fn finish(number: Number, work_limit: Size) -> Step fails InvalidLimit | DivisionByZero {
  proved require number.is_finite() and work_limit >= 1
  claim terminates

  // These count the reads or the inputs, check a reduced ratio or a tail's sign, and ask an input
  // for its term.
  claim never panics except [
    "deep recursion",
    expansion.Expansion.read,
    node.Operation.count_inputs,
    point.divide_exactly,
    source.Source.read,
    ratio.Ratio.from_reduced,
    surd.Surd.over_divisor,
  ]
  claim every value: Pair {
    if number.is_exactly(value) {
      succeeds
        and result.ratio is some(ratio)
        and ratio.value().gap_to(value) == 0
        and result.bounds is :exactly(_)
        and result.bounds.holds(value)
    }
  }

  claim if every depth: Size { number.may_divide_by_zero(depth) } { fails }

  var rest = number.expand()
  loop {
    decreases (rest.unread(), rest.weight())
    invariant rest.is_finite()
    invariant every value: Pair, depth: Size {
      if number.is_exactly(value) and depth >= rest.terms_read {
        any tail: Pair { rest.may_be(value, tail, depth) }
      }
    }

    invariant every depth: Size {
      if number.may_divide_by_zero(depth) and depth >= rest.terms_read {
        rest.may_divide_by_zero(depth)
      }
    }

    step = rest.step(work_limit)
    if step.outcome is :finished {
      spec depth = step.rest.terms_read

      // A division by zero would have left the step unsettled.
      prove not number.may_divide_by_zero(depth)

      // With no tail left, the value is a multiple of the last ratio.
      prove every value: Pair, tail: Pair {
        if value.bottom > 0 and rest.may_be(value, tail, depth) {
          step.rest.ratio().bottom > 0 and step.rest.ratio().gap_to(value) == 0
        }
      } by {
        prove tail.bottom == 0 and step.rest.may_be(value, tail, depth)
        prove value.bottom == tail.top * step.rest.ratio().bottom
        prove value.top == tail.top * step.rest.ratio().top
      }

      prove every value: Pair {
        if number.is_exactly(value) {
          any tail: Pair { rest.may_be(value, tail, depth) }
        }
      }

      return step
    }

    rest = step.rest
  }
}

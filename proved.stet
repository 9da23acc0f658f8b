// The package's main promise, stated for any number of steps. This file is only here for its proof.
import big { Integer }
import ./confrac { Bounds, DivisionByZero, Number }
import ./core/pair { Pair }

pub data Answer { terms: List<Integer>, bounds: Bounds }

// What's left of a value's continued fraction after these terms.
spec fn tail_after(value: Pair, terms: [Integer]) -> Pair {
  last = terms.last() else return value
  tail_after(value, terms[..terms.size - 1]).after(last.value())
}

// Each term is the whole part of what the ones before it leave.
spec fn begins_with(value: Pair, terms: [Integer]) -> Bool {
  last = terms.last() else return true
  earlier = terms[..terms.size - 1]
  begins_with(value, earlier) and tail_after(value, earlier).has_floor(last.value())
}

// Takes one step for each work limit, resuming each time. Any value that agrees with as many input
// terms as the steps could read begins with the terms that they gave, and is within their bounds.
pub fn take_steps(number: Number, work_limits: [Size]) -> Answer fails DivisionByZero {
  claim every value: Pair, depth: Size {
    if number.may_be(value, depth) and depth >= work_limits.sum() {
      succeeds and begins_with(value, result.terms) and result.bounds.holds(value)
    }
  }

  var rest = number.expand(), terms = List<Integer>(), bounds = Bounds.unbounded
  for at, work_limit in work_limits {
    invariant rest.terms_read <= work_limits[..at].sum()
    invariant every value: Pair, depth: Size {
      if number.may_be(value, depth) and depth >= work_limits.sum() {
        rest.may_be(value, tail_after(value, terms), depth)
          and begins_with(value, terms)
          and bounds.holds(value)
      }
    }

    step = rest.step(work_limit)
    if step.outcome is :term(term) { terms.push(term) }
    (rest, bounds) = (step.rest, step.bounds)
  }

  Answer { terms, bounds }
}

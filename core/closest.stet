// Finds the fraction that's closest to another, among those with a small enough top and bottom.
part proofs/closest

import big { Integer }
import ./convergents { Convergents }
import ./limits { Limit, Limits, beats }
import ./pair { Pair, neighbor_is_reduced, order_is_transitive }
import ./point { Point, scale_and_add }
import ./range { Range }

pub fn closest(value: Point, limits: Limits) -> Point {
  proved require value.value().bottom > 0
  claim limits.have_best(result.value(), value.value())

  size = Point { top: value.top.abs(), bottom: value.bottom }
  best = closest_to_size(size, limits)
  proof mirrored(limits, best.value(), size.value())
  if value.top.negative { Point { top: best.top.neg(), bottom: best.bottom } } else { best }
}

// Returns the fraction that's closest to every value between the ends, or none if they don't share
// one. The ends are left out, so another fraction may tie with it there.
pub fn closest_between(low: Point, high: Point, limits: Limits) -> Point? {
  spec from = low.value()
  spec to = high.value()
  proved require from.bottom > 0 and to.bottom > 0
  claim if result is some(best) {
    limits.allow(best.value()) and best.value().is_in_lowest_terms() and every value: Pair {
      if value.is_between(from, to) { limits.have_best(best.value(), value) }
    }
  }

  claim if result is none and from.gap_to(to) > 0 {
    any a: Pair, b: Pair {
      a.is_between(from, to) and b.is_between(from, to) and limits.tell_apart(a, b)
    }
  }

  inside = low.mediant(high)
  best = closest(inside, limits)
  proof best_is_reduced(limits, best.value(), inside.value())
  if is_beaten(best, low, limits) or is_beaten(best, high, limits) {
    prove every rival: Pair {
      if from.gap_to(to) > 0
          and limits.allow(rival)
          and (rival.is_closer(best.value(), from) or rival.is_closer(best.value(), to)) {
        any a: Pair, b: Pair {
          a.is_between(from, to) and b.is_between(from, to) and limits.tell_apart(a, b)
        }
      }
    } by {
      beaten_inside(limits, best.value(), rival, from, inside.value(), to)
    }

    return none
  }

  prove every value: Pair, rival: Pair {
    if value.is_between(from, to) and limits.allow(rival) { not beats(rival, best.value(), value) }
  } by {
    unbeaten_inside(best.value(), rival, from, value, to, inside.value())
  }

  best
}

fn is_beaten(candidate: Point, value: Point, limits: Limits) -> Bool {
  proved require value.value().bottom > 0 and candidate.value().bottom > 0
  claim result == any rival: Pair {
    limits.allow(rival) and rival.is_closer(candidate.value(), value.value())
  }

  best = closest(value, limits)

  is_closer(best, candidate, value)
}

fn closest_to_size(size: Point, limits: Limits) -> Point {
  proved require size.value().is_nonnegative()
  claim limits.have_best(result.value(), size.value())

  var tail = Range.exactly(size), given = Convergents.new()
  spec var rest = size.value()
  loop {
    invariant tail is :exactly(_) and tail.holds(rest) and rest.top >= 0
    invariant given.value_with(rest) == size.value() and given.can_lead_to(rest)
    invariant fits(limits, given.latest.value()) and fits(limits, given.previous.value())

    term = tail.take_term() else break
    prove rest.has_floor(term.value()) and term.value() >= 0
    if largest_term(given, limits) is some(largest) and largest.compare(term) < 0 {
      // These two are on opposite sides of the value, and nothing between them is small enough.
      other = scale_and_add(largest, given.latest, given.previous)
      spec (fitting, too_large) =
        (Whole { value: largest.value() }, Whole { value: largest.value() + 1 })
      prove fits(limits, with_term(given, fitting.value))
        and not fits(limits, with_term(given, too_large.value))
      proof last_term_decides(limits, given, rest, term.value(), largest.value(), other.value())
      return if is_closer(other, given.latest, size) { other } else { given.latest }
    }

    spec next = Whole { value: term.value() }
    prove fits(limits, with_term(given, next.value))
    given.push(term)
    spec rest = rest.after(term.value())
  }

  prove rest.bottom == 0
  proof exact_is_best(limits, given.latest.value(), given.previous.value(), size.value())
  given.latest
}

// Returns the largest next term whose ratio is within the limits, or none if any would do.
fn largest_term(given: Convergents, limits: Limits) -> Integer? {
  proved require fits(limits, given.latest.value()) and fits(limits, given.previous.value())
  claim if result is some(largest) { largest.value() >= 0 }
  claim every term: Whole {
    if term.value >= 0 {
      fits(limits, with_term(given, term.value))
        == if result is some(largest) { term.value <= largest.value() } else { true }
    }
  }

  by_bottom = times_within(limits.bottom, given.latest.bottom, given.previous.bottom)
  top_limit = limits.top else return by_bottom
  by_top = times_within(top_limit, given.latest.top, given.previous.top) else return by_bottom
  if by_bottom is some(times) and times.compare(by_top) < 0 { times } else { by_top }
}

// Returns how many times `step` can be added to `start` within the limit, or none if it's zero.
fn times_within(limit: Limit, step: Integer, start: Integer) -> Integer? {
  proved require step.value() >= 0 and 0 <= start.value() <= limit
  claim if result is some(times) { times.value() >= 0 }
  claim every term: Whole {
    if term.value >= 0 {
      (0 <= term.value * step.value() + start.value() <= limit)
        == if result is some(times) { term.value <= times.value() } else { true }
    }
  }

  Integer.from_int(limit).sub(start).div_rem_floor(step)?.quotient
}

// Either candidate may be infinite, and is then the farther one.
pub fn is_closer(a: Point, b: Point, target: Point) -> Bool {
  claim result == a.value().is_closer(b.value(), target.value())

  a.gap_to(target).abs().mul(b.bottom).compare(b.gap_to(target).abs().mul(a.bottom)) < 0
}

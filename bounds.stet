// Where a number's true value lies.
part proofs/bounds

import ./core/closest { best_for_same_value, best_is_reduced, closest, closest_between }
import ./core/convergents { Convergents }
import ./core/decimals { InvalidPlaces, check_places, decimal_text, decimal_value, is_decimal }
import ./core/limits { Limits }
import ./core/pair { Pair, order_is_transitive }
import ./core/point { Point }
import ./core/range { Range }
import ./ratio { Ratio }

// `between` has its lower end first, and the value is neither end. A number is `unbounded` until
// it has a limit on both sides, and while one of its divisors might be zero.
pub type Bounds = exactly(Ratio) | between(Ratio, Ratio) | unbounded

pub Bounds is Shown {
  fn text(self) -> Text {
    match self {
      :exactly(value) => "exactly {value}"
      :between(low, high) => "between {low} and {high}"
      :unbounded => "unbounded"
    }
  }
}

internal spec fn Bounds.holds(self, value: Pair) -> Bool {
  match self {
    :exactly(exact) => value.bottom > 0 and exact.value().gap_to(value) == 0
    :between(low, high) =>
      value.bottom > 0 and low.value().gap_to(value) > 0 and value.gap_to(high.value()) > 0
    :unbounded => true
  }
}

// Returns true if the true value could be this one.
pub fn Bounds.contains(self, value: Ratio) -> Bool {
  claim result == @holds(value.value())

  match self {
    :exactly(exact) => value.compare(exact) == 0
    :between(low, high) => low.compare(value) < 0 and value.compare(high) < 0
    :unbounded => true
  }
}

// The text is a decimal that equals the value.
spec fn is_decimal_at(text: [u8], places: Int, value: Pair) -> Bool {
  is_decimal(text, places) and decimal_value(text, places).gap_to(value) == 0
}

// Each text is a decimal that's less than a unit from its end of the bounds, and every value that's
// within the bounds is between the two.
spec fn Bounds.are_enclosed_by(self, least: [u8], most: [u8], places: Int) -> Bool {
  (low, high) = match self {
    :exactly(exact) => (exact.value(), exact.value())
    :between(low, high) => (low.value(), high.value())
    :unbounded => return false
  }

  (from, to) = (decimal_value(least, places), decimal_value(most, places))
  is_decimal(least, places)
    and is_decimal(most, places)
    and 0 <= from.gap_to(low) < low.bottom
    and 0 <= high.gap_to(to) < high.bottom
    and every value: Pair {
      if @holds(value) { value.is_between(from, to) }
    }
}

spec fn Bounds.are_shown_by(self, text: [u8], places: Int) -> Bool {
  if self is :unbounded { return text == "unbounded" }
  (self is :exactly(exact) and any shown: Text {
    text == "exactly {shown}" and is_decimal_at(shown, places, exact.value())
  })
    or any least: Text, most: Text {
      text == "between {least} and {most}" and @are_enclosed_by(least, most, places)
    }
}

// Returns the bounds in decimals with this many places, from 0 to 1,000. The ends are rounded
// outward, so that they still contain the true value. For the same reason, an exact value that
// needs more places is `between` the decimals on either side of it.
pub fn Bounds.to_decimal(self, places: Int) -> Text fails InvalidPlaces {
  claim succeeds == (0 <= places <= 1_000)
  claim if succeeds { @are_shown_by(result, places) }

  checked = check_places(places)
  (low, high) = match self {
    :exactly(value) => (value, value)
    :between(low, high) => (low, high)
    :unbounded => return "unbounded"
  }

  (least, most) = (low.to_units(checked, :floor), high.to_units(checked, :ceiling))
  (from, to) = (decimal_text(least, checked), decimal_text(most, checked))
  if self is :exactly(_) and least.compare(most) == 0 { return "exactly {from}" }

  spec (below, above) = (decimal_value(from, places), decimal_value(to, places))
  proof if self is :exactly(_) { neighbors_differ(below, low.value(), above) }
  prove every value: Pair {
    if @holds(value) { value.is_between(below, above) }
  } by {
    order_is_transitive(below, low.value(), value)
    order_is_transitive(value, high.value(), above)
  }

  "between {from} and {to}"
}

// The low end is below the high one.
internal spec fn Bounds.are_in_order(self) -> Bool {
  if self is :between(low, high) { low.value().gap_to(high.value()) > 0 } else { true }
}

// There are no bounds, or two values within them have different best ratios.
internal spec fn Bounds.leave_open(self, limits: Limits) -> Bool {
  self is :unbounded or any a: Pair, b: Pair { @holds(a) and @holds(b) and limits.tell_apart(a, b) }
}

// Returns the ratio within the limits that's closest to the true value, if the bounds settle it.
internal fn Bounds.best_ratio(self, limits: Limits) -> Ratio? {
  claim if self is :unbounded { result is none }
  claim if result is none and @are_in_order() { @leave_open(limits) }
  claim if result is some(best) {
    limits.allow(best.value()) and every value: Pair {
      if @holds(value) { limits.have_best(best.value(), value) }
    }
  }

  best = match self {
    :exactly(exact) => {
      point = closest(exact.point(), limits)
      proof best_is_reduced(limits, point.value(), exact.value())
      prove every value: Pair {
        if @holds(value) { limits.have_best(point.value(), value) }
      } by {
        best_for_same_value(limits, point.value(), exact.value(), value)
      }

      point
    }
    :between(low, high) => try closest_between(low.point(), high.point(), limits)
    :unbounded => return none
  }

  Ratio.reduce(best) else panic("0/1 is closer than infinity")
}

// They're exact, or may be inexact and have ends that are at most 1/10^15 apart.
internal spec fn Bounds.are_tight(self, must_be_exact: Bool) -> Bool {
  match self {
    :exactly(_) => true
    :between(low, high) => not must_be_exact and is_tiny(high.value().minus(low.value()))
    :unbounded => false
  }
}

spec fn is_tiny(width: Pair) -> Bool { width.top * 1_000_000_000_000_000 <= width.bottom }

// Returns true if the bounds are close enough for a train's error.
internal fn Bounds.settle_error(self, must_be_exact: Bool) -> Bool {
  claim result == @are_tight(must_be_exact)

  :between(low, high) = self else return self is :exactly(_)
  if must_be_exact { return false }
  width = high.point().sub(low.point())
  width.top.mul_int(1_000_000_000_000_000).compare(width.bottom) <= 0
}

// Returns the bounds on the ratio minus the true value.
internal fn Bounds.subtracted_from(self, ratio: Ratio) -> Bounds {
  claim every must_be_exact: Bool { result.are_tight(must_be_exact) == @are_tight(must_be_exact) }
  claim every value: Pair {
    if @holds(value) { result.holds(ratio.value().minus(value)) }
  }

  match self {
    :exactly(exact) => {
      error = ratio.sub(exact)
      prove every value: Pair {
        if @holds(value) { error.value().gap_to(ratio.value().minus(value)) == 0 }
      } by {
        subtracting_reverses(ratio.value(), exact.value(), error.value(), value)
      }

      :exactly(error)
    }
    :between(low, high) => {
      (least, most) = (ratio.sub(high), ratio.sub(low))
      proof width_is_kept(ratio.value(), low.value(), high.value(), least.value(), most.value())
      prove every value: Pair {
        if @holds(value) {
          ratio.value().minus(value).is_between(least.value(), most.value())
        }
      } by {
        subtracting_reverses(ratio.value(), high.value(), least.value(), value)
        subtracting_reverses(ratio.value(), low.value(), most.value(), value)
      }

      :between(least, most)
    }
    :unbounded => :unbounded
  }
}

// Returns the bounds of a number that begins with the given terms, and has a tail in this range.
internal fn Bounds.of(given: Convergents, tail: Range) -> Bounds {
  claim (result is :unbounded)
    == not (tail.is_known()
      and given.value_with(tail.low()).bottom != 0
      and given.value_with(tail.high()).bottom != 0)
  claim if tail.is_valid() { result.are_in_order() }
  claim if tail.has_ended() and tail.is_valid() and given.latest.is_finite() {
    result is :exactly(_)
  }

  claim every value: Pair {
    if tail.holds(value) { result.holds(given.value_with(value)) }
  }

  match tail {
    :doubtful | :undefined => :unbounded
    :exactly(point) => {
      exact = Ratio.with_tail(given, point) else return :unbounded
      prove every value: Pair {
        if tail.holds(value) { Bounds.exactly(exact).holds(given.value_with(value)) }
      } by {
        same_tail(given, point.value(), value, exact.value())
      }

      :exactly(exact)
    }
    :between(low, high) => {
      a = Ratio.with_tail(given, low) else return :unbounded
      b = Ratio.with_tail(given, high) else return :unbounded
      spec (least, most) = if given.reverse_order {
        (b.value(), a.value())
      } else {
        (a.value(), b.value())
      }

      prove every value: Pair {
        if tail.holds(value) { is_inside(given.value_with(value), least, most) }
      } by {
        tail_between(given, low.value(), value, high.value(), a.value(), b.value())
      }

      spec middle = Pair {
        top: low.value().top + high.value().top,
        bottom: low.value().bottom + high.value().bottom,
      }

      prove if tail.is_valid() { tail.holds(middle) }

      if given.reverse_order { :between(b, a) } else { :between(a, b) }
    }
  }
}

// Where a number's true value lies.
import ./core/closest { Limits, closest }
import ./core/convergents { Convergents }
import ./core/range { Range }
import ./ratio { Ratio }

// `between` has its lower end first, and the value is neither end. A number is `unbounded` until
// all its inputs have been started on, and while one of its divisors might be zero.
pub type Bounds = exactly(Ratio) | between(Ratio, Ratio) | unbounded

pub Bounds is Shown {
  fn text(self) -> Text {
    match self {
      :exactly(value) => "exactly {value}"
      :between(low, high) => "between {low} and {high}"
      :unbounded => "unbounded"
    }
  }
}

// Returns true if the true value could be this one.
pub fn Bounds.contains(self, value: Ratio) -> Bool {
  match self {
    :exactly(exact) => value.compare(exact) == 0
    :between(low, high) => low.compare(value) < 0 and value.compare(high) < 0
    :unbounded => true
  }
}

// Returns the ratio within the limits that's closest to the true value, if the bounds settle it.
// A larger value never has a smaller closest ratio, so they do if both their ends agree.
internal fn Bounds.best_ratio(self, limits: Limits) -> Ratio? {
  match self {
    :exactly(value) => closest_ratio(value, limits)
    :between(low, high) => {
      best = closest_ratio(low, limits)
      if best == closest_ratio(high, limits) { best } else { none }
    }
    :unbounded => none
  }
}

fn closest_ratio(value: Ratio, limits: Limits) -> Ratio {
  Ratio.reduce(closest(value.point(), limits)) else panic("0/1 is closer than infinity")
}

// Returns the bounds of a number that begins with the given terms, and has a tail in this range.
internal fn Bounds.of(given: Convergents, tail: Range) -> Bounds {
  match tail {
    :unknown | :undefined => :unbounded
    :exactly(point) => :exactly(Ratio.reduce(given.with_tail(point)) else return :unbounded)
    :between(low, high) => {
      a = Ratio.reduce(given.with_tail(low)) else return :unbounded
      b = Ratio.reduce(given.with_tail(high)) else return :unbounded

      // Each term reverses the order.
      if a.compare(b) < 0 { :between(a, b) } else { :between(b, a) }
    }
  }
}

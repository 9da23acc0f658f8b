// What's known about a number's tail, which is the part after the terms that it has given.
import big { Integer }
import ./pair { Pair, ends_after, floor_is_shared }
import ./point { Point }

// No bottom here is negative. `between` leaves out both ends, and either can be infinite. Leaving
// them out is what makes 1 a certain term of a value between 1 and 2.
// `undefined` is what a division by zero gives, and `doubtful` one by something that might be zero.
pub type Range = doubtful | undefined | exactly(Point) | between(Point, Point)

pub spec fn Range.holds(self, value: Pair) -> Bool {
  value.is_upright() and match self {
    :doubtful => true
    :undefined => false
    :exactly(point) => point.value().is_upright() and point.value().gap_to(value) == 0
    :between(low, high) => low.value().is_below(high.value())
      and low.value().gap_to(value) > 0
      and value.gap_to(high.value()) > 0
  }
}

// The range is true of a result, whose bottom may have either sign, or be zero.
pub spec fn Range.describes(self, value: Pair) -> Bool {
  match self {
    :doubtful => true
    :undefined => value.bottom == 0
    :exactly(_) | :between(_, _) => value.bottom != 0 and (@holds(value) or @holds(value.flipped()))
  }
}

// The range isn't final, and can't rule out the probe. What a doubtful one can't rule out is
// infinity.
pub spec fn Range.leaves_open(self, probe: Pair) -> Bool {
  if self is :doubtful { probe == Pair.lowest() } else { self is :between(_, _) and @holds(probe) }
}

pub spec fn Range.is_known(self) -> Bool { self is :exactly(_) | :between(_, _) }

// The range is known, and holds some value.
pub spec fn Range.is_valid(self) -> Bool {
  match self {
    :doubtful | :undefined => false
    :exactly(point) => point.value().is_upright()
    :between(low, high) => low.value().is_below(high.value())
  }
}

// The range is valid, and both its ends are above zero.
pub spec fn Range.is_positive(self) -> Bool { @is_valid() and @low().top > 0 and @high().top > 0 }

// The range runs from one whole number to the next.
pub spec fn Range.is_unit(self) -> Bool {
  @low().bottom == 1 and @high() == Pair { top: @low().top + 1, bottom: 1 }
}

// The range reaches across a whole number, so its values don't agree on their first term.
pub spec fn Range.spans_whole_number(self) -> Bool {
  self is :between(_, _) and any whole: Pair { whole.bottom == 1 and @holds(whole) }
}

// This shrinks with each term that's taken, so a range has only so many to give.
pub spec fn Range.weight(self) -> Int { max(@low().bottom + @high().bottom, 0) }

pub spec fn Range.low(self) -> Pair {
  if self is :exactly(end) | :between(end, _) { end.value() } else { Pair { top: 0, bottom: 0 } }
}

pub spec fn Range.high(self) -> Pair {
  if self is :exactly(end) | :between(_, end) { end.value() } else { Pair { top: 0, bottom: 0 } }
}

// The range has no limit either way, though there's certainly a value.
pub spec fn Range.is_anywhere(self) -> Bool {
  self is :between(low, high) and low.value().bottom == 0 and high.value().bottom == 0
}

pub spec type Mark = low | middle | high

// The middle is the same as the low end, unless both ends are infinite.
pub spec fn Range.mark(self, mark: Mark) -> Pair {
  match mark {
    :low => @low()
    :middle => if @is_anywhere() { Pair { top: 0, bottom: 1 } } else { @low() }
    :high => @high()
  }
}

// The range of an input that hasn't been read.
pub fn Range.anywhere() -> Range {
  claim result.is_anywhere() and result.is_valid()
  claim every value: Pair { result.holds(value) == (value.bottom > 0) }

  :between(Point.of(-1, 0), Point.infinity())
}

// Returns the first term of the tail, if all the values in the range agree on it.
pub fn Range.certain_term(self) -> Integer? {
  // A term is only held back if the range reaches across a whole number.
  claim if self is :exactly(point) and point.is_finite() { result is not none }
  claim if result is none and self is :between(low, high) and low.floor() is some(floor) {
    Pair { top: floor.value() + 1, bottom: 1 }.gap_to(high.value()) > 0
  }

  claim if result is none and self is :between(_, _) and @is_valid() { @spans_whole_number() }
  claim if result is some(term) and @is_valid() {
    @low().has_floor(term.value()) and @high().top <= (term.value() + 1) * @high().bottom
  }

  claim if result is some(term) {
    every value: Pair {
      if @holds(value) { value.has_floor(term.value()) }
    }
  }

  match self {
    :doubtful | :undefined => none
    :exactly(point) => point.floor()
    :between(low, high) => {
      term = low.floor() else {
        prove if @is_valid() { @holds(Pair { top: -high.value().top.abs() - 1, bottom: 1 }) }
        return none
      }

      next_whole = Point.whole(term.add_int(1))
      prove next_whole.value() == Pair { top: term.value() + 1, bottom: 1 }
      prove every value: Pair {
        if @holds(value) and next_whole.value().gap_to(high.value()) <= 0 {
          value.has_floor(term.value())
        }
      } by {
        floor_is_shared(low.value(), value, high.value(), term.value())
      }

      if next_whole.gap_to(high).sign() > 0 { none } else { term }
    }
  }
}

// If the next term is certain, returns it, and becomes the range of the tail after it.
pub fn Range.take_term(edit self) -> Integer? {
  claim if result is none { self == old self }
  claim if result is none and self is :between(_, _) and @is_valid() { @spans_whole_number() }
  claim if result is some(term) and (old self).is_valid() {
    every tail: Pair {
      if @holds(tail) { (old self).holds(tail.before(term.value())) }
    }
  }

  claim if result is not none and (old self).is_valid() {
    @is_positive() and @weight() < (old self).weight()
  }

  claim if result is some(term) {
    every value: Pair {
      if (old self).holds(value) {
        value.has_floor(term.value()) and @holds(value.after(term.value()))
      }
    }
  }

  term = try @certain_term()
  match self {
    :doubtful | :undefined => {}
    :exactly(point) => {
      // At the end, this drops any common factor that the arithmetic has built up.
      tail = point.after(term)
      self = :exactly(if tail.is_finite() { tail } else { Point.infinity() })
    }
    :between(low, high) => {
      proof if @is_valid() { ends_after(low.value(), high.value(), term.value()) }

      self = :between(high.after(term), low.after(term))
    }
  }

  term
}

// Returns true if the number has given its last term.
pub fn Range.has_ended(self) -> Bool { self is :exactly(point) and not point.is_finite() }

// Returns true if reading more terms can't change the range.
pub fn Range.is_final(self) -> Bool { self is :exactly(_) | :undefined }

// Returns the points, in order, that every value in the range is a positive blend of. Those are its
// ends, but the two infinities need a point between them.
pub fn Range.marks(self) -> List<Point>? {
  claim (result is not none) == @is_known()
  claim if result is some(points) {
    points.size >= 1 and (points.size == 1) == (self is :exactly(_))
  }

  claim if result is some(points) {
    every point in points {
      any mark: Mark { point.value() == @mark(mark) }
    }
  }

  claim if result is some(points) {
    every mark: Mark {
      any point in points { point.value() == @mark(mark) }
    }
  }

  match self {
    :doubtful | :undefined => none
    :exactly(point) => [point]
    :between(low, high) if low.is_finite() or high.is_finite() => [low, high]
    :between(low, high) => [low, Point.of(0, 1), high]
  }
}

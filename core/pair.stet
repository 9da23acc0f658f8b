// The exact fractions that claims are stated in. Nothing here is built into a program.

// Stands for top / bottom, as a Point does.
pub spec data Pair { top: Int, bottom: Int }

// Positive if `other` is larger, as long as both are upright.
pub spec fn Pair.gap_to(self, other: Pair) -> Int { other.top * @bottom - @top * other.bottom }

// A finite value with a positive bottom, or plus infinity.
pub spec fn Pair.is_upright(self) -> Bool { @bottom > 0 or (@bottom == 0 and @top > 0) }

// Minus infinity. The gap from it to a value is that value's bottom.
pub spec fn Pair.lowest() -> Pair { Pair { top: -1, bottom: 0 } }

// These can be the ends of a range. Either may be infinite.
pub spec fn Pair.is_below(self, high: Pair) -> Bool {
  @bottom >= 0
    and high.bottom >= 0
    and (@gap_to(high) > 0 or (@bottom == 0 and high.bottom == 0 and @top < 0 < high.top))
}

pub spec fn Pair.is_between(self, low: Pair, high: Pair) -> Bool {
  @bottom > 0 and low.gap_to(self) > 0 and @gap_to(high) > 0
}

// No fraction with this value has a smaller bottom.
pub spec fn Pair.is_in_lowest_terms(self) -> Bool {
  @bottom > 0 and every same: Pair {
    if same.bottom > 0 and @gap_to(same) == 0 { same.bottom >= @bottom }
  }
}

// This fraction is nearer the target than `other` is.
pub spec fn Pair.is_closer(self, other: Pair, target: Pair) -> Bool {
  @gap_to(target).abs() * other.bottom < other.gap_to(target).abs() * @bottom
}

pub spec fn Pair.minus(self, other: Pair) -> Pair {
  Pair { top: other.gap_to(self), bottom: @bottom * other.bottom }
}

pub spec fn Pair.squared(self) -> Pair { Pair { top: @top * @top, bottom: @bottom * @bottom } }

pub spec fn Pair.is_nonnegative(self) -> Bool { @top >= 0 and @bottom > 0 }

// This value's square root is above `low` and below `high`.
pub spec fn Pair.has_root_between(self, low: Pair, high: Pair) -> Bool {
  low.is_nonnegative() and high.is_nonnegative() and @is_between(low.squared(), high.squared())
}

pub spec fn Pair.flipped(self) -> Pair { Pair { top: -@top, bottom: -@bottom } }

// The same value, with both parts multiplied.
pub spec fn Pair.times(self, factor: Int) -> Pair {
  Pair { top: @top * factor, bottom: @bottom * factor }
}

pub spec fn Pair.upright(self) -> Pair {
  if @bottom < 0 { @flipped() } else { self }
}

// The whole part of a continued fraction with this value.
pub spec fn Pair.has_floor(self, term: Int) -> Bool {
  term * @bottom <= @top < (term + 1) * @bottom
}

// 1 / (self - term).
pub spec fn Pair.after(self, term: Int) -> Pair {
  Pair { top: @bottom, bottom: @top - term * @bottom }
}

// term + 1 / self.
pub spec fn Pair.before(self, term: Int) -> Pair {
  Pair { top: term * @top + @bottom, bottom: @top }
}

// The continued fraction with these terms, and then this tail.
pub spec fn Pair.preceded_by(self, terms: [Int]) -> Pair {
  first = terms.first() else return self
  @preceded_by(terms[1..]).before(first)
}

// The continued fraction with just these terms.
pub spec fn Pair.of_terms(terms: [Int]) -> Pair { Pair { top: 1, bottom: 0 }.preceded_by(terms) }

// What Euclid's algorithm leaves of the value after this many terms.
pub spec fn Pair.tail_at(self, position: Int) -> Pair {
  if position <= 0 { return self }
  tail = @tail_at(position - 1)
  if tail.bottom > 0 { tail.after(tail.top.floor_div(tail.bottom)) } else { tail }
}

// The value's continued fraction has this term at this position, where 0 is the whole part.
pub spec fn Pair.has_term(self, position: Int, term: Int) -> Bool {
  @tail_at(position).has_floor(term)
}

// `@top * a + @bottom * b`, taking the tops and the bottoms separately.
pub spec fn Pair.blend(self, a: Pair, b: Pair) -> Pair {
  Pair { top: @top * a.top + @bottom * b.top, bottom: @top * a.bottom + @bottom * b.bottom }
}

pub proof fn order_is_transitive(a: Pair, b: Pair, c: Pair) {
  require a.is_upright(), b.is_upright(), c.is_upright()
  require a.gap_to(b) >= 0, b.gap_to(c) >= 0
  claim a.gap_to(c) >= 0
  claim if a.gap_to(b) > 0 or b.gap_to(c) > 0 { a.gap_to(c) > 0 }

  prove b.bottom * a.gap_to(c) == c.bottom * a.gap_to(b) + a.bottom * b.gap_to(c)
}

// The same, where the outer two may be either infinity, or 0/0.
pub proof fn order_passes_through(a: Pair, b: Pair, c: Pair) {
  require a.bottom >= 0, b.bottom > 0, c.bottom >= 0
  require a.gap_to(b) >= 0, b.gap_to(c) >= 0
  claim a.gap_to(c) >= 0
  claim if a.gap_to(b) > 0 and c.bottom > 0 { a.gap_to(c) > 0 }
  claim if b.gap_to(c) > 0 and a.bottom > 0 { a.gap_to(c) > 0 }

  prove b.bottom * a.gap_to(c) == c.bottom * a.gap_to(b) + a.bottom * b.gap_to(c)
}

pub proof fn floor_is_shared(low: Pair, value: Pair, high: Pair, term: Int) {
  require low.has_floor(term), value.is_upright(), high.is_upright()
  require low.gap_to(value) > 0,
    value.gap_to(high) > 0,
    Pair { top: term + 1, bottom: 1 }.gap_to(high) <= 0
  claim value.has_floor(term)

  // The value is above the term, by way of low.
  order_is_transitive(Pair { top: term, bottom: 1 }, low, value)

  // It's below the next whole number, by way of high.
  order_is_transitive(value, high, Pair { top: term + 1, bottom: 1 })
}

pub proof fn one_more_term(tail: Pair, terms: [Int], last: Int) {
  claim tail.preceded_by(terms + [last]) == tail.before(last).preceded_by(terms)

  if terms.size > 0 { one_more_term(tail, terms[1..], last) }
}

pub proof fn next_tail(value: Pair, position: Int, term: Int) {
  require position >= 0, value.has_term(position, term)
  claim value.tail_at(position + 1) == value.tail_at(position).after(term)
}

// Two fractions with a gap of 1 are each in lowest terms.
pub proof fn neighbor_is_reduced(value: Pair, neighbor: Pair) {
  require value.bottom > 0, value.gap_to(neighbor).abs() == 1
  claim value.is_in_lowest_terms()

  prove every same: Pair {
    if same.bottom > 0 and value.gap_to(same) == 0 { same.bottom >= value.bottom }
  } by {
    prove value.gap_to(neighbor) * same.bottom
      == value.gap_to(same) * neighbor.bottom + same.gap_to(neighbor) * value.bottom
  }
}

// Taking a term that both ends agree on swaps them, and makes their bottoms smaller.
pub proof fn ends_after(low: Pair, high: Pair, term: Int) {
  require low.is_below(high), low.has_floor(term), high.top <= (term + 1) * high.bottom
  claim high.after(term).is_below(low.after(term))
  claim high.after(term).bottom + low.after(term).bottom < low.bottom + high.bottom
}

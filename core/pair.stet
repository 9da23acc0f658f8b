// The exact fractions that claims are stated in. Nothing here is built into a program.

// Stands for top / bottom, as a Point does.
pub spec data Pair { top: Int, bottom: Int }

// Positive if `other` is larger, as long as both are upright.
pub spec fn Pair.gap_to(self, other: Pair) -> Int { other.top * @bottom - @top * other.bottom }

// A finite value with a positive bottom, or plus infinity.
pub spec fn Pair.is_upright(self) -> Bool { @bottom > 0 or (@bottom == 0 and @top > 0) }

// Minus infinity. The gap from it to a value is that value's bottom.
pub spec fn Pair.lowest() -> Pair { Pair { top: -1, bottom: 0 } }

// These can be the ends of a range. Either may be infinite.
pub spec fn Pair.is_below(self, high: Pair) -> Bool {
  @bottom >= 0
    and high.bottom >= 0
    and (@gap_to(high) > 0 or (@bottom == 0 and high.bottom == 0 and @top < 0 < high.top))
}

pub spec fn Pair.flipped(self) -> Pair { Pair { top: -@top, bottom: -@bottom } }

pub spec fn Pair.upright(self) -> Pair {
  if @bottom < 0 { @flipped() } else { self }
}

// The whole part of a continued fraction with this value.
pub spec fn Pair.has_floor(self, term: Int) -> Bool {
  term * @bottom <= @top < (term + 1) * @bottom
}

// 1 / (self - term).
pub spec fn Pair.after(self, term: Int) -> Pair {
  Pair { top: @bottom, bottom: @top - term * @bottom }
}

// `@top * a + @bottom * b`, taking the tops and the bottoms separately.
pub spec fn Pair.blend(self, a: Pair, b: Pair) -> Pair {
  Pair { top: @top * a.top + @bottom * b.top, bottom: @top * a.bottom + @bottom * b.bottom }
}

pub proof fn order_is_transitive(a: Pair, b: Pair, c: Pair) {
  require a.is_upright(), b.is_upright(), c.is_upright()
  require a.gap_to(b) >= 0, b.gap_to(c) >= 0
  claim a.gap_to(c) >= 0
  claim if a.gap_to(b) > 0 or b.gap_to(c) > 0 { a.gap_to(c) > 0 }

  prove b.bottom * a.gap_to(c) == c.bottom * a.gap_to(b) + a.bottom * b.gap_to(c)
}

// The same, where the outer two may be either infinity, or 0/0.
pub proof fn order_passes_through(a: Pair, b: Pair, c: Pair) {
  require a.bottom >= 0, b.bottom > 0, c.bottom >= 0
  require a.gap_to(b) >= 0, b.gap_to(c) >= 0
  claim a.gap_to(c) >= 0
  claim if a.gap_to(b) > 0 and c.bottom > 0 { a.gap_to(c) > 0 }
  claim if b.gap_to(c) > 0 and a.bottom > 0 { a.gap_to(c) > 0 }

  prove b.bottom * a.gap_to(c) == c.bottom * a.gap_to(b) + a.bottom * b.gap_to(c)
}

pub proof fn floor_is_shared(low: Pair, value: Pair, high: Pair, term: Int) {
  require low.has_floor(term), value.is_upright(), high.is_upright()
  require low.gap_to(value) > 0,
    value.gap_to(high) > 0,
    Pair { top: term + 1, bottom: 1 }.gap_to(high) <= 0
  claim value.has_floor(term)

  // The value is above the term, by way of low.
  order_is_transitive(Pair { top: term, bottom: 1 }, low, value)

  // It's below the next whole number, by way of high.
  order_is_transitive(value, high, Pair { top: term + 1, bottom: 1 })
}

// Why the ends of a tail's range give the ends of the whole number's, and of an error's, and why
// rounding them outward loses no value.
part of bounds

spec fn is_end(unreduced: Pair, end: Pair) -> Bool {
  unreduced.bottom > 0 and end.bottom > 0 and end.gap_to(unreduced) == 0
}

// The value is between the two ends, and they're in order.
spec fn is_inside(value: Pair, least: Pair, most: Pair) -> Bool {
  value.is_between(least, most) and least.gap_to(most) > 0
}

// The terms keep the size of a gap between tails, and an odd number of them change its sign.
proof fn gaps_are_kept(given: Convergents, a: Pair, b: Pair) {
  claim given.value_with(a).gap_to(given.value_with(b))
    == if given.reverse_order { b.gap_to(a) } else { a.gap_to(b) }
}

proof fn same_tail(given: Convergents, point: Pair, value: Pair, exact: Pair) {
  require point.is_upright(), value.is_upright(), point.gap_to(value) == 0
  require is_end(given.value_with(point), exact)
  claim given.value_with(value).bottom > 0 and exact.gap_to(given.value_with(value)) == 0

  (end, whole) = (given.value_with(point), given.value_with(value))
  prove whole.bottom * point.bottom - end.bottom * value.bottom
    == given.latest.value().bottom * point.gap_to(value)
  prove whole.bottom * point.top - end.bottom * value.top
    == -given.previous.value().bottom * point.gap_to(value)
  order_is_transitive(exact, end, whole)
}

proof fn inside_when_reduced(a: Pair, low: Pair, value: Pair, high: Pair, b: Pair) {
  require is_end(low, a), is_end(high, b), value.bottom > 0
  require low.gap_to(value) > 0, value.gap_to(high) > 0
  claim is_inside(value, a, b)

  order_is_transitive(a, low, value)
  order_is_transitive(value, high, b)
  order_is_transitive(a, value, b)
}

// `a` and `b` are the numbers that the low and the high tail give.
proof fn tail_between(given: Convergents, low: Pair, value: Pair, high: Pair, a: Pair, b: Pair) {
  spec least = if given.reverse_order { b } else { a }
  spec most = if given.reverse_order { a } else { b }

  require low.is_below(high), value.is_upright()
  require low.gap_to(value) > 0, value.gap_to(high) > 0
  require is_end(given.value_with(low), a), is_end(given.value_with(high), b)

  claim is_inside(given.value_with(value), least, most)

  (at_low, whole, at_high) =
    (given.value_with(low), given.value_with(value), given.value_with(high))
  prove low.gap_to(high) * whole.bottom
    == value.gap_to(high) * at_low.bottom + low.gap_to(value) * at_high.bottom
  gaps_are_kept(given, low, value)
  gaps_are_kept(given, value, high)
  if not given.reverse_order {
    inside_when_reduced(a, at_low, whole, at_high, b)
  } else {
    inside_when_reduced(b, at_high, whole, at_low, a)
  }
}

proof fn same_gap_sign(a: Pair, same: Pair, other: Pair) {
  require a.bottom > 0, same.bottom > 0, a.gap_to(same) == 0
  claim a.gap_to(other).sign() == same.gap_to(other).sign()

  prove same.bottom * a.gap_to(other)
    == other.bottom * a.gap_to(same) + a.bottom * same.gap_to(other)
}

// `error` is the ratio minus the end, in lowest terms.
proof fn subtracting_reverses(ratio: Pair, end: Pair, error: Pair, value: Pair) {
  require ratio.bottom > 0, end.bottom > 0, value.bottom > 0, is_end(ratio.minus(end), error)
  claim ratio.minus(value).bottom > 0
  claim error.gap_to(ratio.minus(value)).sign() == value.gap_to(end).sign()

  same_gap_sign(error, ratio.minus(end), ratio.minus(value))
  prove ratio.minus(end).gap_to(ratio.minus(value))
    == ratio.bottom * ratio.bottom * value.gap_to(end)
}

proof fn width_is_kept(ratio: Pair, low: Pair, high: Pair, least: Pair, most: Pair) {
  require ratio.bottom > 0, low.bottom > 0, high.bottom > 0
  require is_end(ratio.minus(high), least), is_end(ratio.minus(low), most)
  claim is_tiny(most.minus(least)) == is_tiny(high.minus(low))

  (top_end, bottom_end) = (ratio.minus(low), ratio.minus(high))
  limit = Pair { top: 1, bottom: 1_000_000_000_000_000 }

  // Neither reducing the ends nor taking them from the ratio changes the width.
  same_gap_sign(most.minus(least), top_end.minus(least), limit)
  same_gap_sign(top_end.minus(least), top_end.minus(bottom_end), limit)
  same_gap_sign(top_end.minus(bottom_end), high.minus(low), limit)
}

// If a value is rounded down and up to different numbers of units, it's neither of them.
proof fn neighbors_differ(below: Pair, value: Pair, above: Pair) {
  require below.bottom == above.bottom, below.top != above.top
  require 0 <= below.gap_to(value) < value.bottom, 0 <= value.gap_to(above) < value.bottom
  claim below.gap_to(value) > 0 and value.gap_to(above) > 0
}

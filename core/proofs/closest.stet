// Why no fraction within the limits beats the one that's found.
part of closest

// A whole number of any size.
spec data Whole { value: Int }

// Neither part is negative or over its limit. Unlike `Limits.allow`, this takes in infinity.
spec fn fits(limits: Limits, point: Pair) -> Bool {
  0 <= point.bottom <= limits.bottom
    and point.top >= 0
    and if limits.top is some(limit) { point.top <= limit } else { true }
}

spec fn with_term(given: Convergents, term: Int) -> Pair {
  given.value_with(Pair { top: term, bottom: 1 })
}

spec fn negated(value: Pair) -> Pair { Pair { top: -value.top, bottom: value.bottom } }

// Its order is that of the distances from one value.
spec fn distance(ratio: Pair, value: Pair) -> Pair {
  Pair { top: ratio.gap_to(value).abs(), bottom: ratio.bottom }
}

proof fn mirrored(limits: Limits, best: Pair, value: Pair) {
  require limits.have_best(best, value)
  claim limits.have_best(negated(best), negated(value))

  prove every other: Pair {
    if limits.allow(other) { not beats(other, negated(best), negated(value)) }
  } by {
    // Negating both leaves a distance as it was, for the rival and for the best.
    prove distance(other, negated(value)) == distance(negated(other), value)
    prove distance(negated(best), negated(value)) == distance(best, value)
  }
}

proof fn exact_is_best(limits: Limits, best: Pair, neighbor: Pair, value: Pair) {
  require limits.allow(best), best.gap_to(neighbor).abs() == 1
  require value.bottom > 0, best.gap_to(value) == 0
  claim limits.have_best(best, value)

  neighbor_is_reduced(best, neighbor)
  prove every other: Pair {
    if limits.allow(other) { not beats(other, best, value) }
  } by {
    if other.gap_to(value) == 0 {
      order_is_transitive(best, value, other)
      order_is_transitive(other, value, best)
    }
  }
}

// A fraction that's at or beyond one of two neighbors doesn't beat it for a value between them.
proof fn beyond_neighbor(near: Pair, far: Pair, weights: Pair, parts: Pair) {
  spec (value, other) = (weights.blend(near, far), parts.blend(near, far))

  require near.top >= 0, near.bottom >= 0, far.bottom >= 0, near.gap_to(far).abs() == 1
  require weights.top > 0, weights.bottom > 0, value.bottom > 0
  require parts.bottom <= 0, other.bottom > 0

  claim near.bottom > 0 and not beats(other, near, value)

  unit = near.gap_to(far)
  span = parts.top * weights.bottom - parts.bottom * weights.top
  prove parts.top * near.bottom > 0
  prove parts.top > 0 and near.bottom > 0
  prove span > 0
  prove near.gap_to(value) == unit * weights.bottom and other.gap_to(value) == unit * span
  prove near.gap_to(value).abs() == weights.bottom and other.gap_to(value).abs() == span
  prove span * near.bottom - weights.bottom * other.bottom == -parts.bottom * value.bottom
  if parts.bottom == 0 {
    prove other.bottom >= near.bottom and other.top >= near.top
  } else {
    prove near.is_closer(other, value)
  }
}

// Any fraction between two neighbors has parts at least as large as the sums of theirs.
proof fn neighbors_decide(limits: Limits, a: Pair, b: Pair, weights: Pair, other: Pair) {
  spec value = weights.blend(a, b)

  require fits(limits, a), fits(limits, b), a.gap_to(b).abs() == 1
  require not fits(limits, Pair { top: a.top + b.top, bottom: a.bottom + b.bottom })
  require weights.top > 0, weights.bottom > 0, value.bottom > 0, limits.allow(other)

  claim (a.bottom > 0 and not beats(other, a, value))
    or (b.bottom > 0 and not beats(other, b, value))

  unit = a.gap_to(b)
  parts = Pair { top: unit * other.gap_to(b), bottom: unit * a.gap_to(other) }
  prove unit * unit == 1
  prove parts.blend(a, b)
    == Pair { top: unit * unit * other.top, bottom: unit * unit * other.bottom }
  if parts.bottom <= 0 {
    beyond_neighbor(a, b, weights, parts)
  } else if parts.top <= 0 {
    swapped = Pair { top: weights.bottom, bottom: weights.top }
    beyond_neighbor(b, a, swapped, Pair { top: parts.bottom, bottom: parts.top })
  } else {
    // It's between the two, and so it's over a limit.
    prove other.top >= a.top + b.top and other.bottom >= a.bottom + b.bottom
  }
}

// If the next term is too large, the best is the latest ratio or the one with the largest that
// fits.
proof fn last_term_decides(
  limits: Limits,
  given: Convergents,
  tail: Pair,
  term: Int,
  largest: Int,
  other: Pair,
) {
  spec (latest, value) = (given.latest.value(), given.value_with(tail))
  spec best = if other.is_closer(latest, value) { other } else { latest }

  require given.can_lead_to(tail), tail.has_floor(term), 0 <= largest < term, value.bottom > 0
  require other == with_term(given, largest), fits(limits, given.previous.value())
  require fits(limits, latest), fits(limits, other), not fits(limits, with_term(given, largest + 1))

  claim limits.have_best(best, value)

  weights = Pair { top: tail.top - largest * tail.bottom, bottom: tail.bottom }
  unit = latest.gap_to(other)
  scaling_keeps_order(largest, term, tail.bottom)
  prove weights.top >= weights.bottom > 0
  prove weights.blend(latest, other) == value
  prove unit == latest.gap_to(given.previous.value())
  prove latest.gap_to(value) == unit * weights.bottom and other.gap_to(value) == -unit * weights.top
  prove latest.gap_to(value).abs() == weights.bottom and other.gap_to(value).abs() == weights.top

  // A tie goes to the latest, which is the simpler.
  prove if largest > 0 { other.top >= latest.top and other.bottom >= latest.bottom }
  prove if largest == 0 and latest.bottom > 0 { weights.top > weights.bottom }
  prove best.bottom > 0 and not beats(latest, best, value) and not beats(other, best, value)
  prove every rival: Pair {
    if limits.allow(rival) { not beats(rival, best, value) }
  } by {
    neighbors_decide(limits, latest, other, weights, rival)
  }
}

pub proof fn best_is_reduced(limits: Limits, best: Pair, value: Pair) {
  require limits.have_best(best, value)
  claim best.is_in_lowest_terms()
}

spec fn halfway(a: Pair, b: Pair) -> Pair {
  Pair { top: a.top * b.bottom + b.top * a.bottom, bottom: 2 * a.bottom * b.bottom }
}

// Which of two fractions is closer depends only on which side of halfway the value is.
proof fn halfway_decides(a: Pair, b: Pair, value: Pair) {
  require a.bottom > 0, b.bottom > 0, value.bottom > 0

  spec side = a.gap_to(b).sign() * halfway(a, b).gap_to(value).sign()
  claim halfway(a, b).bottom > 0
  claim a.is_closer(b, value) == (side < 0) and b.is_closer(a, value) == (side > 0)

  (from_a, from_b) = (a.gap_to(value) * b.bottom, b.gap_to(value) * a.bottom)

  // One is smaller in size if their difference and their sum have opposite signs.
  prove from_a - from_b == value.bottom * a.gap_to(b)
  prove from_a + from_b == halfway(a, b).gap_to(value)
}

// A point that's outside the ends, or at one, is on the same side of everything between them.
proof fn same_side(point: Pair, low: Pair, value: Pair, high: Pair) {
  require point.bottom > 0, low.bottom > 0, high.bottom > 0, value.is_between(low, high)
  claim if point.gap_to(low) >= 0 { point.gap_to(value) > 0 }
  claim if point.gap_to(high) <= 0 { point.gap_to(value) < 0 }

  if point.gap_to(low) >= 0 { order_is_transitive(point, low, value) }
  if point.gap_to(high) <= 0 { order_is_transitive(value, high, point) }
}

// A rival that isn't closer at either end is farther everywhere between them, unless it has the
// same value and ties everywhere.
pub proof fn farther_inside(best: Pair, rival: Pair, low: Pair, value: Pair, high: Pair) {
  require best.bottom > 0, rival.bottom > 0, low.bottom > 0, high.bottom > 0
  require value.is_between(low, high)
  require not rival.is_closer(best, low), not rival.is_closer(best, high)
  claim not rival.is_closer(best, value)
  claim best.is_closer(rival, value) == (rival.gap_to(best) != 0)

  halfway_decides(rival, best, low)
  halfway_decides(rival, best, value)
  halfway_decides(rival, best, high)
  same_side(halfway(rival, best), low, value, high)
}

proof fn unbeaten_inside(best: Pair, rival: Pair, low: Pair, value: Pair, high: Pair, known: Pair) {
  require best.bottom > 0, rival.bottom > 0, low.bottom > 0, high.bottom > 0
  require value.is_between(low, high), not beats(rival, best, known)
  require not rival.is_closer(best, low), not rival.is_closer(best, high)
  claim not beats(rival, best, value)

  farther_inside(best, rival, low, value, high)
}

// A rival that's closer at an end is also closer just inside it.
pub proof fn closer_inside(best: Pair, rival: Pair, low: Pair, known: Pair, high: Pair) {
  require best.bottom > 0, rival.bottom > 0, low.bottom > 0, high.bottom > 0
  require known.is_between(low, high), not rival.is_closer(best, known)
  require rival.is_closer(best, low) or rival.is_closer(best, high)
  claim any value: Pair { value.is_between(low, high) and rival.is_closer(best, value) }

  end = if rival.is_closer(best, low) { low } else { high }
  half = halfway(rival, best)
  value = Pair { top: end.top + half.top, bottom: end.bottom + half.bottom }
  halfway_decides(rival, best, end)
  halfway_decides(rival, best, known)
  halfway_decides(rival, best, value)
  prove half.gap_to(value) == half.gap_to(end) and end.gap_to(value) == end.gap_to(half)
  same_side(half, low, known, high)
  if end == low {
    prove low.gap_to(half) > 0 and half.gap_to(known) >= 0
    order_is_transitive(value, known, high)
  } else {
    prove half.gap_to(high) > 0 and known.gap_to(half) >= 0
    order_is_transitive(low, known, value)
  }
}

proof fn beaten_inside(
  limits: Limits,
  best: Pair,
  rival: Pair,
  low: Pair,
  known: Pair,
  high: Pair,
) {
  require low.bottom > 0, high.bottom > 0, known.is_between(low, high)
  require limits.have_best(best, known), limits.allow(rival)
  require rival.is_closer(best, low) or rival.is_closer(best, high)
  claim any value: Pair {
    value.is_between(low, high) and limits.tell_apart(known, value)
  }

  prove not beats(rival, best, known)

  closer_inside(best, rival, low, known, high)
}

pub proof fn as_close_to_same_value(a: Pair, b: Pair, value: Pair, same: Pair) {
  require a.bottom > 0, b.bottom > 0, value.bottom > 0, same.bottom > 0, value.gap_to(same) == 0
  claim a.is_closer(b, value) == a.is_closer(b, same)
  claim b.is_closer(a, value) == b.is_closer(a, same)

  half = halfway(a, b)
  halfway_decides(a, b, value)
  halfway_decides(a, b, same)
  prove value.bottom * half.gap_to(same)
    == same.bottom * half.gap_to(value) + half.bottom * value.gap_to(same)
}

pub proof fn best_for_same_value(limits: Limits, best: Pair, value: Pair, same: Pair) {
  require limits.have_best(best, value), value.bottom > 0, same.bottom > 0, value.gap_to(same) == 0
  claim limits.have_best(best, same)

  prove every rival: Pair {
    if limits.allow(rival) { not beats(rival, best, same) }
  } by {
    as_close_to_same_value(rival, best, value, same)
  }
}

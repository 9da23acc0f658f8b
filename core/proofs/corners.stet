// Why a form's corners say where all its values lie.
part of corners

// The gap from the probe to `value.blend(a, b)`, which is linear in the value.
spec fn height(value: Pair, probe: Pair, a: Pair, b: Pair) -> Int {
  probe.gap_to(value.blend(a, b))
}

// What holds of a linear function at the marks of a range holds in between.
proof fn marks_decide(range: Range, value: Pair, probe: Pair, a: Pair, b: Pair) {
  require range.is_known(), range.holds(value)
  claim {
    at_low = height(range.mark(:low), probe, a, b)
    at_middle = height(range.mark(:middle), probe, a, b)
    at_high = height(range.mark(:high), probe, a, b)
    inside = height(value, probe, a, b)
    if at_low >= 0 and at_middle >= 0 and at_high >= 0 {
      inside >= 0 and (inside > 0) == (at_low > 0 or at_middle > 0 or at_high > 0)
    }
  }

  (low, high) = (range.low(), range.high())
  (p, q) = (probe.gap_to(a), probe.gap_to(b))
  at_low = height(low, probe, a, b)
  at_high = height(high, probe, a, b)
  inside = height(value, probe, a, b)
  prove at_low == low.top * p + low.bottom * q
  prove at_high == high.top * p + high.bottom * q

  // The same linear function gives the gap inside.
  prove inside == value.top * p + value.bottom * q
  if range is :exactly(_) {
    prove inside * low.bottom - at_low * value.bottom == p * low.gap_to(value)
    prove (low.bottom == 0) == (value.bottom == 0)
  } else if range.is_anywhere() {
    prove if at_low >= 0 and at_high >= 0 { p == 0 }
  } else {
    // The value is a blend of the two ends, with positive weights.
    prove low.gap_to(high) * inside == value.gap_to(high) * at_low + low.gap_to(value) * at_high
    weighted_sum(low.gap_to(high), inside, value.gap_to(high), at_low, low.gap_to(value), at_high)
  }
}

proof fn weighted_sum(scale: Int, sum: Int, a_weight: Int, a: Int, b_weight: Int, b: Int) {
  require scale > 0, a_weight > 0, b_weight > 0, scale * sum == a_weight * a + b_weight * b
  claim if a >= 0 and b >= 0 { sum >= 0 and (sum > 0) == (a > 0 or b > 0) }
}

spec fn corner_gap(form: Form, x: Pair, y: Pair, probe: Pair) -> Int {
  opaque
  probe.gap_to(form.value_at(x, y))
}

spec fn reaches_above(form: Form, left: Range, right: Range, probe: Pair) -> Bool {
  any i: Mark, j: Mark { corner_gap(form, left.mark(i), right.mark(j), probe) > 0 }
}

spec fn agree(a: Int, b: Int, c: Int, inside: Int) -> Bool {
  if a >= 0 and b >= 0 and c >= 0 {
    inside >= 0 and (inside > 0) == (a > 0 or b > 0 or c > 0)
  } else {
    true
  }
}

proof fn row_decides(form: Form, x: Pair, right: Range, y: Pair, probe: Pair) {
  require right.is_known(), right.holds(y)
  claim agree(
    corner_gap(form, x, right.mark(:low), probe),
    corner_gap(form, x, right.mark(:middle), probe),
    corner_gap(form, x, right.mark(:high), probe),
    corner_gap(form, x, y, probe),
  )

  (xy, fx, fy, one) = (form.xy.value(), form.x.value(), form.y.value(), form.one.value())
  marks_decide(right, y, probe, x.blend(xy, fy), x.blend(fx, one))
}

proof fn column_decides(form: Form, left: Range, x: Pair, y: Pair, probe: Pair) {
  require left.is_known(), left.holds(x)
  claim agree(
    corner_gap(form, left.mark(:low), y, probe),
    corner_gap(form, left.mark(:middle), y, probe),
    corner_gap(form, left.mark(:high), y, probe),
    corner_gap(form, x, y, probe),
  )

  (xy, fx, fy, one) = (form.xy.value(), form.x.value(), form.y.value(), form.one.value())
  (a, b) = (y.blend(xy, fx), y.blend(fy, one))
  prove every point: Pair {
    corner_gap(form, point, y, probe) == height(point, probe, a, b)
  }

  marks_decide(left, x, probe, a, b)
}

proof fn corners_decide(form: Form, left: Range, right: Range, x: Pair, y: Pair, probe: Pair) {
  require left.is_known(), left.holds(x), right.is_known(), right.holds(y)
  claim if not reaches_above(form, left, right, probe.flipped()) {
    gap = probe.gap_to(form.value_at(x, y))
    gap >= 0 and (gap > 0) == reaches_above(form, left, right, probe)
  }

  prove every a: Pair, b: Pair {
    corner_gap(form, a, b, probe.flipped()) == -corner_gap(form, a, b, probe)
  }

  row_decides(form, left.mark(:low), right, y, probe)
  row_decides(form, left.mark(:middle), right, y, probe)
  row_decides(form, left.mark(:high), right, y, probe)
  column_decides(form, left, x, y, probe)
}

spec fn is_within(value: Pair, low: Pair, high: Pair) -> Bool {
  low.gap_to(value) >= 0 and value.gap_to(high) >= 0
}

// A corner that's past one end can take that end's place.
proof fn widening(corner: Pair, low: Pair, start: Pair, high: Pair) {
  require corner.bottom >= 0, low.bottom >= 0, start.bottom > 0, high.bottom >= 0
  require low == start or low.gap_to(start) > 0, high == start or start.gap_to(high) > 0
  claim is_within(start, low, high)
  claim if corner.gap_to(low) > 0 {
    corner.gap_to(start) > 0 and is_within(corner, corner, high) and every other: Pair {
      if other.bottom >= 0 and is_within(other, low, high) { is_within(other, corner, high) }
    }
  }

  claim if high.gap_to(corner) > 0 {
    start.gap_to(corner) > 0 and is_within(corner, low, corner) and every other: Pair {
      if other.bottom >= 0 and is_within(other, low, high) { is_within(other, low, corner) }
    }
  }

  if corner.gap_to(low) > 0 {
    order_passes_through(corner, low, start)
    prove every other: Pair {
      if other.bottom >= 0 and low.gap_to(other) >= 0 { corner.gap_to(other) >= 0 }
    } by {
      order_passes_through(corner, low, other)
    }
  }

  if high.gap_to(corner) > 0 {
    order_passes_through(start, high, corner)
    order_passes_through(low, start, corner)
    prove every other: Pair {
      if other.bottom >= 0 and other.gap_to(high) >= 0 { other.gap_to(corner) >= 0 }
    } by {
      order_passes_through(other, high, corner)
    }
  }
}

proof fn between_extremes(corners: Corners, finite: Size, low: Size, high: Size, value: Pair) {
  require finite < corners.points.size, low < corners.points.size, high < corners.points.size

  spec start = corners.points[finite].value()
  spec lowest = corners.points[low].value()
  spec highest = corners.points[high].value()

  require corners.surround(value), start.bottom > 0
  require every corner in corners.points {
    corner.value().bottom >= 0 and is_within(corner.value(), lowest, highest)
  }

  require low == finite or lowest.gap_to(start) > 0, high == finite or start.gap_to(highest) > 0

  claim value.bottom > 0 and lowest.gap_to(value) >= 0
  claim (lowest.gap_to(value) > 0) == (low != high) and (value.gap_to(highest) > 0) == (low != high)

  // The gap from a flipped point is the gap to it.
  prove corners.agree_on(value, Pair.lowest())
  prove corners.agree_on(value, highest.flipped())
  prove not corners.reach_above(lowest.flipped())
  prove not corners.reach_above(highest)
}

// Why a form's corners say where all its values lie.
part of corners

// The gap from a probe is linear, so what holds of it at the ends of a range holds in between.
proof fn ends_decide(range: Range, value: Pair, probe: Pair, a: Pair, b: Pair) {
  require range.is_known(), range.holds(value)
  claim {
    at_low = probe.gap_to(range.low().blend(a, b))
    at_high = probe.gap_to(range.high().blend(a, b))
    inside = probe.gap_to(value.blend(a, b))
    if at_low >= 0 and at_high >= 0 { inside >= 0 and (inside > 0) == (at_low > 0 or at_high > 0) }
  }

  (low, high) = (range.low(), range.high())
  (p, q) = (probe.gap_to(a), probe.gap_to(b))
  at_low = probe.gap_to(low.blend(a, b))
  at_high = probe.gap_to(high.blend(a, b))
  inside = probe.gap_to(value.blend(a, b))
  prove at_low == low.top * p + low.bottom * q
  prove at_high == high.top * p + high.bottom * q

  // The same linear function gives the gap inside.
  prove inside == value.top * p + value.bottom * q
  if range is :exactly(_) {
    prove inside * low.bottom - at_low * value.bottom == p * low.gap_to(value)
    prove inside * low.top - at_low * value.top == -q * low.gap_to(value)
    prove (low.bottom == 0) == (value.bottom == 0)
  } else {
    order_is_transitive(low, value, high)
    prove low.gap_to(high) * inside == value.gap_to(high) * at_low + low.gap_to(value) * at_high
  }
}

proof fn corners_decide(form: Form, left: Range, right: Range, x: Pair, y: Pair, probe: Pair) {
  require left.is_known(), left.holds(x), right.is_known(), right.holds(y)
  claim agree(
    probe.gap_to(form.value_at(left.low(), right.low())),
    probe.gap_to(form.value_at(left.low(), right.high())),
    probe.gap_to(form.value_at(left.high(), right.low())),
    probe.gap_to(form.value_at(left.high(), right.high())),
    probe.gap_to(form.value_at(x, y)),
  )

  (xy, fx, fy, one) = (form.xy.value(), form.x.value(), form.y.value(), form.one.value())
  (low, high) = (left.low(), left.high())
  ends_decide(right, y, probe, low.blend(xy, fy), low.blend(fx, one))
  ends_decide(right, y, probe, high.blend(xy, fy), high.blend(fx, one))
  ends_decide(left, x, probe, y.blend(xy, fx), y.blend(fy, one))
  prove form.value_at(low, y) == low.blend(y.blend(xy, fx), y.blend(fy, one))
  prove form.value_at(high, y) == high.blend(y.blend(xy, fx), y.blend(fy, one))
  prove form.value_at(x, y) == x.blend(y.blend(xy, fx), y.blend(fy, one))
}

spec fn is_within(value: Pair, low: Pair, high: Pair) -> Bool {
  low.gap_to(value) >= 0
    and value.gap_to(high) >= 0
    and if low.gap_to(high) == 0 { low.gap_to(value) == 0 } else { true }
}

// Given two pairs that are in order, the lower low and the higher high enclose all four.
proof fn extremes(low_a: Pair, high_a: Pair, low_b: Pair, high_b: Pair, low: Pair, high: Pair) {
  require low_a.is_upright(), high_a.is_upright(), low_b.is_upright(), high_b.is_upright()
  require low_a.gap_to(high_a) >= 0, low_b.gap_to(high_b) >= 0
  require low == low_a or low == low_b, low.gap_to(low_a) >= 0, low.gap_to(low_b) >= 0
  require high == high_a or high == high_b, high_a.gap_to(high) >= 0, high_b.gap_to(high) >= 0
  claim is_within(low_a, low, high) and is_within(high_a, low, high)
  claim is_within(low_b, low, high) and is_within(high_b, low, high)

  order_is_transitive(low, low_a, high_a)
  order_is_transitive(low, low_b, high_b)
  order_is_transitive(low_a, high_a, high)
  order_is_transitive(low_b, high_b, high)
  order_is_transitive(low, high_a, high)
  order_is_transitive(low, high_b, high)
}

spec fn is_inside(value: Pair, low: Pair, high: Pair) -> Bool {
  value.bottom > 0
    and if low.gap_to(high) == 0 {
      low.gap_to(value) == 0
    } else {
      low.gap_to(value) > 0 and value.gap_to(high) > 0
    }
}

spec fn Corners.include(self, value: Pair) -> Bool {
  value == @low_low.value()
    or value == @low_high.value()
    or value == @high_low.value()
    or value == @high_high.value()
}

proof fn between_extremes(corners: Corners, low: Pair, high: Pair, value: Pair) {
  require corners.surround(value), corners.include(low), corners.include(high)
  require corners.all(is_upright), not corners.all(corner => not corner.is_finite())
  require is_within(corners.low_low.value(), low, high),
    is_within(corners.low_high.value(), low, high)
  require is_within(corners.high_low.value(), low, high),
    is_within(corners.high_high.value(), low, high)
  claim is_inside(value, low, high)

  // The gap from minus infinity is the bottom, and the gap from a flipped point is the gap to it.
  prove corners.agree_on(value, Pair { top: -1, bottom: 0 })
  prove corners.agree_on(value, low)
  prove corners.agree_on(value, high.flipped())
  prove high.flipped().gap_to(value) == value.gap_to(high)
  prove high.flipped().gap_to(low) == low.gap_to(high)
  prove high.flipped().gap_to(corners.low_low.value()) >= 0
  prove high.flipped().gap_to(corners.high_low.value()) >= 0
  prove high.flipped().gap_to(corners.high_high.value()) >= 0
}

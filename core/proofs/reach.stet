// Why a form reaches every value that has corners on both sides of it.
part of corners

// Some value that the range holds.
spec fn sample(range: Range) -> Pair {
  Pair { top: 1, bottom: 1 }.blend(
    range.mark(:middle),
    if range.is_anywhere() { range.mark(:middle) } else { range.high() },
  )
}

proof fn blend_is_linear(weights: Pair, u: Pair, v: Pair, probe: Pair) {
  claim probe.gap_to(weights.blend(u, v))
    == weights.top * probe.gap_to(u) + weights.bottom * probe.gap_to(v)
  claim weights.blend(u, v).gap_to(probe)
    == weights.top * u.gap_to(probe) + weights.bottom * v.gap_to(probe)
}

proof fn height_is_linear(weights: Pair, u: Pair, v: Pair, probe: Pair, a: Pair, b: Pair) {
  claim height(weights.blend(u, v), probe, a, b)
    == weights.top * height(u, probe, a, b) + weights.bottom * height(v, probe, a, b)
}

// A range holds any blend of one of its values with another, or with a mark.
proof fn holds_blend(range: Range, weights: Pair, u: Pair, v: Pair) {
  require range.is_valid(), weights.top > 0, weights.bottom > 0, range.holds(v)
  require range.holds(u) or any mark: Mark { u == range.mark(mark) }
  claim range.holds(weights.blend(u, v))

  (low, high) = (range.low(), range.high())
  blend_is_linear(weights, u, v, low)
  blend_is_linear(weights, u, v, high)
  prove u.bottom >= 0 and low.gap_to(u) >= 0 and u.gap_to(high) >= 0
  prove range is :exactly(_) or v.bottom > 0
  prove range is not :exactly(_) or (u.is_upright() and low.gap_to(u) == 0)
}

proof fn holds_sample(range: Range) {
  require range.is_valid()
  claim range.holds(sample(range))
}

// A height that's positive at a mark is also positive near enough to it.
spec fn near(range: Range, mark: Mark, probe: Pair, a: Pair, b: Pair) -> Pair {
  opaque

  require range.is_valid(), height(range.mark(mark), probe, a, b) > 0
  claim range.holds(result) and height(result, probe, a, b) > 0

  weights = Pair { top: height(sample(range), probe, a, b).abs() + 1, bottom: 1 }
  proof holds_sample(range)
  proof holds_blend(range, weights, range.mark(mark), sample(range))
  proof height_is_linear(weights, range.mark(mark), sample(range), probe, a, b)
  proof scaling_keeps_order(0, height(range.mark(mark), probe, a, b), weights.top)
  weights.blend(range.mark(mark), sample(range))
}

// A height that changes sign between two values is zero somewhere between them.
spec fn crossing(range: Range, u: Pair, v: Pair, probe: Pair, a: Pair, b: Pair) -> Pair {
  opaque

  require range.is_valid(), range.holds(u), range.holds(v)
  require height(u, probe, a, b) > 0, height(v, probe, a, b) < 0
  claim range.holds(result) and height(result, probe, a, b) == 0

  weights = Pair { top: -height(v, probe, a, b), bottom: height(u, probe, a, b) }
  proof holds_blend(range, weights, u, v)
  proof height_is_linear(weights, u, v, probe, a, b)
  weights.blend(u, v)
}

// With x fixed, the form's value is a blend of these two by y.
spec fn along_row(form: Form, x: Pair) -> (Pair, Pair) {
  (x.blend(form.xy.value(), form.y.value()), x.blend(form.x.value(), form.one.value()))
}

// The same with y fixed.
spec fn along_column(form: Form, y: Pair) -> (Pair, Pair) {
  (y.blend(form.xy.value(), form.x.value()), y.blend(form.y.value(), form.one.value()))
}

proof fn gap_is_height(form: Form, x: Pair, y: Pair, probe: Pair) {
  claim corner_gap(form, x, y, probe) == probe.gap_to(form.value_at(x, y))
  claim corner_gap(form, x, y, probe)
    == height(y, probe, along_row(form, x).0, along_row(form, x).1)
  claim corner_gap(form, x, y, probe)
    == height(x, probe, along_column(form, y).0, along_column(form, y).1)
}

// Operands near a corner that's above the probe, which are above it too.
spec fn near_corner(
  form: Form,
  left: Range,
  right: Range,
  i: Mark,
  j: Mark,
  probe: Pair,
) -> (Pair, Pair) {
  opaque

  require left.is_valid(),
    right.is_valid(),
    corner_gap(form, left.mark(i), right.mark(j), probe) > 0
  claim left.holds(result.0)
    and right.holds(result.1)
    and corner_gap(form, result.0, result.1, probe) > 0

  proof gap_is_height(form, left.mark(i), right.mark(j), probe)

  row = along_row(form, left.mark(i))
  y = near(right, j, probe, row.0, row.1)
  proof gap_is_height(form, left.mark(i), y, probe)
  column = along_column(form, y)
  x = near(left, i, probe, column.0, column.1)
  proof gap_is_height(form, x, y, probe)
  (x, y)
}

// Going from above the probe to below it, one operand at a time, the value meets it on the way.
proof fn meets_between(
  form: Form,
  left: Range,
  right: Range,
  above: (Pair, Pair),
  below: (Pair, Pair),
  probe: Pair,
) {
  require left.is_valid(), left.holds(above.0), left.holds(below.0)
  require right.is_valid(), right.holds(above.1), right.holds(below.1)
  require corner_gap(form, above.0, above.1, probe) > 0
  require corner_gap(form, below.0, below.1, probe.flipped()) > 0
  claim can_meet(form, left, right, probe)

  gap_is_height(form, above.0, below.1, probe)
  gap_is_height(form, below.0, below.1, probe)
  turn = corner_gap(form, above.0, below.1, probe)
  if turn < 0 {
    row = along_row(form, above.0)
    gap_is_height(form, above.0, crossing(right, above.1, below.1, probe, row.0, row.1), probe)
  } else if turn > 0 {
    column = along_column(form, below.1)
    gap_is_height(form, crossing(left, above.0, below.0, probe, column.0, column.1), below.1, probe)
  }
}

proof fn corners_are_met(form: Form, left: Range, right: Range, probe: Pair) {
  require left.is_valid(), right.is_valid()
  require reaches_above(form, left, right, probe), reaches_above(form, left, right, probe.flipped())
  claim can_meet(form, left, right, probe)

  prove every i: Mark, j: Mark, k: Mark, l: Mark {
    if corner_gap(form, left.mark(i), right.mark(j), probe) > 0
        and corner_gap(form, left.mark(k), right.mark(l), probe.flipped()) > 0 {
      can_meet(form, left, right, probe)
    }
  } by {
    above = near_corner(form, left, right, i, j, probe)
    below = near_corner(form, left, right, k, l, probe.flipped())
    meets_between(form, left, right, above, below, probe)
  }
}

proof fn same_height(value: Pair, same: Pair, probe: Pair, a: Pair, b: Pair) {
  require value.is_upright(), value.gap_to(same) == 0, height(value, probe, a, b) == 0
  claim height(same, probe, a, b) == 0
}

// Operands with the same values meet the same probe.
pub proof fn same_operands(form: Form, x: Pair, y: Pair, a: Pair, b: Pair, probe: Pair) {
  require x.is_upright(), y.is_upright(), x.gap_to(a) == 0, y.gap_to(b) == 0
  require probe.gap_to(form.value_at(x, y)) == 0
  claim probe.gap_to(form.value_at(a, b)) == 0

  same_height(y, b, probe, along_row(form, x).0, along_row(form, x).1)
  same_height(x, a, probe, along_column(form, b).0, along_column(form, b).1)
}

// What a form's values at the ends of its operands' ranges say about all the values in between.
part proofs/corners, proofs/reach

import ./form { Form }
import ./pair { Pair, order_is_transitive, order_passes_through }
import ./point { Point }
import ./range { Mark, Range }

// The form's value at each pair of marks, with a row for each of the left operand's.
pub type Corners {
  pub readonly points: List<Point>,
  pub readonly rows: Size,
  pub readonly columns: Size,
}
  claim @points.size == @rows * @columns

// Some corner is above the probe. To ask if one is below it, flip the probe.
pub spec fn Corners.reach_above(self, probe: Pair) -> Bool {
  any corner in @points { probe.gap_to(corner.value()) > 0 }
}

// If no corner is below the probe, nor is the value, and it's only level with it if they all are.
spec fn Corners.agree_on(self, value: Pair, probe: Pair) -> Bool {
  @reach_above(probe.flipped())
    or (probe.gap_to(value) >= 0 and (probe.gap_to(value) > 0) == @reach_above(probe))
}

// The value is above any probe that the corners are above, so it's somewhere among them.
pub spec fn Corners.surround(self, value: Pair) -> Bool {
  every probe: Pair { @agree_on(value, probe) }
}

pub spec fn Corners.straddle(self, probe: Pair) -> Bool {
  @reach_above(probe) and @reach_above(probe.flipped())
}

// Some operands within these ranges give the probe's value, or a zero bottom if it's infinite.
pub spec fn can_meet(form: Form, left: Range, right: Range, probe: Pair) -> Bool {
  any x: Pair, y: Pair {
    left.holds(x) and right.holds(y) and probe.gap_to(form.value_at(x, y)) == 0
  }
}

// Returns none unless both ranges are known.
pub fn Corners.of(form: Form, left: Range, right: Range) -> Corners? {
  claim (result is not none) == (left.is_known() and right.is_known())
  claim if result is some(corners) {
    (corners.rows > 1) == (left is :between(_, _))
      and (corners.columns > 1) == (right is :between(_, _))
  }

  claim if result is some(corners) and left is :exactly(_) and right is :exactly(_) {
    corners.points.size == 1
  }

  claim if result is some(corners) {
    every x: Pair, y: Pair {
      if left.holds(x) and right.holds(y) { corners.surround(form.value_at(x, y)) }
    }
  }

  claim if result is some(corners) and left.is_valid() and right.is_valid() {
    every probe: Pair {
      if corners.straddle(probe) { can_meet(form, left, right, probe) }
    }
  }

  (xs, ys) = (try left.marks(), try right.marks())
  corners = Corners { points: values_at(form, xs, ys), rows: xs.size, columns: ys.size }
  prove every corner in corners.points {
    any i: Mark, j: Mark { corner.value() == form.value_at(left.mark(i), right.mark(j)) }
  }

  prove every i: Mark, j: Mark, probe: Pair {
    corner_gap(form, left.mark(i), right.mark(j), probe)
      == probe.gap_to(form.value_at(left.mark(i), right.mark(j)))
  }

  prove every probe: Pair {
    corners.reach_above(probe) == reaches_above(form, left, right, probe)
  }

  prove every x: Pair, y: Pair, probe: Pair {
    if left.holds(x) and right.holds(y) { corners.agree_on(form.value_at(x, y), probe) }
  } by {
    corners_decide(form, left, right, x, y, probe)
  }

  prove every probe: Pair {
    if left.is_valid() and right.is_valid() and corners.straddle(probe) {
      can_meet(form, left, right, probe)
    }
  } by {
    corners_are_met(form, left, right, probe)
  }

  corners
}

fn values_at(form: Form, xs: [Point], ys: [Point]) -> List<Point> {
  claim result.size == xs.size * ys.size
  claim every value in result {
    any x in xs {
      any y in ys { value.value() == form.value_at(x.value(), y.value()) }
    }
  }

  claim every x in xs {
    every y in ys {
      any value in result { value.value() == form.value_at(x.value(), y.value()) }
    }
  }

  xs.flat_map(x => form.row(x, ys))
}

// Returns the range of the form's values. Unless its bottom passes through zero, a form only rises
// or only falls as one operand grows, so its extremes are at the corners.
pub fn Corners.range(self) -> Range {
  claim if result.is_known() { result.is_valid() }
  claim every probe: Pair {
    if result.leaves_open(probe) { @straddle(probe) }
  }

  claim if @points.size == 1 { result.is_final() }
  claim every value: Pair {
    if @surround(value) { result.describes(value) }
  }

  finite = @points.find_where(corner => corner.is_finite()) else {
    prove every value: Pair {
      if @surround(value) { value.bottom == 0 }
    } by {
      prove @agree_on(value, Pair.lowest())
    }

    return :undefined
  }

  sign = @points[finite].bottom.sign()
  if @points.any(corner => corner.bottom.sign() == -sign) { return :doubtful }
  if sign > 0 { return @span(finite) }

  flipped = @flipped()
  prove every value: Pair, probe: Pair {
    if @surround(value) { flipped.agree_on(value.flipped(), probe) }
  } by {
    prove @agree_on(value, probe.flipped())
  }

  flipped.span(finite)
}

fn Corners.flipped(self) -> Corners {
  claim result.points.size == @points.size
  claim every at, corner in @points { result.points[at].value() == corner.value().flipped() }
  claim every probe: Pair { result.reach_above(probe) == @reach_above(probe.flipped()) }

  Corners { points: @points.map(Point.flipped), rows: @rows, columns: @columns }
}

// Searches outward from a finite corner. One that's 0/0 is level with them all, and doesn't count.
fn Corners.span(self, finite: Size) -> Range {
  proved require finite < @points.size and @points[finite].value().bottom > 0
  proved require every corner in @points { corner.value().bottom >= 0 }
  claim every probe: Pair {
    if result.leaves_open(probe) { @straddle(probe) }
  }

  claim result.is_valid() and (@points.size > 1 or result is :exactly(_))
  claim every value: Pair {
    if @surround(value) { value.bottom > 0 and result.holds(value) }
  }

  spec start = @points[finite].value()
  var low = finite, high = finite
  for at, corner in @points {
    invariant low == finite or @points[low].value().gap_to(start) > 0
    invariant high == finite or start.gap_to(@points[high].value()) > 0
    invariant every seen in 0..at {
      is_within(@points[seen].value(), @points[low].value(), @points[high].value())
    }

    proof widening(corner.value(), @points[low].value(), start, @points[high].value())
    if at == finite { continue }
    if corner.gap_to(@points[low]).sign() > 0 {
      low = at
    } else if @points[high].gap_to(corner).sign() > 0 {
      high = at
    }
  }

  spec (lowest, highest) = (@points[low].value(), @points[high].value())
  proof order_passes_through(lowest, start, highest)
  prove every value: Pair {
    if @surround(value) {
      value.bottom > 0
        and lowest.gap_to(value) >= 0
        and (lowest.gap_to(value) > 0) == (low != high)
        and (value.gap_to(highest) > 0) == (low != high)
    }
  } by {
    between_extremes(self, finite, low, high, value)
  }

  if low == high { :exactly(@points[low]) } else { :between(@points[low], @points[high]) }
}

// The state of Gosper's method for one operation.
import big { Integer }
import ./pair { Pair }
import ./point { Point, blend, scale_and_add }

pub type Operator = add | sub | mul | div

// An operation's tail, as a function of its left operand's tail x and its right operand's tail y:
//
//     xy.top * x * y    + x.top * x    + y.top * y    + one.top
//     ------------------------------------------------------------
//     xy.bottom * x * y + x.bottom * x + y.bottom * y + one.bottom
pub data Form { xy: Point, x: Point, y: Point, one: Point }

pub spec fn Form.value_at(self, x: Pair, y: Pair) -> Pair {
  y.blend(x.blend(@xy.value(), @y.value()), x.blend(@x.value(), @one.value()))
}

// The schoolbook rules for fractions.
pub spec fn Operator.apply(self, x: Pair, y: Pair) -> Pair {
  match self {
    :add => Pair { top: x.top * y.bottom + y.top * x.bottom, bottom: x.bottom * y.bottom }
    :sub => Pair { top: x.top * y.bottom - y.top * x.bottom, bottom: x.bottom * y.bottom }
    :mul => Pair { top: x.top * y.top, bottom: x.bottom * y.bottom }
    :div => Pair { top: x.top * y.bottom, bottom: x.bottom * y.top }
  }
}

pub fn Form.of(operator: Operator) -> Form {
  claim every x: Pair, y: Pair { result.value_at(x, y) == operator.apply(x, y) }

  (absent, on_top, on_bottom) = (Point.of(0, 0), Point.of(1, 0), Point.of(0, 1))
  match operator {
    :add => Form { xy: absent, x: on_top, y: on_top, one: on_bottom }
    :sub => Form { xy: absent, x: on_top, y: on_top.flipped(), one: on_bottom }
    :mul => Form { xy: on_top, x: absent, y: absent, one: on_bottom }
    :div => Form { xy: absent, x: on_top, y: on_bottom, one: absent }
  }
}

// Returns the value at x for each of the ys.
pub fn Form.row(self, x: Point, ys: [Point]) -> List<Point> {
  claim result.size == ys.size
  claim every at, y in ys { result[at].value() == @value_at(x.value(), y.value()) }

  (slope, base) = (blend(x, @xy, @y), blend(x, @x, @one))
  ys.map(y => blend(y, slope, base))
}

// Takes in a term of the left operand, by putting `term + 1 / x` in place of x.
pub fn Form.with_left_term(take self, term: Integer) -> Form {
  claim every a: Pair, b: Pair {
    result.value_at(a.after(term.value()), b) == (old self).value_at(a, b)
  }

  (xy, x) = (scale_and_add(term, @xy, @y), scale_and_add(term, @x, @one))
  Form { xy, x, y: @xy, one: @x }
}

// Takes in a term of the right operand, by putting `term + 1 / y` in place of y.
pub fn Form.with_right_term(take self, term: Integer) -> Form {
  claim every a: Pair, b: Pair {
    result.value_at(a, b.after(term.value())) == (old self).value_at(a, b)
  }

  (xy, y) = (scale_and_add(term, @xy, @x), scale_and_add(term, @y, @one))
  Form { xy, x: @xy, y, one: @y }
}

// Returns the form of what's left once the operation has given this term.
pub fn Form.after(take self, term: Integer) -> Form {
  claim every a: Pair, b: Pair {
    result.value_at(a, b) == (old self).value_at(a, b).after(term.value())
  }

  Form { xy: @xy.after(term), x: @x.after(term), y: @y.after(term), one: @one.after(term) }
}

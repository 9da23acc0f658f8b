// The terms of a square root. They repeat, but the cycle can be far too long to list,
// so they're worked out as they're read.
import big { Integer }
import ./point { Point }

// The tail is (offset + √square) / divisor, where the divisor is positive and divides
// square - offset². `root` is √square, rounded down.
pub type Surd { square: Integer, root: Integer, offset: Integer, divisor: Integer }

// Returns the square root of a fraction that isn't negative, as √(top * bottom) / bottom.
pub fn Surd.root_of(value: Point) -> Surd {
  square = value.top.mul(value.bottom)
  root = square.magnitude.sqrt().to_integer()
  Surd { square, root, offset: Integer.from_int(0), divisor: value.bottom }
}

// Returns the value if the root is a fraction after all. Only the others can give terms.
pub fn Surd.exact_value(self) -> Point? {
  if @root.mul(@root) != @square { return none }
  Point { top: @offset.add(@root), bottom: @divisor }
}

pub fn Surd.take_term(edit self) -> Integer {
  term = @over_divisor(@offset.add(@root))
  @offset = term.mul(@divisor).sub(@offset)
  @divisor = @over_divisor(@square.sub(@offset.mul(@offset)))
  term
}

fn Surd.over_divisor(self, number: Integer) -> Integer {
  number.div_rem_floor(@divisor)?.quotient else panic("an irrational root's divisor isn't zero")
}

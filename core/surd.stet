// The terms of a square root. They repeat, but the cycle can be far too long to list,
// so they're worked out as they're read.
import big { Integer }
import ./pair { Pair }
import ./point { Point }
import ./quadratic { Quadratic, divides_exactly, is_whole_root }

// The tail is (offset + √square) / divisor, where the divisor is positive. `root` is √square,
// rounded down. Keeping the cofactor saves each term from squaring the offset, which may be very
// long.
pub type Surd {
  square: Integer,
  root: Integer,
  offset: Integer,
  divisor: Integer,
  cofactor: Integer,
}
  claim @cofactor.value() * @divisor.value() == @square.value() - @offset.value() * @offset.value()

pub spec fn Surd.value(self) -> Quadratic {
  Quadratic {
    square: @square.value(),
    root: @root.value(),
    offset: @offset.value(),
    divisor: @divisor.value(),
  }
}

// Returns the square root of a fraction that isn't negative, as √(top * bottom) / bottom.
pub fn Surd.root_of(value: Point) -> Surd {
  claim if value.value().top >= 0 { result.value().is_root_of(value.value()) }

  square = value.top.mul(value.bottom)
  Surd {
    square,
    root: whole_root(square),
    offset: Integer.from_int(0),
    divisor: value.bottom,
    cofactor: value.top,
  }
}

// `big` doesn't prove its square root, so this checks it.
fn whole_root(square: Integer) -> Integer {
  claim is_whole_root(result.value(), square.value())

  floor = square.magnitude.sqrt().to_integer()
  excess = square.sub(floor.mul(floor))
  if excess.sign() < 0 or excess.compare(floor.mul_int(2)) > 0 { panic("the root is rounded down") }
  floor
}

// Returns the value if the root is a fraction after all. Only the others can give terms.
pub fn Surd.exact_value(self) -> Point? {
  spec surd = @value()
  claim (result is not none) == (surd.root * surd.root == surd.square)
  claim if result is some(point) {
    point.value() == Pair { top: surd.offset + surd.root, bottom: surd.divisor }
  }

  if @root.mul(@root).compare(@square) != 0 { return none }
  Point { top: @offset.add(@root), bottom: @divisor }
}

pub fn Surd.take_term(edit self) -> Integer {
  spec before = (old self).value()
  claim if before.divisor > 0 {
    result.value() == before.floor() and @value() == before.next()
  }

  term = @over_divisor(@offset.add(@root))
  offset = term.mul(@divisor).sub(@offset)
  divisor = @cofactor.add(term.mul(@offset.sub(offset)))
  prove divisor.value() * before.divisor == before.square - offset.value() * offset.value()
  proof if before.divisor > 0 { divides_exactly(before, divisor.value()) }
  (@offset, @divisor, @cofactor) = (offset, divisor, @divisor)
  term
}

fn Surd.over_divisor(self, number: Integer) -> Integer {
  claim if @divisor.value() > 0 { result.value() == number.value().floor_div(@divisor.value()) }

  number.div_rem_floor(@divisor)?.quotient else panic("an irrational root's divisor isn't zero")
}

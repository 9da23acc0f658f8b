// The irrational numbers that claims about square roots are stated in. Nothing here is built into a
// program.
import ./pair { Pair }

// Stands for (offset + √square) / divisor, as a Surd does.
pub spec data Quadratic { square: Int, root: Int, offset: Int, divisor: Int }

pub spec fn is_whole_root(root: Int, square: Int) -> Bool {
  root >= 0 and root * root <= square < (root + 1) * (root + 1)
}

pub spec fn Quadratic.is_root_of(self, value: Pair) -> Bool {
  @square == value.top * value.bottom
    and is_whole_root(@root, @square)
    and @offset == 0
    and @divisor == value.bottom
}

pub spec fn Quadratic.over_divisor(self, number: Int) -> Int {
  if @divisor > 0 { number.floor_div(@divisor) } else { 0 }
}

pub spec fn Quadratic.floor(self) -> Int { @over_divisor(@offset + @root) }

// 1 / (self - floor).
pub spec fn Quadratic.next(self) -> Quadratic {
  offset = @floor() * @divisor - @offset
  Quadratic { ..self, offset, divisor: @over_divisor(@square - offset * offset) }
}

// What's true of an irrational square root, and of each of its tails.
pub spec fn Quadratic.is_tail(self) -> Bool {
  is_whole_root(@root, @square)
    and @root * @root != @square
    and 0 <= @offset <= @root
    and @divisor > 0
    and @over_divisor(@square - @offset * @offset) * @divisor == @square - @offset * @offset
    and (@offset == 0 or @floor() >= 1)
}

// Positive if a fraction that isn't negative is above this number, and negative if it's below.
pub spec fn Quadratic.gap_to(self, value: Pair) -> Int {
  scaled = value.top * @divisor - @offset * value.bottom
  scaled * scaled - @square * value.bottom * value.bottom
}

// One end of the values that share this number's first terms, to one more than this depth.
pub spec fn Quadratic.end(self, depth: Int, is_high: Bool) -> Pair {
  if depth <= 0 {
    return Pair { top: @floor() + if is_high { 1 } else { 0 }, bottom: 1 }
  }

  @next().end(depth - 1, not is_high).before(@floor())
}

proof fn floor_is_right(number: Quadratic) {
  require number.is_tail()

  spec (term, divisor) = (number.floor(), number.divisor)
  claim term >= 0 and term * divisor <= number.offset + number.root < term * divisor + divisor
  claim 0 <= number.next().offset <= number.root and number.root < number.next().offset + divisor
  claim number.gap_to(number.end(0, false)) < 0 < number.gap_to(number.end(0, true))

  (offset, root) = (number.next().offset, number.root)
  product_grows(offset, offset, root, root)
  product_grows(root + 1, root + 1, offset + divisor, offset + divisor)
}

pub proof fn divides_exactly(number: Quadratic, multiple: Int) {
  require number.divisor > 0
  claim number.over_divisor(multiple * number.divisor) == multiple
}

pub proof fn next_is_tail(number: Quadratic) {
  require number.is_tail()

  spec next = number.next()
  claim next.is_tail() and next.floor() >= 1
  claim next.divisor * number.divisor == number.square - next.offset * next.offset

  floor_is_right(number)
  (term, divisor, root) = (number.floor(), number.divisor, number.root)
  earlier = number.over_divisor(number.square - number.offset * number.offset)
  later = earlier + term * (number.offset - next.offset)
  prove later * divisor == number.square - next.offset * next.offset
  divides_exactly(number, later)
  product_grows(next.offset, next.offset, root, root)
  prove next.divisor == later and later > 0
  divides_exactly(next, divisor)

  // The next tail is above 1.
  scaling_keeps_order(root + 1 - next.offset, divisor, root + 1 + next.offset)
  prove later * divisor < (root + 1 + next.offset) * divisor
}

// Putting a term in front of a fraction moves it to the other side.
proof fn side_is_reversed(number: Quadratic, value: Pair) {
  require number.is_tail()
  claim number.gap_to(value.before(number.floor())).sign() == -number.next().gap_to(value).sign()

  next_is_tail(number)
  (next, a, b) = (number.next(), value.top, value.bottom)
  form = a * a * next.divisor - 2 * a * b * next.offset - b * b * number.divisor
  prove number.gap_to(value.before(number.floor()))
    == (a * next.offset + b * number.divisor) * (a * next.offset + b * number.divisor)
      - number.square * a * a
  prove number.gap_to(value.before(number.floor())) == -number.divisor * form
  prove next.gap_to(value) == next.divisor * form
}

pub proof fn ends_enclose(number: Quadratic, depth: Int) {
  require number.is_tail()

  spec (low, high) = (number.end(depth, false), number.end(depth, true))
  claim number.gap_to(low) < 0 < number.gap_to(high)
  claim low.bottom > 0 and low.top >= number.floor() * low.bottom and low.top >= 0
  claim high.bottom > 0 and high.top > 0

  decreases max(depth, 0)

  floor_is_right(number)
  if depth > 0 {
    next = number.next()
    next_is_tail(number)
    ends_enclose(next, depth - 1)
    side_is_reversed(number, next.end(depth - 1, false))
    side_is_reversed(number, next.end(depth - 1, true))
  }
}

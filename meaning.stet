// What the words in confrac.stet's claims mean. Nothing here is built into a program.
part of confrac

// Inputs that agree with the first `depth` terms of each of this number's can give it this value.
internal spec fn Number.may_be(self, value: Pair, depth: Int) -> Bool { @node.may_be(value, depth) }

// It's made only of fractions and finite lists.
internal spec fn Number.is_finite(self) -> Bool { @node.is_finite() }

// Inputs that agree with the first `depth` terms of each of this number's can make a divisor zero.
internal spec fn Number.may_divide_by_zero(self, depth: Int) -> Bool {
  @node.may_divide_by_zero(depth)
}

spec fn Number.is_result_of(self, left: Number, operator: Operator, right: Number) -> Bool {
  keeps_values = every x: Pair, y: Pair, depth: Size {
    if left.may_be(x, depth) and right.may_be(y, depth) {
      value = operator.apply(x, y)
      if value.bottom == 0 { @may_divide_by_zero(depth) } else { @may_be(value.upright(), depth) }
    }
  }

  keeps_zero_divisors = every depth: Size {
    if left.may_divide_by_zero(depth) or right.may_divide_by_zero(depth) {
      @may_divide_by_zero(depth)
    }
  }

  keeps_values
    and keeps_zero_divisors
    and (@is_finite() or not (left.is_finite() and right.is_finite()))
}

// The number has this value, however many terms are read.
internal spec fn Number.is_exactly(self, value: Pair) -> Bool {
  value.bottom > 0 and every depth: Size { @may_be(value, depth) }
}

// Every value that begins with the pattern's terms is one that the number may be, to that depth.
spec fn Number.has_pattern(self, start: [Int], cycle: [Progression]) -> Bool {
  every value: Pair, depth: Size {
    if every at in 0..=depth { value.has_term(at, term_of(start, cycle, at)) } {
      @may_be(value, depth)
    }
  }
}

// Either the number is exactly the root, or it may be any value that's near enough to the root.
spec fn Number.is_root_of(self, square: Pair) -> Bool {
  (any root: Pair {
    root.is_nonnegative() and root.squared().gap_to(square) == 0 and @is_exactly(root)
  })
    or every depth: Size {
      any low: Pair, high: Pair {
        square.has_root_between(low, high) and @may_be_any_between(low, high, depth)
      }
    }
}

spec fn Number.may_be_any_between(self, low: Pair, high: Pair, depth: Int) -> Bool {
  every value: Pair {
    if value.is_between(low, high) { @may_be(value, depth) }
  }
}

spec fn Number.stays_within(self, bounds: Bounds, depth: Int) -> Bool {
  every value: Pair {
    if @may_be(value, depth) { bounds.holds(value) }
  }
}

// Once enough terms are known, every value that they allow is within the bounds.
spec fn Number.is_within(self, bounds: Bounds) -> Bool {
  any depth: Size { @stays_within(bounds, depth) }
}

// Enough terms rule out every value, as only a division by zero does.
spec fn Number.has_no_value(self) -> Bool {
  any depth: Size {
    every value: Pair { not @may_be(value, depth) }
  }
}

// Enough terms show that none of its divisors is zero.
spec fn Number.has_no_zero_divisor(self) -> Bool {
  any depth: Size { not @may_divide_by_zero(depth) }
}

// The reader has lost none of the number's values, nor a division by zero.
spec fn Number.is_read_by(self, reader: Reader) -> Bool {
  keeps_values = every value: Pair, depth: Size {
    if @may_be(value, depth) and depth >= reader.terms_read() { reader.may_be(value, depth) }
  }

  keeps_values and every depth: Size {
    if @may_divide_by_zero(depth) and depth >= reader.terms_read() {
      reader.may_divide_by_zero(depth)
    }
  }
}

spec fn Number.has_best(self, ratio: Pair, limits: Limits, depth: Int) -> Bool {
  every value: Pair {
    if @may_be(value, depth) { limits.have_best(ratio, value) }
  }
}

// The ratio is within the limits, and no other that is would be closer or win a tie.
spec fn Number.has_best_ratio(
  self,
  best: Ratio,
  max_denominator: Int,
  max_numerator: Int?,
) -> Bool {
  any within: Limits, depth: Size {
    within.are(max_denominator, max_numerator)
      and within.allow(best.value())
      and @has_best(best.value(), within, depth)
  }
}

// There are no bounds, or two values within them have different best ratios.
spec fn leave_ratio_open(bounds: Bounds, max_denominator: Int, max_numerator: Int?) -> Bool {
  any within: Limits {
    within.are(max_denominator, max_numerator) and bounds.leave_open(within)
  }
}

spec fn Number.has_train(self, best: Train, gears: Gears, stages: Int, depth: Int) -> Bool {
  every value: Pair {
    if @may_be(value, depth) { best.is_right_for(value, gears, stages) }
  }
}

// The train can be built, no other is closer or wins a tie, and its error is true and tight.
spec fn Number.has_best_train(self, best: Train, gears: Gears, stages: Int) -> Bool {
  best.is_built_from(gears, stages)
    and best.error.are_tight(@is_finite())
    and any depth: Size { @has_train(best, gears, stages, depth) }
}

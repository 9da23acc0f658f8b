// The limits that a caller gives, which may be whatever its user typed: their ranges, how they're
// checked, and which ratio is the best within them.
import ./pair { Pair }

// How many input terms a step may read, unless its caller says otherwise.
pub const default_work_limit = 1_000

// Reads are counted in a Size, and this is the largest one.
const max_work_limit: Size = 1 << 56

// Each holds the number that's out of range.
pub type InvalidLimit = max_denominator(Int) | max_numerator(Int) | work_limit(Int)

pub InvalidLimit is Shown {
  fn text(self) -> Text {
    match self {
      :max_denominator(limit) => "the largest denominator has to be at least 1, not {limit}"
      :max_numerator(limit) => "the largest numerator has to be at least 1, not {limit}"
      :work_limit(limit) => "a work limit runs from 0 to 2^56, not {limit}"
    }
  }
}

pub spec fn is_work_limit(limit: Int) -> Bool { 0 <= limit <= 1 << 56 }

pub fn check_work_limit(limit: Int) -> Size fails InvalidLimit {
  claim if is_work_limit(limit) { succeeds and result == limit } else { fails }
  claim never panics

  if limit < 0 or limit > max_work_limit { fail :work_limit(limit) }
  limit
}

pub type Limit = Int where it >= 1

// The largest parts that a best ratio may have. The limit on the top ignores its sign.
pub data Limits { top: Limit?, bottom: Limit }

pub spec fn Limits.are(self, max_denominator: Int, max_numerator: Int?) -> Bool {
  @bottom == max_denominator and @top == max_numerator
}

pub spec fn are_ratio_limits(max_denominator: Int, max_numerator: Int?) -> Bool {
  max_denominator >= 1 and if max_numerator is some(limit) { limit >= 1 } else { true }
}

pub fn check_ratio_limits(max_denominator: Int, max_numerator: Int?) -> Limits fails InvalidLimit {
  claim succeeds == are_ratio_limits(max_denominator, max_numerator)
  claim if succeeds { result.are(max_denominator, max_numerator) }
  claim never panics

  bottom = Limit.of(max_denominator) else fail :max_denominator(max_denominator)
  top = max_numerator else return Limits { top: none, bottom }
  Limits { top: Limit.of(top) else fail :max_numerator(top), bottom }
}

pub spec fn Limits.allow(self, ratio: Pair) -> Bool {
  1 <= ratio.bottom <= @bottom and if @top is some(limit) { ratio.top.abs() <= limit } else { true }
}

// A tie goes to the smaller bottom, and then to the one nearer zero.
pub spec fn beats(a: Pair, b: Pair, value: Pair) -> Bool {
  is_simpler = a.bottom < b.bottom or (a.bottom == b.bottom and a.top.abs() < b.top.abs())
  a.is_closer(b, value) or (is_simpler and not b.is_closer(a, value))
}

// The ratio is within the limits, and no other that is would be better for this value.
pub spec fn Limits.have_best(self, ratio: Pair, value: Pair) -> Bool {
  @allow(ratio) and every other: Pair {
    if @allow(other) { not beats(other, ratio, value) }
  }
}

// The best ratio for one value isn't the best for the other.
pub spec fn Limits.tell_apart(self, a: Pair, b: Pair) -> Bool {
  any ratio: Pair { @have_best(ratio, a) and not @have_best(ratio, b) }
}

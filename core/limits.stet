// Checks the limits that a caller gives, which may be whatever its user typed.
import ./closest { Limit, Limits }

// Each holds the number that's out of range.
pub type InvalidLimit = max_denominator(Int) | max_numerator(Int) | work_limit(Int)

pub InvalidLimit is Shown {
  fn text(self) -> Text {
    match self {
      :max_denominator(limit) => "the largest denominator has to be at least 1, not {limit}"
      :max_numerator(limit) => "the largest numerator has to be at least 1, not {limit}"
      :work_limit(limit) => "a work limit runs from 0 to 2^56, not {limit}"
    }
  }
}

pub spec fn is_work_limit(limit: Int) -> Bool { 0 <= limit <= 1 << 56 }

pub spec fn are_ratio_limits(max_denominator: Int, max_numerator: Int?) -> Bool {
  max_denominator >= 1 and if max_numerator is some(limit) { limit >= 1 } else { true }
}

pub fn check_work_limit(limit: Int) -> Size fails InvalidLimit {
  claim if is_work_limit(limit) { succeeds and result == limit } else { fails }
  claim never panics

  Size.of(limit) else fail :work_limit(limit)
}

pub fn check_ratio_limits(max_denominator: Int, max_numerator: Int?) -> Limits fails InvalidLimit {
  claim succeeds == are_ratio_limits(max_denominator, max_numerator)
  claim if succeeds { result.are(max_denominator, max_numerator) }
  claim never panics

  bottom = Limit.of(max_denominator) else fail :max_denominator(max_denominator)
  top = max_numerator else return Limits { top: none, bottom }
  Limits { top: Limit.of(top) else fail :max_numerator(top), bottom }
}

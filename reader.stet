// Narrows a number's bounds, for a caller who stops as soon as they settle its question.
import ./bounds { Bounds }
import ./core/pair { Pair }
import ./expansion { Expansion, Step }
import ./ratio { DivisionByZero }

// `work_left` is what's left of the work limit for the term that's being worked out.
pub type Reader { rest: Expansion, pub readonly work_limit: Size, pub readonly work_left: Size }
  claim @work_left <= @work_limit

// `is_last` means that a term has used up the work limit, so the caller has to stop.
pub data Look { bounds: Bounds, is_last: Bool }

pub spec fn Reader.terms_read(self) -> Int { @rest.terms_read }

pub spec fn Reader.may_be(self, value: Pair, depth: Int) -> Bool {
  any tail: Pair { @rest.may_be(value, tail, depth) }
}

pub spec fn Reader.may_divide_by_zero(self, depth: Int) -> Bool { @rest.may_divide_by_zero(depth) }

pub fn Reader.new(take start: Expansion, work_limit: Size) -> Reader {
  claim result.work_limit == work_limit and result.work_left == work_limit

  Reader { rest: start, work_limit, work_left: work_limit }
}

// Takes a step, but cuts it short so that the caller can look at the bounds. A term that never
// settles would use the whole work limit.
pub fn Reader.look(edit self) -> Look fails DivisionByZero {
  spec start = (old self).terms_read()
  claim @work_limit == old @work_limit and Expansion.step_within.calls.size == 1
  claim if succeeds {
    start <= @terms_read() <= start + old @work_left and result.bounds.are_in_order()
  }

  // Each term gets the whole work limit, and gets it once.
  claim if succeeds {
    if last Expansion.step_within returned Step { outcome: :unsettled, .. } {
      @work_left == old @work_left - (@terms_read() - start) and result.is_last == (@work_left == 0)
    } else {
      @work_left == @work_limit and not result.is_last
    }
  }

  claim if succeeds {
    every value: Pair, depth: Size {
      if (old self).may_be(value, depth) and depth >= @terms_read() {
        @may_be(value, depth) and result.bounds.holds(value)
      }
    }
  }

  claim if succeeds {
    every depth: Size {
      if (old self).may_divide_by_zero(depth) and depth >= @terms_read() {
        result.bounds is :unbounded and @may_divide_by_zero(depth)
      }
    }
  }

  claim if fails {
    any depth: Size {
      depth >= start and every value: Pair { not (old self).may_be(value, depth) }
    }
  }

  // Looking at the bounds costs more than a read, so it's only done as the reads double.
  work = min(@rest.terms_read + 1, @work_left)
  Step { outcome, bounds, rest, .. } = @rest.step_within(work)
  @rest = rest
  @work_left = if outcome is :unsettled { @work_left - work } else { @work_limit }
  Look { bounds, is_last: outcome is :unsettled and @work_left == 0 }
}

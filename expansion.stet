// Working out a number's terms, one step at a time.
import big { Integer }
import ./bounds { Bounds }
import ./core/convergents { Convergents, term_improves }
import ./core/limits { InvalidLimit, check_work_limit, default_work_limit, is_work_limit }
import ./core/node { Node }
import ./core/pair { Pair, neighbor_is_reduced }
import ./core/range { Range }
import ./core/source { Source }
import ./ratio { DivisionByZero, Ratio }

// `finished` means that all the terms have been given. `unsettled` means that the work limit was
// reached before the next one was certain.
pub type Outcome = term(Integer) | finished | unsettled

// `ratio` is the value of all the terms given so far, and is none until there's one. To go on, call
// `rest.step()`.
pub data Step { outcome: Outcome, ratio: Ratio?, bounds: Bounds, rest: Expansion }

// A number, and how far its terms have been worked out. It's a plain value, so an earlier one can
// be kept and resumed again. `terms_read` counts the terms of all its inputs. `exact` is a cache,
// which only `find_bounds` uses.
pub type Expansion {
  tail: Node,
  given: Convergents,
  exact: Ratio? = none,
  pub readonly terms_read: Size,
}
  claim if @exact is some(value) { comes_to(@given, @tail.range, value) }

// The tail is known exactly, and makes this value after the given terms.
spec fn comes_to(given: Convergents, range: Range, value: Ratio) -> Bool {
  range is :exactly(_) and every tail: Pair {
    if range.holds(tail) { Bounds.exactly(value).holds(given.value_with(tail)) }
  }
}

// Inputs that agree with the first `depth` terms of each source can give this value, and leave this
// tail after the terms given so far.
internal spec fn Expansion.may_be(self, value: Pair, tail: Pair, depth: Int) -> Bool {
  @tail.may_be(tail, depth - @terms_read)
    and @given.value_with(tail) == value
    and @given.can_lead_to(tail)
}

internal spec fn Expansion.has_no_value(self, least_depth: Int) -> Bool {
  every value: Pair, tail: Pair, depth: Size {
    depth < least_depth or not @may_be(value, tail, depth)
  }
}

internal spec fn Expansion.is_finite(self) -> Bool { @tail.is_finite() }

// How many terms its finite inputs have left.
internal spec fn Expansion.unread(self) -> Int { @tail.unread() }

internal spec fn Expansion.weight(self) -> Int { @tail.range.weight() }

// Each term that's read is one fewer to read, and a term that's given with no read lowers the
// weight.
internal spec fn Expansion.has_progressed(self, outcome: Outcome, earlier: Expansion) -> Bool {
  reads = @terms_read - earlier.terms_read
  @is_finite()
    and @unread() + reads <= earlier.unread()
    and (reads > 0 or outcome is not :term(_) or @weight() < earlier.weight())
}

// Inputs that agree with the first `depth` terms of each source can make a divisor zero.
internal spec fn Expansion.may_divide_by_zero(self, depth: Int) -> Bool {
  @tail.may_divide_by_zero(depth - @terms_read) and @ratio().bottom == 0
}

internal spec fn Expansion.is_in_doubt(self) -> Bool { @tail.is_in_doubt() }

// The terms read so far allow a division by zero, or values with no bound on one side.
spec fn Expansion.is_unbounded(self) -> Bool {
  not @tail.range.is_known()
    or @value_with(@tail.range.low()).bottom == 0
    or @value_with(@tail.range.high()).bottom == 0
}

// The terms so far and then this tail make this value.
internal spec fn Expansion.value_with(self, tail: Pair) -> Pair { @given.value_with(tail) }

// The value of the terms so far, which is infinite before the first.
internal spec fn Expansion.ratio(self) -> Pair { @given.latest.value() }

// The expansion has given the outcome's term, if it has one, since the earlier one.
spec fn Expansion.has_given(self, outcome: Outcome, earlier: Expansion) -> Bool {
  if outcome is :term(term) {
    @given.extend(earlier.given, term.value())
  } else {
    @given == earlier.given
  }
}

// The outcome is right for a number that had this tail, and the expansion is what's left of it.
internal spec fn Expansion.follows(
  self,
  outcome: Outcome,
  value: Pair,
  tail: Pair,
  depth: Int,
) -> Bool {
  match outcome {
    :term(term) => tail.has_floor(term.value())
      and @ratio().bottom > 0
      and @may_be(value, tail.after(term.value()), depth)
    :finished => tail.bottom == 0 and @may_be(value, tail, depth)
    :unsettled => @may_be(value, tail, depth)
  }
}

internal fn Expansion.new(take number: Node) -> Expansion {
  claim result.is_finite() == (old number).is_finite()
  claim result.terms_read == 0
  claim every tail: Pair { result.value_with(tail) == tail }
  claim every value: Pair, depth: Size {
    if (old number).may_be(value, depth) { result.may_be(value, value, depth) }
  }

  claim every depth: Size {
    if (old number).may_divide_by_zero(depth) { result.may_divide_by_zero(depth) }
  }

  Expansion { tail: number, given: Convergents.new(), terms_read: 0 }
}

// Works out the next term. It stops reading input terms as soon as that one is certain, and reads
// at most `work_limit`, which runs from 0 to 2^56. It fails if some divisor turns out to be exactly
// zero.
pub fn Expansion.step(self, work_limit: Int = default_work_limit) -> Step
    fails InvalidLimit | DivisionByZero {
  claim (fails InvalidLimit(_)) == not is_work_limit(work_limit)
  claim if succeeds {
    @terms_read <= result.rest.terms_read <= @terms_read + work_limit
  }

  // That count is of every term that an input is asked for.
  claim Source.read.calls.size <= if is_work_limit(work_limit) { work_limit } else { 0 }
  claim if succeeds {
    Source.read.calls.size == result.rest.terms_read - @terms_read
  }

  claim if succeeds and result.outcome is :unsettled {
    result.rest.terms_read == @terms_read + work_limit and result.rest.is_in_doubt()
  }

  claim if succeeds {
    every value: Pair, tail: Pair, depth: Size {
      if @may_be(value, tail, depth) and depth >= result.rest.terms_read {
        result.rest.follows(result.outcome, value, tail, depth) and result.bounds.holds(value)
      }
    }
  }

  claim if succeeds and @is_finite() { result.rest.has_progressed(result.outcome, self) }
  claim if succeeds and result.outcome is :finished and result.ratio is not none {
    result.bounds is :exactly(_)
  }

  claim if succeeds { result.bounds.are_in_order() }

  // `:unbounded` holds every value, so this says when it may be given.
  claim if succeeds and result.bounds is :unbounded { result.rest.is_unbounded() }
  claim if succeeds and result.outcome is :term(_) {
    every value: Pair, tail: Pair, depth: Size {
      if @may_be(value, tail, depth) and depth >= result.rest.terms_read {
        result.bounds is not :unbounded
      }
    }
  }

  // A division by zero gives no term, no ratio and no bounds.
  claim if succeeds {
    every depth: Size {
      if @may_divide_by_zero(depth) and depth >= result.rest.terms_read {
        result.outcome is :unsettled
          and result.ratio is none
          and result.bounds is :unbounded
          and result.rest.may_divide_by_zero(depth)
      }
    }
  }

  // It only reports a division by zero if the terms that it read leave no value.
  claim if fails DivisionByZero(_) {
    any read: Size {
      @terms_read <= read <= @terms_read + work_limit and @has_no_value(read)
    }
  }

  // The ratio is the value of the terms so far, and a new one is closer than the last.
  claim if succeeds {
    every tail: Pair {
      result.rest.value_with(tail)
        == @value_with(if result.outcome is :term(term) { tail.before(term.value()) } else { tail })
    }
  }

  claim if succeeds { (result.ratio is none) == (result.rest.ratio().bottom == 0) }
  claim if succeeds and result.ratio is some(ratio) and result.rest.ratio().bottom > 0 {
    ratio.value() == result.rest.ratio() and ratio.value().is_in_lowest_terms()
  }

  claim if succeeds and result.outcome is :term(term) and @ratio().bottom != 0 {
    every value: Pair, tail: Pair, depth: Size {
      if @may_be(value, tail, depth) and tail.has_floor(term.value()) {
        result.rest.ratio().is_closer(@ratio(), value)
      }
    }
  }

  step = @step_within(check_work_limit(work_limit))
  spec (outcome, rest) = (step.outcome, step.rest)
  proof if rest.ratio().bottom > 0 {
    neighbor_is_reduced(rest.ratio(), rest.given.previous.value())
  }

  proof if outcome is :term(term) and @ratio().bottom != 0 {
    prove every tail: Pair {
      if @given.can_lead_to(tail) and tail.has_floor(term.value()) {
        rest.ratio().is_closer(@ratio(), @value_with(tail))
      }
    } by {
      term_improves(@given, rest.given, tail, term.value())
    }
  }

  // The tail after a term is positive, so both its ends give finite values.
  prove if outcome is :term(_)
      and rest.ratio().bottom > 0
      and rest.given.previous.value().bottom >= 0 {
    not rest.is_unbounded()
  }

  step
}

// The same as `step`, for a work limit that has already been checked.
internal fn Expansion.step_within(self, work_limit: Size) -> Step fails DivisionByZero {
  var rest = copy self
  outcome = rest.advance(work_limit)
  bounds = rest.find_bounds()
  Step { outcome, ratio: Ratio.of_terms(rest.given), bounds, rest }
}

// Exact bounds never change, so they're kept. Working them out again would take a gcd of the whole
// tail at every step through a long fraction.
fn Expansion.find_bounds(edit self) -> Bounds {
  claim identical(self, Expansion { ..old self, exact: @exact })
  claim result.are_in_order()
  claim (result is :unbounded) == @is_unbounded()
  claim if result is :exactly(value) { comes_to(@given, @tail.range, value) }
  claim if @tail.range.has_ended() and @ratio().bottom != 0 { result is :exactly(_) }
  claim every value: Pair, tail: Pair, depth: Size {
    if @may_be(value, tail, depth) { result.holds(value) }
  }

  if @exact is some(value) { return :exactly(value) }
  bounds = Bounds.of(@given, @tail.range)
  if bounds is :exactly(value) { @exact = value }
  bounds
}

fn Expansion.advance(edit self, work_limit: Size) -> Outcome fails DivisionByZero {
  claim old @terms_read <= @terms_read <= old @terms_read + work_limit
  claim Source.read.calls.size <= work_limit
  claim Source.read.calls.size == @terms_read - old @terms_read
  claim if succeeds { @has_given(result, old self) }
  claim if succeeds and result is :unsettled { @tail.is_in_doubt() }
  claim if succeeds and result is :finished { @tail.range.has_ended() }
  claim if succeeds and result is :term(_) { @tail.range.is_positive() }
  claim if succeeds and (old self).is_finite() { @has_progressed(result, old self) }
  claim if succeeds and result is :unsettled { @terms_read == old @terms_read + work_limit }
  claim if fails { (old self).has_no_value(@terms_read) }
  claim every value: Pair, tail: Pair, depth: Size {
    if (old self).may_be(value, tail, depth) and depth >= @terms_read {
      succeeds and @follows(result, value, tail, depth)
    }
  }

  claim every depth: Size {
    if succeeds and (old self).may_divide_by_zero(depth) and depth >= @terms_read {
      result is :unsettled and @may_divide_by_zero(depth)
    }
  }

  var work_left = work_limit
  loop {
    invariant @terms_read + work_left == old @terms_read + work_limit and work_left <= work_limit
    invariant Source.read.calls.size == @terms_read - old @terms_read
    invariant @given == old @given
    invariant @terms_read > old @terms_read or @weight() == (old self).weight()
    invariant if (old self).is_finite() { @has_progressed(:unsettled, old self) }
    invariant every value: Pair, tail: Pair, depth: Size {
      if (old self).may_be(value, tail, depth) and depth >= @terms_read {
        @may_be(value, tail, depth)
      }
    }

    invariant every depth: Size {
      if (old self).may_divide_by_zero(depth) and depth >= @terms_read {
        @may_divide_by_zero(depth)
      }
    }

    if @tail.range is :undefined { fail DivisionByZero {} }
    if @tail.range.has_ended() { return :finished }
    if @take_term() is some(term) { return :term(term) }
    if work_left == 0 { return :unsettled }
    @read()
    work_left -= 1
  }
}

fn Expansion.take_term(edit self) -> Integer? {
  claim @terms_read == old @terms_read
  claim @has_given(if result is some(term) { :term(term) } else { :unsettled }, old self)
  claim @is_finite() == (old self).is_finite() and @unread() == (old self).unread()
  claim if result is none {
    identical(self, old self)
      and (@tail.range.is_final() or @tail.is_in_doubt())
      and (@tail.range is not :exactly(_) or @tail.range.has_ended())
  } else {
    @weight() < (old self).weight() and @tail.range.is_positive()
  }

  claim every value: Pair, tail: Pair, depth: Size {
    if (old self).may_be(value, tail, depth) {
      not @tail.is_waiting()
        and @follows(
          if result is some(term) { :term(term) } else { :unsettled },
          value,
          tail,
          depth,
        )
    }
  }

  term = try @tail.take_term()
  @given.push(term)
  term
}

fn Expansion.read(edit self) {
  // No input term is read once the next output term is certain.
  proved require @tail.is_in_doubt() and not @tail.range.is_final()
  claim if (old self).is_finite() { @is_finite() and @unread() < (old self).unread() }
  claim @terms_read == old @terms_read + 1 and @given == old @given
  claim Source.read.calls.size == 1
  claim every value: Pair, tail: Pair, depth: Size {
    if (old self).may_be(value, tail, depth)
        and not (old @tail).is_waiting()
        and depth > old @terms_read {
      @may_be(value, tail, depth)
    }
  }

  claim every depth: Size {
    if (old self).may_divide_by_zero(depth) and depth > old @terms_read {
      @may_divide_by_zero(depth)
    }
  }

  @tail.read()
  @terms_read += 1
}

// Exact arithmetic on continued fractions, by Gosper's method.
//
// To make a Number:    whole, ratio, from_ratio, finite, repeating, patterned, from_rule, sqrt and
//                      sqrt_of_ratio
// To combine two:      add, sub, mul and div
// To get an answer:    best_ratio and best_train, or expand to go a term at a time
//
// Each call's claims say what it promises, in words that meaning.stet defines. The calls on what
// they return are in expansion.stet, ratio.stet and bounds.stet.

pub module

part internals, meaning

import ./bounds
import ./core/decimals
import ./core/form { Operator }
import ./core/gears
import ./core/limits {
  Limits, are_ratio_limits, check_ratio_limits, check_work_limit, default_work_limit, is_work_limit,
}
import ./core/node { Node }
import ./core/pair { Pair }
import ./core/pattern { Pattern, are_positive_after_first, is_valid_cycle, term_of }
import ./core/search { Search }
import ./core/source { Rule, Source, root_is_enclosed }
import ./core/surd { Surd }
import ./expansion
import ./ratio
import ./reader { Look, Reader }
import ./train { leave_train_open }

pub type Bounds = bounds.Bounds
pub type DivisionByZero = ratio.DivisionByZero
pub type Expansion = expansion.Expansion
pub type Gears = gears.Gears
pub type InvalidLimit = limits.InvalidLimit
pub type InvalidPlaces = decimals.InvalidPlaces
pub type InvalidRequest = gears.InvalidRequest
pub type InvalidTerms = pattern.InvalidTerms
pub type Outcome = expansion.Outcome
pub type Progression = pattern.Progression
pub type Ratio = ratio.Ratio
pub type Stage = train.Stage
pub type Step = expansion.Step
pub type Term = source.Term
pub type Train = train.Train

pub data NegativeSquare {}

pub NegativeSquare is Shown {
  fn text(self) -> Text { "a negative number has no square root" }
}

// The work limit was reached while more than one ratio or train could still be the best, or before
// a train's error was settled.
pub data Unsettled { bounds: Bounds }

pub Unsettled is Shown {
  fn text(self) -> Text { "the work limit was reached with the value {@bounds}" }
}

// A real number, held exactly.
pub type Number { node: Node }

// A whole number or a ratio is known exactly from the start, so it costs none of a work limit.
pub fn Number.whole(value: Int) -> Number {
  claim result.is_finite() and result.is_exactly(Pair { top: value, bottom: 1 })

  Number.from_ratio(Ratio.whole(value))
}

pub fn Number.ratio(numerator: Int, denominator: Int) -> Number fails DivisionByZero {
  claim succeeds == (denominator != 0)
  claim if succeeds {
    result.is_finite() and result.is_exactly(Pair { top: numerator, bottom: denominator }.upright())
  }

  Number.from_ratio(Ratio(numerator, denominator))
}

pub fn Number.from_ratio(value: Ratio) -> Number {
  claim result.is_finite()
  claim every same: Pair {
    if same.bottom > 0 and value.value().gap_to(same) == 0 { result.is_exactly(same) }
  }

  Number { node: Node.exact(value.point()) }
}

// The number with just these terms: [4, 2, 6] is 4 + 1 / (2 + 1 / 6). Here and below, the first
// term is the whole part, and all the others have to be at least 1.
pub fn Number.finite(terms: [Int]) -> Number fails InvalidTerms {
  claim succeeds == (terms.size > 0 and are_positive_after_first(terms))
  claim if succeeds {
    result.is_finite() and result.is_exactly(Pair.of_terms(terms))
  }

  Number.from_source(Source.of_pattern(Pattern.finite(terms)))
}

// The terms of `start`, and then those of `cycle` forever. The square root of 2 is ([1], [2]).
pub fn Number.repeating(start: [Int], cycle: [Int]) -> Number fails InvalidTerms {
  spec places = cycle.map(term => Progression { first: term, step: 0 })
  claim succeeds == is_valid_cycle(start, places)
  claim if succeeds { result.has_pattern(start, places) }

  Number.patterned(start, cycle.map(term => Progression { first: term }))
}

// The same as `repeating`, but each term of the cycle may grow each time around.
pub fn Number.patterned(start: [Int], cycle: [Progression]) -> Number fails InvalidTerms {
  claim succeeds == is_valid_cycle(start, cycle)
  claim if succeeds { result.has_pattern(start, cycle) }

  Number.from_source(Source.of_pattern(Pattern.endless(start, cycle)))
}

// An endless number with any other pattern. Its terms are `whole`, `term_at(1)`, `term_at(2)` and
// so on, and each is asked for only when it's needed.
pub fn Number.from_rule(whole: Int, take term_at: fn(Int) -> Term) -> Number {
  claim every value: Pair, depth: Size {
    if value.has_term(0, whole)
        and every at in 1..=depth { value.has_term(at, (old term_at)(at)) } {
      result.may_be(value, depth)
    }
  }

  Number.from_source(Source.of_rule(Rule { whole, term_at }))
}

// The root is exact if the square is a perfect one, and endless otherwise.
pub fn Number.sqrt(square: Int) -> Number fails NegativeSquare {
  claim succeeds == (square >= 0)
  claim if succeeds { result.is_root_of(Pair { top: square, bottom: 1 }) }

  Number.sqrt_of_ratio(Ratio.whole(square))
}

pub fn Number.sqrt_of_ratio(square: Ratio) -> Number fails NegativeSquare {
  claim succeeds == (square.value().top >= 0)
  claim if succeeds { result.is_root_of(square.value()) }

  prove if square.numerator.negative { not square.numerator.magnitude.is_zero() }
  if square.numerator.negative { fail NegativeSquare {} }

  Number.root_of(square)
}

// The four operations read no terms, and leave that to the result's steps.
pub fn Number.add(take self, take other: Number) -> Number {
  claim result.is_result_of(old self, :add, old other)

  @combine(:add, other)
}

pub fn Number.sub(take self, take other: Number) -> Number {
  claim result.is_result_of(old self, :sub, old other)

  @combine(:sub, other)
}

pub fn Number.mul(take self, take other: Number) -> Number {
  claim result.is_result_of(old self, :mul, old other)

  @combine(:mul, other)
}

// If `other` is zero, it's a step of the result that fails, before any term is given.
pub fn Number.div(take self, take other: Number) -> Number {
  claim result.is_result_of(old self, :div, old other)

  @combine(:div, other)
}

// Returns an expansion that's ready to give this number's first term.
pub fn Number.expand(self) -> Expansion {
  claim result.terms_read == 0 and result.is_finite() == @is_finite()
  claim every tail: Pair { result.value_with(tail) == tail }
  claim every value: Pair, depth: Size {
    if @may_be(value, depth) { result.may_be(value, value, depth) }
  }

  claim every depth: Size {
    if @may_divide_by_zero(depth) { result.may_divide_by_zero(depth) }
  }

  Expansion.new(@node)
}

// Returns the ratio that's closest to this number, of all those within the limits. That isn't
// always one that a step gives. A tie goes to the smaller denominator, and then to the one nearer
// zero. `max_numerator` ignores the sign, and `work_limit` is for each term, as in a step.
pub fn Number.best_ratio(
  self,
  max_denominator: Int,
  max_numerator: Int? = none,
  work_limit: Int = default_work_limit,
) -> Ratio fails InvalidLimit | DivisionByZero | Unsettled {
  spec are_valid = are_ratio_limits(max_denominator, max_numerator) and is_work_limit(work_limit)
  claim (fails InvalidLimit(_)) == not are_valid
  claim before Source.read(_) { are_valid }
  claim if succeeds {
    @has_best_ratio(result, max_denominator, max_numerator) and @has_no_zero_divisor()
  }

  claim if fails Unsettled(failure) {
    @is_within(failure.bounds) and leave_ratio_open(failure.bounds, max_denominator, max_numerator)
  }

  claim if fails DivisionByZero(_) { @has_no_value() }

  // Every term gets the work limit, and it only gives up after one has used all of that.
  claim before Reader.new(_, limit) { limit == work_limit and Reader.new never called }
  claim before Reader.look(_) { Reader.look never returned Look { is_last: true, .. } }
  claim if fails Unsettled(_) { last Reader.look returned Look { is_last: true, .. } }

  allowed = check_ratio_limits(max_denominator, max_numerator)
  @read_until(check_work_limit(work_limit), bounds => bounds.best_ratio(allowed))
}

// Returns the train whose ratio is closest to this number, of all those that have this many stages
// and can be built from the gears. A tie goes to the fewest teeth in all, then to the smaller
// ratio, the smaller drivers and the smaller driven gears. `work_limit` is for each term.
pub fn Number.best_train(
  self,
  stages: Int,
  gears: Gears,
  work_limit: Int = default_work_limit,
) -> Train fails InvalidRequest | InvalidLimit | DivisionByZero | Unsettled {
  claim (fails InvalidRequest(_)) == not gears.are_valid_for(stages)
  claim (fails InvalidLimit(_)) == (gears.are_valid_for(stages) and not is_work_limit(work_limit))
  claim before Source.read(_) { gears.are_valid_for(stages) and is_work_limit(work_limit) }
  claim if succeeds {
    @has_best_train(result, gears, stages) and @has_no_zero_divisor()
  }

  claim if fails Unsettled(failure) {
    @is_within(failure.bounds)
      and (not failure.bounds.are_tight(@is_finite())
        or leave_train_open(failure.bounds, gears, stages))
  }

  claim if fails DivisionByZero(_) { @has_no_value() }

  // Every term gets the work limit, and it only gives up after one has used all of that.
  claim before Reader.new(_, limit) { limit == work_limit and Reader.new never called }
  claim before Reader.look(_) { Reader.look never returned Look { is_last: true, .. } }
  claim if fails Unsettled(_) { last Reader.look returned Look { is_last: true, .. } }

  gears.check(stages)
  checked_limit = check_work_limit(work_limit)
  must_be_exact = not @node.has_endless_input()
  var search = Search.new(gears, stages)
  @read_until(checked_limit, bounds => Train.best(edit search, bounds, must_be_exact))
}

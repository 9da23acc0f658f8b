// The terms of a finite, repeating or patterned continued fraction.
import big { Integer }
import ./pair { Pair, one_more_term }

// A place in a cycle. It holds `first` on the first time around, and `step` more each time after.
pub data Progression { first: Int, step: Int = 0 }

// A position counts from 0, which is the whole part. A shrinking progression would fall below 1 in
// the end, and its number is its index in the cycle.
pub type InvalidTerms = no_terms | empty_cycle | not_positive(Int) | shrinking(Int)

pub InvalidTerms is Shown {
  fn text(self) -> Text {
    match self {
      :no_terms => "a continued fraction needs at least one term"
      :empty_cycle => "a cycle needs at least one term"
      :not_positive(position) => "term {position} is below 1, and only the whole part may be"
      :shrinking(index) => "item {index} of the cycle has a negative step"
    }
  }
}

// The terms of `start`, and then those of `cycle` forever. It's finite if the cycle is empty.
pub type Pattern { start: List<Integer>, cycle: List<Progression> }

// The term that a caller asks for at this position, with a cycle that isn't empty.
pub spec fn term_of(start: [Int], cycle: [Progression], position: Int) -> Int {
  if start.get(position) is some(term) { return term }
  if position < 0 or cycle.is_empty() { return 0 }

  offset = position - start.size
  place = cycle[offset % cycle.size]
  place.first + place.step * (offset / cycle.size)
}

// The cycle has no shrinking progression, and every term after the whole part is at least 1.
pub spec fn is_valid_cycle(start: [Int], cycle: [Progression]) -> Bool {
  cycle.size > 0 and (every place in cycle { place.step >= 0 }) and every position: Int {
    if position >= 1 { term_of(start, cycle, position) >= 1 }
  }
}

pub spec fn are_positive_after_first(terms: [Int]) -> Bool {
  every at in 1..terms.size { terms[at] >= 1 }
}

pub spec fn Pattern.is_finite(self) -> Bool { @cycle.is_empty() }

pub spec fn Pattern.listed(self) -> [Int] { @start.map(term => term.value()) }

pub spec fn Pattern.term_value(self, position: Int) -> Int { term_of(@listed(), @cycle, position) }

// The terms are the ones that Euclid's algorithm gives for their value.
pub spec fn are_canonical(terms: [Int]) -> Bool {
  terms.size > 0
    and are_positive_after_first(terms)
    and (terms.size == 1 or terms[terms.size - 1] > 1)
}

pub fn Pattern.finite(terms: [Int]) -> Pattern fails InvalidTerms {
  claim succeeds == (terms.size > 0 and are_positive_after_first(terms))
  claim if succeeds {
    result.is_finite()
      and are_canonical(result.listed())
      and Pair.of_terms(result.listed()) == Pair.of_terms(terms)
  }

  if terms.is_empty() { fail :no_terms }
  var pattern = Pattern.checked(terms, [])

  // […, a, 1] equals […, a + 1]. Only in that form is every tail above 1, as a Range assumes.
  if terms is [.., before_last, 1] {
    pattern.start.truncate(terms.size - 2)
    pattern.start.push(Integer.from_int(before_last).add_int(1))

    spec (earlier, end) = (terms[..terms.size - 2], Pair { top: 1, bottom: 0 })
    prove terms == earlier + [before_last] + [1]
    prove pattern.listed() == earlier + [before_last + 1]
    proof one_more_term(end, earlier + [before_last], 1)
    proof one_more_term(end.before(1), earlier, before_last)
    proof one_more_term(end, earlier, before_last + 1)
  }

  pattern
}

pub fn Pattern.endless(start: [Int], cycle: [Progression]) -> Pattern fails InvalidTerms {
  claim succeeds == is_valid_cycle(start, cycle)
  claim if succeeds {
    not result.is_finite() and every position: Int {
      result.term_value(position) == term_of(start, cycle, position)
    }
  }

  if cycle.is_empty() { fail :empty_cycle }
  if cycle.find_where(place => place.step < 0) is some(index) { fail :shrinking(index) }
  pattern = Pattern.checked(start, cycle)
  prove every position: Int {
    if position >= 1 { term_of(start, cycle, position) >= 1 }
  } by {
    stays_positive(start, cycle, position)
  }

  pattern
}

fn Pattern.checked(start: [Int], cycle: [Progression]) -> Pattern fails InvalidTerms {
  spec last = if cycle.is_empty() { start.size - 1 } else { start.size + cycle.size }
  claim succeeds == every position in 1..=last { term_of(start, cycle, position) >= 1 }
  claim if succeeds { result.listed() == start and result.cycle == cycle }

  pattern = Pattern { start: start.map(term => Integer.from_int(term)), cycle }
  prove pattern.listed() == start

  // This goes one term into the second cycle, since the first may have begun with the whole part.
  for position in 1..=start.size + cycle.size {
    invariant every seen in 1..position { seen > last or term_of(start, cycle, seen) >= 1 }

    if pattern.term(position) is some(term) and term.sign() <= 0 { fail :not_positive(position) }
  }

  pattern
}

// Returns the term at this position, or none if a finite pattern has ended by then.
pub fn Pattern.term(self, position: Int) -> Integer? {
  require position >= 0
  claim (result is none) == (@is_finite() and position >= @listed().size)
  claim if result is some(term) { term.value() == @term_value(position) }

  if position < @start.size { return @start[position] }
  if @cycle.is_empty() { return none }

  offset = position - @start.size
  place = @cycle[offset % @cycle.size]
  Integer.from_int(place.step).mul_int(offset / @cycle.size).add_int(place.first)
}

pub fn Pattern.ends_at(self, position: Int) -> Bool {
  claim result == (@is_finite() and position == @listed().size - 1)

  @cycle.is_empty() and position == @start.size - 1
}

// A later term is no smaller than the one a cycle before it.
proof fn stays_positive(start: [Int], cycle: [Progression], position: Int) {
  require cycle.size > 0, every place in cycle { place.step >= 0 }
  require every at in 1..=start.size + cycle.size { term_of(start, cycle, at) >= 1 }
  claim if position >= 1 { term_of(start, cycle, position) >= 1 }
  decreases max(position, 0)

  if position > start.size + cycle.size { stays_positive(start, cycle, position - cycle.size) }
}

pub fn Pattern.is_endless(self) -> Bool { not @cycle.is_empty() }

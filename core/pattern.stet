// The terms of a finite, repeating or patterned continued fraction.
import big { Integer }

// A place in a cycle. It holds `first` on the first time around, and `step` more each time after.
pub data Progression { first: Int, step: Int = 0 }

// A position counts from 0, which is the whole part. A shrinking progression would fall below 1 in
// the end, and its number is its index in the cycle.
pub type InvalidTerms = no_terms | empty_cycle | not_positive(Int) | shrinking(Int)

pub InvalidTerms is Shown {
  fn text(self) -> Text {
    match self {
      :no_terms => "a continued fraction needs at least one term"
      :empty_cycle => "a cycle needs at least one term"
      :not_positive(position) => "term {position} is below 1, and only the whole part may be"
      :shrinking(index) => "item {index} of the cycle has a negative step"
    }
  }
}

// The terms of `start`, and then those of `cycle` forever. It's finite if the cycle is empty.
pub type Pattern { start: List<Integer>, cycle: List<Progression> }

pub fn Pattern.finite(terms: [Int]) -> Pattern fails InvalidTerms {
  if terms.is_empty() { fail :no_terms }
  var pattern = Pattern.checked(terms, [])

  // […, a, 1] equals […, a + 1]. Only in that form is every tail above 1, as a Range assumes.
  if terms is [.., before_last, 1] {
    pattern.start.truncate(terms.size - 2)
    pattern.start.push(Integer.from_int(before_last).add_int(1))
  }

  pattern
}

pub fn Pattern.endless(start: [Int], cycle: [Progression]) -> Pattern fails InvalidTerms {
  if cycle.is_empty() { fail :empty_cycle }
  if cycle.find_where(place => place.step < 0) is some(index) { fail :shrinking(index) }
  Pattern.checked(start, cycle)
}

fn Pattern.checked(start: [Int], cycle: [Progression]) -> Pattern fails InvalidTerms {
  pattern = Pattern { start: start.map(term => Integer.from_int(term)), cycle }

  // This goes one term into the second cycle, since the first may have begun with the whole part.
  for position in 1..=start.size + cycle.size {
    if pattern.term(position) is some(term) and term.sign() <= 0 { fail :not_positive(position) }
  }

  pattern
}

// Returns the term at this position, or none if a finite pattern has ended by then.
pub fn Pattern.term(self, position: Int) -> Integer? {
  require position >= 0

  if position < @start.size { return @start[position] }
  if @cycle.is_empty() { return none }

  offset = position - @start.size
  place = @cycle[offset % @cycle.size]
  Integer.from_int(place.step).mul_int(offset / @cycle.size).add_int(place.first)
}

pub fn Pattern.ends_at(self, position: Int) -> Bool {
  @cycle.is_empty() and position == @start.size - 1
}

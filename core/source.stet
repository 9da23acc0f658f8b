// An input, which is read one term at a time.
part proofs/source

import big { Integer }
import ./pair { Pair, next_tail }
import ./pattern { Pattern, are_canonical }
import ./point { Point }
import ./quadratic { divides_exactly, ends_enclose, next_is_tail }
import ./range { Range }
import ./surd { Surd }

// A term after the whole part.
pub type Term = Int where it >= 1

pub data Rule { whole: Int, term_at: fn(Int) -> Term }

// Each Int is the position of the next term. A pattern is shared, since each step copies its
// inputs.
pub type Source = pattern(Frozen<Pattern>, Int) | rule(Rule, Int) | root(Surd)

pub data Reading { term: Integer, is_last: Bool, rest: Source }

// The value's continued fraction agrees with the next `depth` terms, and ends if they do.
pub spec fn Source.may_be(self, value: Pair, depth: Int) -> Bool {
  decreases max(depth, 0)

  depth <= 0
    or if @read() returns reading {
      tail = value.after(reading.term.value())
      value.has_floor(reading.term.value())
        and (tail.bottom == 0) == reading.is_last
        and (reading.is_last or reading.rest.may_be(tail, depth - 1))
    }
}

pub spec fn Source.is_finite(self) -> Bool { self is :pattern(pattern, _) and pattern.is_finite() }

// How many terms a finite input has left.
pub spec fn Source.unread(self) -> Int {
  if self is :pattern(pattern, position) and pattern.is_finite() {
    pattern.listed().size - position
  } else {
    0
  }
}

pub spec fn Source.has_more(self) -> Bool { not @is_finite() or @unread() > 0 }

// The value has the term that the rule gives at this position.
pub spec fn Rule.agrees_with(self, value: Pair, position: Size) -> Bool {
  value.has_term(position, if position == 0 { @whole } else { @term_at(position) })
}

pub fn Source.of_pattern(take pattern: Pattern) -> Source {
  spec terms = (old pattern).listed()
  claim result.is_finite() == (old pattern).is_finite()
  claim if result.is_finite() { result.unread() == terms.size }
  claim if (old pattern).is_finite() and are_canonical(terms) {
    Pair.of_terms(terms).bottom > 0
      and every depth: Size { result.may_be(Pair.of_terms(terms), depth) }
  }

  claim every value: Pair, depth: Size {
    if not (old pattern).is_finite()
        and every at in 0..=depth { value.has_term(at, (old pattern).term_value(at)) } {
      result.may_be(value, depth)
    }
  }

  shared_pattern = Frozen.of(pattern)
  prove every depth: Size {
    if shared_pattern.is_finite() and are_canonical(terms) {
      Pair.of_terms(terms).bottom > 0
        and Source.pattern(shared_pattern, 0).may_be(Pair.of_terms(terms), depth)
    }
  } by {
    list_gives(shared_pattern, 0, depth)
  }

  prove every value: Pair, depth: Size {
    if not shared_pattern.is_finite()
        and every at in 0..=depth { value.has_term(at, shared_pattern.term_value(at)) } {
      Source.pattern(shared_pattern, 0).may_be(value, depth)
    }
  } by {
    cycle_gives(shared_pattern, 0, value, depth)
  }

  :pattern(shared_pattern, 0)
}

pub fn Source.of_rule(take rule: Rule) -> Source {
  claim not result.is_finite()
  claim every value: Pair, depth: Size {
    if every at in 0..=depth { (old rule).agrees_with(value, at) } { result.may_be(value, depth) }
  }

  source = Source.rule(rule, 0)
  prove every value: Pair, depth: Size {
    if every at in 0..=depth { (old rule).agrees_with(value, at) } { source.may_be(value, depth) }
  } by {
    rule_gives(source, 0, value, depth)
  }

  source
}

pub fn Source.is_endless(self) -> Bool {
  claim result == not @is_finite()

  if self is :pattern(pattern, _) { pattern.is_endless() } else { true }
}

pub fn Source.read(self) -> Reading {
  claim result.rest.is_finite() == @is_finite()
  claim result.is_last == (@is_finite() and @unread() == 1)
  claim if @is_finite() { result.rest.unread() == @unread() - 1 }

  match self {
    :pattern(pattern, position) => Reading {
      term: pattern.term(position) else panic("nothing is read after the last term"),
      is_last: pattern.ends_at(position),
      rest: :pattern(pattern, position + 1),
    }
    :rule(rule, position) => Reading {
      term: Integer.from_int(if position == 0 { rule.whole } else { rule.term_at(position) }),
      is_last: false,
      rest: :rule(rule, position + 1),
    }
    :root(surd) => {
      var rest = surd
      term = rest.take_term()
      Reading { term, is_last: false, rest: :root(rest) }
    }
  }
}

// Returns what the reading tells about the tail that begins with its term.
pub fn Reading.range(self) -> Range {
  claim every value: Pair {
    result.holds(value)
      == (value.has_floor(@term.value()) and (value.after(@term.value()).bottom == 0) == @is_last)
  }

  if @is_last { return :exactly(Point.whole(@term)) }
  :between(Point.whole(@term), Point.whole(@term.add_int(1)))
}

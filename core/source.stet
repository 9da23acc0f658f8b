// An input, which is read one term at a time.
import big { Integer }
import ./pair { Pair }
import ./pattern { Pattern }
import ./point { Point }
import ./range { Range }
import ./surd { Surd }

// A term after the whole part.
pub type Term = Int where it >= 1

pub data Rule { whole: Int, term_at: fn(Int) -> Term }

// Each Int is the position of the next term. A pattern is shared, since each step copies its
// inputs.
pub type Source = pattern(Frozen<Pattern>, Int) | rule(Rule, Int) | root(Surd)

pub data Reading { term: Integer, is_last: Bool, rest: Source }

// The value's continued fraction agrees with the next `depth` terms, and ends if they do.
pub spec fn Source.may_be(self, value: Pair, depth: Int) -> Bool {
  decreases max(depth, 0)

  depth <= 0
    or if @read() returns reading {
      tail = value.after(reading.term.value())
      value.has_floor(reading.term.value())
        and (tail.bottom == 0) == reading.is_last
        and (reading.is_last or reading.rest.may_be(tail, depth - 1))
    }
}

pub fn Source.read(self) -> Reading {
  match self {
    :pattern(pattern, position) => Reading {
      term: pattern.term(position) else panic("nothing is read after the last term"),
      is_last: pattern.ends_at(position),
      rest: :pattern(pattern, position + 1),
    }
    :rule(rule, position) => Reading {
      term: Integer.from_int(if position == 0 { rule.whole } else { rule.term_at(position) }),
      is_last: false,
      rest: :rule(rule, position + 1),
    }
    :root(surd) => {
      var rest = surd
      term = rest.take_term()
      Reading { term, is_last: false, rest: :root(rest) }
    }
  }
}

// Returns what the reading tells about the tail that begins with its term.
pub fn Reading.range(self) -> Range {
  if @is_last { return :exactly(Point.whole(@term)) }
  :between(Point.whole(@term), Point.whole(@term.add_int(1)))
}

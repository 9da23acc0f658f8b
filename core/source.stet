// An input, which is read one term at a time.
import big { Integer }
import ./pattern { Pattern }
import ./point { Point }
import ./range { Range }
import ./surd { Surd }

// A term after the whole part.
pub type Term = Int where it >= 1

pub data Rule { whole: Int, term_at: fn(Int) -> Term }

// Each Int is the position of the next term. A pattern is shared, since each step copies its
// inputs.
pub type Source = pattern(Frozen<Pattern>, Int) | rule(Rule, Int) | root(Surd)

// Reads a term, and returns what that tells about the tail that begins with it.
pub fn Source.read(edit self) -> Range {
  (term, is_last) = match edit self {
    :pattern(pattern, position) => {
      position += 1
      term = pattern.term(position - 1) else panic("nothing is read after the last term")
      (term, pattern.ends_at(position - 1))
    }
    :rule(rule, position) => {
      term = if position == 0 { rule.whole } else { rule.term_at(position) }
      position += 1
      (Integer.from_int(term), false)
    }
    :root(surd) => (surd.take_term(), false)
  }

  if is_last { return :exactly(Point.whole(term)) }
  :between(Point.whole(term), Point.whole(term.add_int(1)))
}

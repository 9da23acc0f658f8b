// Working out a number's terms, one step at a time.
import big { Integer }
import ./bounds { Bounds }
import ./core/convergents { Convergents }
import ./core/node { Node }
import ./ratio { DivisionByZero, Ratio }

// How many input terms a step may read, unless its caller says otherwise.
pub const default_work_limit = 1_000

// `finished` means that all the terms have been given. `unsettled` means that the work limit was
// reached before the next one was certain.
pub type Outcome = term(Integer) | finished | unsettled

// `ratio` is the value of all the terms given so far, and is none until there's one. To go on, call
// `rest.step()`.
pub data Step { outcome: Outcome, ratio: Ratio?, bounds: Bounds, rest: Expansion }

// A number, and how far its terms have been worked out. It's a plain value, so an earlier one can
// be kept and resumed again. `terms_read` counts the terms of all its inputs.
pub type Expansion { tail: Node, given: Convergents, pub readonly terms_read: Int }

internal fn Expansion.new(take number: Node) -> Expansion {
  Expansion { tail: number, given: Convergents.new(), terms_read: 0 }
}

// Works out the next term, by reading as few input terms as it can, and at most `work_limit`.
// It fails if some divisor turns out to be exactly zero.
pub fn Expansion.step(self, work_limit: Size = default_work_limit) -> Step fails DivisionByZero {
  var rest = copy self
  outcome = rest.advance(work_limit)
  Step { outcome, ratio: Ratio.reduce(rest.given.latest), bounds: rest.bounds(), rest }
}

fn Expansion.bounds(self) -> Bounds { Bounds.of(@given, @tail.range) }

fn Expansion.advance(edit self, work_limit: Size) -> Outcome fails DivisionByZero {
  var work_left = work_limit
  loop {
    if @tail.range is :undefined { fail DivisionByZero {} }
    if @tail.range.has_ended() { return :finished }
    if @tail.take_term() is some(term) {
      @given.push(term)
      return :term(term)
    }

    if work_left == 0 { return :unsettled }
    @tail.read()
    @terms_read += 1
    work_left -= 1
  }
}

// A number that's partly worked out: an input, or an operation on two more such numbers.
part choice, proofs/node, proofs/doubt

import big { Integer }
import ./corners { Corners, can_meet, same_operands }
import ./exact { exact_result }
import ./form { Form, Operator }
import ./pair { Pair }
import ./point { Point }
import ./range { Range }
import ./source { Source }

// The range always takes in everything that has been read.
pub type Node { pub readonly range: Range, feed: Feed }
  claim @is_ready()
  claim if @feed is :operation(operation) { operation.has_range(@range) }

// Where a node learns more from. An operation that's exact or undefined needs nothing.
type Feed = nothing | source(Source) | operation(Operation)

// `has_open_divisor` means that the right operand is a divisor, and may yet be zero. It's only kept
// up to date while the left operand is doubtful.
type Operation { form: Form, left: Node, right: Node, has_open_divisor: Bool, choice: Choice }

// There's an input term to read, unless the range is final.
spec fn Node.is_ready(self) -> Bool {
  match @feed {
    :nothing => @range is :undefined or (@range is :exactly(_) and @range.is_valid())
    :source(source) => source.has_more()
      and @range is :between(_, _)
      and @range.is_valid()
      and (not @is_waiting() or @range.is_unit())
    :operation(operation) => operation.can_read()
      and not operation.left.is_waiting()
      and not operation.right.is_waiting()
      and (@range is :doubtful or (@range is :between(_, _) and @range.is_valid()))
  }
}

spec fn Operation.can_read(self) -> Bool {
  if @choice.operand is :left { not @left.range.is_final() } else { not @right.range.is_final() }
}

// The range holds all that the form can make of its operands' ranges, and nothing else.
spec fn Operation.has_range(self, range: Range) -> Bool {
  opaque
  if @left.range is :doubtful or @right.range is :doubtful { return range is :doubtful }
  @left.range.is_valid()
    and @right.range.is_valid()
    and (every x: Pair, y: Pair {
      if @left.range.holds(x) and @right.range.holds(y) { range.describes(@form.value_at(x, y)) }
    })
    and every probe: Pair {
      if range.leaves_open(probe) { can_meet(@form, @left.range, @right.range, probe) }
    }
}

// No endless input is left.
pub spec fn Node.is_finite(self) -> Bool {
  match @feed {
    :nothing => true
    :source(source) => source.is_finite()
    :operation(operation) => operation.left.is_finite() and operation.right.is_finite()
  }
}

// How many terms the finite inputs have left.
pub spec fn Node.unread(self) -> Int {
  claim result >= 0

  match @feed {
    :nothing => 0
    :source(source) => max(source.unread(), 0)
    :operation(operation) => operation.left.unread() + operation.right.unread()
  }
}

spec fn Operation.is_finite(self) -> Bool { @left.is_finite() and @right.is_finite() }

spec fn Operation.unread(self) -> Int { @left.unread() + @right.unread() }

spec fn Operation.weight(self) -> Int { @left.range.weight() + @right.range.weight() }

// The node's tail has this value, for some inputs that agree with the next `depth` terms of each
// source. These values close in on the true one as the depth grows, so a claim about all of them
// is one about the true value, even if that's irrational.
pub spec fn Node.may_be(self, value: Pair, depth: Int) -> Bool {
  opaque
  any parts: Parts { @may_be_made_of(parts, value, depth) }
}

// The values of a node's operands, and of theirs in turn.
spec type Parts = single | operands(Pair, Parts, Pair, Parts)

spec fn Node.may_be_made_of(self, parts: Parts, value: Pair, depth: Int) -> Bool {
  @range.holds(value) and match @feed {
    :nothing => @range is :exactly(_)
    :source(source) => if @is_waiting() {
      term = @range.low().top
      @range.low().bottom == 1
        and @range.high() == Pair { top: term + 1, bottom: 1 }
        and source.may_be(value.after(term), depth)
    } else {
      value.bottom > 0 and @range is not :exactly(_) and source.may_be(value, depth)
    }
    :operation(operation) => value.bottom > 0
      and @range is not :exactly(_)
      and not operation.left.is_waiting()
      and not operation.right.is_waiting()
      and parts is :operands(x, x_parts, y, y_parts)
      and operation.left.may_be_made_of(x_parts, x, depth)
      and operation.right.may_be_made_of(y_parts, y, depth)
      and operation.form.value_at(x, y).upright() == value
  }
}

// Some inputs that agree with the next `depth` terms of each source make one of its divisors zero.
pub spec fn Node.may_divide_by_zero(self, depth: Int) -> Bool {
  @range is :undefined
    or (@range is :doubtful
      and @feed is :operation(operation)
      and (operation.left.may_divide_by_zero(depth)
        or operation.right.may_divide_by_zero(depth)
        or operation.may_be_infinite(depth)))
}

spec fn Operation.may_be_infinite(self, depth: Int) -> Bool {
  any value: Pair { value.bottom == 0 and @may_be(value, depth) }
}

spec fn Operation.may_divide_by_zero(self, depth: Int) -> Bool {
  @left.may_divide_by_zero(depth) or @right.may_divide_by_zero(depth) or @may_be_infinite(depth)
}

// The terms read so far allow two different next terms, or a division by zero.
pub spec fn Node.is_in_doubt(self) -> Bool {
  @may_divide_by_zero(0) or any low: Pair, whole: Pair, high: Pair {
    @may_be(low, 0)
      and @may_be(high, 0)
      and whole.bottom == 1
      and low.gap_to(whole) > 0
      and whole.gap_to(high) >= 0
  }
}

// The node is an input that has read a term, and not yet given it.
pub spec fn Node.is_waiting(self) -> Bool {
  @feed is :source(_) and @range is :between(_, high) and high.bottom.value() != 0
}

spec fn Operation.may_be(self, value: Pair, depth: Int) -> Bool {
  any x: Pair, y: Pair {
    @left.may_be(x, depth) and @right.may_be(y, depth) and @form.value_at(x, y) == value
  }
}

pub fn Node.exact(take value: Point) -> Node {
  proved require value.value().bottom > 0
  claim result.is_finite()
  claim every same: Pair, depth: Int {
    result.may_be(same, depth) == Range.exactly(old value).holds(same)
  }

  Node { range: :exactly(value), feed: :nothing }
}

pub fn Node.reading(take source: Source) -> Node {
  proved require source.has_more()
  claim result.is_finite() == (old source).is_finite()
  claim every value: Pair, depth: Int {
    result.may_be(value, depth) == (value.bottom > 0 and (old source).may_be(value, depth))
  }

  Node { range: Range.anywhere(), feed: :source(source) }
}

// Neither operand may have given a term yet.
pub fn Node.combine(take left: Node, operator: Operator, take right: Node) -> Node {
  claim if (old left).is_finite() and (old right).is_finite() { result.is_finite() }
  claim every x: Pair, y: Pair, depth: Int {
    if (old left).may_be(x, depth) and (old right).may_be(y, depth) {
      result.range.describes(operator.apply(x, y))
        and (operator.apply(x, y).bottom == 0
          or result.may_be(operator.apply(x, y).upright(), depth))
    }
  }

  claim every depth: Int {
    if (old left).may_divide_by_zero(depth) or (old right).may_divide_by_zero(depth) {
      result.may_divide_by_zero(depth)
    }
  }

  claim every x: Pair, y: Pair, depth: Int {
    if (old left).may_be(x, depth)
        and (old right).may_be(y, depth)
        and operator.apply(x, y).bottom == 0 {
      result.may_divide_by_zero(depth)
    }
  }

  if left.range is :exactly(x) and right.range is :exactly(y) {
    return Node { range: exact_result(x, operator, y), feed: :nothing }
  }

  var operation = Operation {
    form: Form.of(operator),
    left,
    right,
    has_open_divisor: operator is :div,
    choice: Choice {},
  }

  spec start = operation
  range = operation.catch_up()
  node = Node { range, feed: if range.is_final() { :nothing } else { :operation(operation) } }
  prove every value: Pair, depth: Int {
    if start.may_be(value, depth) and value.bottom != 0 { node.may_be(value.upright(), depth) }
  } by {
    prove node.range.holds(value.upright())
  }

  node
}

pub fn Node.has_endless_input(self) -> Bool {
  claim result == not @is_finite()

  match @feed {
    :nothing => false
    :source(source) => source.is_endless()
    :operation(operation) =>
      operation.left.has_endless_input() or operation.right.has_endless_input()
  }
}

// Returns the next term if it's certain, and moves on to the tail after it. It reads nothing.
pub fn Node.take_term(edit self) -> Integer? {
  claim result == (old @range).certain_term()
  claim if result is none {
    identical(self, old self)
  } else {
    @range.weight() < (old @range).weight() and @range.is_positive()
  }

  claim @is_finite() == (old self).is_finite() and @unread() == (old self).unread()
  claim not @is_waiting()
  claim if result is some(term) and old @range is :exactly(point) {
    @range is :exactly(_) and @range.holds(point.value().after(term.value()))
  }

  claim if result is some(term) {
    every tail: Pair {
      if @range.holds(tail) { (old @range).holds(tail.before(term.value())) }
    }
  }

  claim if result is none and not @range.is_final() { @is_in_doubt() }
  claim every value: Pair, depth: Int {
    if (old self).may_be(value, depth) and result is some(term) {
      value.has_floor(term.value()) and @may_be(value.after(term.value()), depth)
    }
  }

  term = @range.take_term() else {
    proof if not @range.is_final() { no_term_is_certain(self) }
    return none
  }

  if edit @feed is :operation(operation) {
    spec before = operation
    operation.form = operation.form.after(term)
    proof range_follows_term(before, old @range, operation, @range, term.value())
  }

  prove every value: Pair, depth: Int {
    if (old self).may_be(value, depth) and old @feed is :operation(_) {
      @may_be(value.after(term.value()), depth)
    }
  } by {
    gives_term(old self, self, term.value(), value, depth)
  }

  term
}

// Reads exactly one input term. Any certain terms have to be taken first.
pub fn Node.read(edit self) {
  proved require not @range.is_final()
  claim Source.read.calls.size == 1
  claim if (old self).is_finite() { @is_finite() and @unread() < (old self).unread() }
  claim every value: Pair, depth: Int {
    if depth > 0 and (old self).may_be(value, depth) and not (old self).is_waiting() {
      @may_be(value, depth - 1)
    }
  }

  claim every depth: Int {
    if depth > 0 and (old self).may_divide_by_zero(depth) { @may_divide_by_zero(depth - 1) }
  }

  match edit @feed {
    :nothing => panic("a number that's exact or undefined is never read")
    :source(source) => {
      reading = source.read()
      @range = reading.range()
      prove every value: Pair, depth: Int {
        if depth > 0 and source.may_be(value, depth) {
          @range.holds(value)
            and (reading.is_last
              or reading.rest.may_be(value.after(reading.term.value()), depth - 1))
        }
      }

      prove reading.is_last or (@range.is_unit() and @range.low().top == reading.term.value())
      source = reading.rest
    }
    :operation(operation) => {
      spec before = operation
      operation.read()
      @range = operation.catch_up()
      prove every value: Pair, depth: Int {
        if depth > 0 and value.bottom > 0 and before.may_be_either_way(value, depth) {
          operation.may_be_either_way(value, depth - 1) and @range.holds(value)
        }
      } by {
        prove @range.describes(value) or @range.describes(value.flipped())
      }
    }
  }

  if @range.is_final() { @feed = :nothing }
}

fn Operation.read(edit self) {
  proved require @can_read()
  claim Source.read.calls.size == 1
  claim if (old self).is_finite() { @is_finite() and @unread() < (old self).unread() }
  claim every value: Pair, depth: Int {
    if depth > 0
        and (old self).may_be(value, depth)
        and not (old @left).is_waiting()
        and not (old @right).is_waiting() {
      @may_be(value, depth - 1)
    }
  }

  claim every depth: Int {
    if depth > 0
        and (old self).may_divide_by_zero(depth)
        and not (old @left).is_waiting()
        and not (old @right).is_waiting() {
      @may_divide_by_zero(depth - 1)
    }
  }

  prove every depth: Int {
    (not @left.may_divide_by_zero(depth) or @left.may_divide_by_zero(depth - 1))
      and (not @right.may_divide_by_zero(depth) or @right.may_divide_by_zero(depth - 1))
  } by {
    fewer_terms_to_zero(@left, depth)
    fewer_terms_to_zero(@right, depth)
  }

  // If the left operand isn't the one that's read, it keeps its values.
  prove every x: Pair, depth: Int {
    if @left.may_be(x, depth) { @left.may_be(x, depth - 1) }
  } by {
    fewer_terms(@left, x, depth)
  }

  // The same goes for the right one.
  prove every y: Pair, depth: Int {
    if @right.may_be(y, depth) { @right.may_be(y, depth - 1) }
  } by {
    fewer_terms(@right, y, depth)
  }

  match @choice.operand {
    :left => @left.read()
    :right => @right.read()
  }
}

// Takes in the operands' certain terms, chooses which to read next, and returns the new range.
//
// It uses the operands' ranges as well as their terms. So an operand that's stuck on a term, as the
// square of a square root is, doesn't hold up a result that doesn't depend on that term.
fn Operation.catch_up(edit self) -> Range {
  claim result.is_final() or (@can_read() and @has_range(result))
  claim if result.is_known() { result.is_valid() }
  claim @is_finite() == (old self).is_finite() and @unread() == (old self).unread()
  claim not @left.is_waiting() and not @right.is_waiting()
  claim every value: Pair, depth: Int {
    if (old self).may_be(value, depth) { @may_be(value, depth) and result.describes(value) }
  }

  claim every depth: Int {
    if (old self).may_divide_by_zero(depth) { @may_divide_by_zero(depth) and not result.is_known() }
  }

  loop {
    decreases @weight()
    invariant @is_finite() == (old self).is_finite() and @unread() == (old self).unread()
    invariant every value: Pair, depth: Int {
      if (old self).may_be(value, depth) { @may_be(value, depth) }
    }

    invariant every depth: Int {
      if (old self).may_divide_by_zero(depth) { @may_divide_by_zero(depth) }
    }

    if not @take_operand_term() { break }
  }

  if @left.range is :undefined or @right.range is :undefined { return :undefined }

  corners = Corners.of(@form, @left.range, @right.range)
  range = if corners is some(known) { known.range() } else { @check_divisor() }
  @choice = @choose(range, corners)

  prove every value: Pair, depth: Int {
    if @may_be(value, depth) { range.describes(value) }
  }

  prove every depth: Int {
    corners is none or not (@left.may_divide_by_zero(depth) or @right.may_divide_by_zero(depth))
  }

  prove every depth: Int { not range.is_known() or not @may_be_infinite(depth) }
  range
}

// Returns the range while an operand is doubtful. The operation is doubtful too, unless its own
// divisor is zero, which leaves no value whatever the left operand turns out to be.
fn Operation.check_divisor(edit self) -> Range {
  if @has_open_divisor and Corners.of(@form, Range.anywhere(), @right.range) is some(corners) {
    range = corners.range()
    if range is :undefined { return :undefined }
    @has_open_divisor = range is :doubtful
  }

  :doubtful
}

// Moves one certain term from an operand into the form. Returns false if neither has one.
fn Operation.take_operand_term(edit self) -> Bool {
  claim if result { @weight() < (old self).weight() }
  claim @is_finite() == (old self).is_finite() and @unread() == (old self).unread()
  claim result or not (@left.is_waiting() or @right.is_waiting())
  claim every value: Pair, depth: Int {
    if (old self).may_be(value, depth) { @may_be(value, depth) }
  }

  claim every depth: Int {
    if (old self).may_divide_by_zero(depth) { @may_divide_by_zero(depth) }
  }

  if @left.take_term() is some(term) {
    @form = @form.with_left_term(term)
    return true
  }

  term = @right.take_term() else return false
  @form = @form.with_right_term(term)
  true
}

// A number that's partly worked out: an input, or an operation on two more such numbers.
import big { Integer }
import ./corners { Corners, Side }
import ./form { Form, Operator }
import ./point { Point }
import ./range { Range }
import ./source { Source }

// The range always takes in everything that has been read.
pub type Node { pub readonly range: Range, feed: Feed }

// Where a node learns more from. An operation that's exact or undefined needs nothing.
type Feed = nothing | source(Source) | operation(Operation)

type Operation { form: Form, left: Node, right: Node, to_read: Side }

pub fn Node.exact(take value: Point) -> Node { Node { range: :exactly(value), feed: :nothing } }

pub fn Node.reading(take source: Source) -> Node { Node { range: :unknown, feed: :source(source) } }

// Neither operand may have given a term yet.
pub fn Node.combine(take left: Node, operator: Operator, take right: Node) -> Node {
  var operation = Operation { form: Form.of(operator), left, right, to_read: :left }
  range = operation.catch_up()
  Node { range, feed: if range.is_final() { :nothing } else { :operation(operation) } }
}

// Returns the next term if it's certain, and moves on to the tail after it. It reads nothing.
pub fn Node.take_term(edit self) -> Integer? {
  term = try @range.take_term()
  if edit @feed is :operation(operation) { operation.form = operation.form.after(term) }
  term
}

// Reads exactly one input term. Any certain terms have to be taken first.
pub fn Node.read(edit self) {
  match edit @feed {
    :nothing => panic("a number that's exact or undefined is never read")
    :source(source) => @range = source.read()
    :operation(operation) => {
      match operation.to_read {
        :left => operation.left.read()
        :right => operation.right.read()
      }

      @range = operation.catch_up()
    }
  }

  if @range.is_final() { @feed = :nothing }
}

// Takes in the operands' certain terms, chooses which to read next, and returns the new range.
//
// It uses the operands' ranges as well as their terms. So an operand that's stuck on a term, as the
// square of a square root is, doesn't hold up a result that doesn't depend on that term.
fn Operation.catch_up(edit self) -> Range {
  while @left.take_term() is some(term) { @form = @form.with_left_term(term) }
  while @right.take_term() is some(term) { @form = @form.with_right_term(term) }
  if @left.range is :undefined or @right.range is :undefined { return :undefined }

  corners = Corners.of(@form, @left.range, @right.range) else {
    @to_read = if @left.range is :unknown { :left } else { :right }
    return :unknown
  }

  @to_read = corners.wider_side()
  corners.range()
}

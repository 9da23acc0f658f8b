// Chooses which input to read next. Each operation names one of its operands, so the choices lead
// from the top of an expression down to one input. No choice can make an answer wrong, but a bad
// one wastes reads, or leaves an input that matters unread for good.
//
// 1. While a divisor might be zero, only the operands that hold such a divisor are read. Until
//    that's settled there are no bounds, so nothing else is worth knowing (`sole_doubt`).
// 2. Otherwise it reads the operand that does most to keep the bounds wide (`less_certain`).
// 3. If the rule that applies can't choose, the operands take turns (`Choice.take_turn`).
part of node

type Operand = left | right

// `inputs` counts the inputs under an operation that can change its range. `turn` says which of
// them is next when the operands take turns.
type Choice { operand: Operand = :left, inputs: Size = 0, turn: Size = 0 }

// Returns the choice for the next read. The corners are none while either operand is doubtful.
fn Operation.choose(self, range: Range, corners: Corners?) -> Choice {
  if range is not :doubtful and corners is some(known) {
    favorite = less_certain(known, @left.inputs(), @right.inputs())
    return @choice.next(favorite, @left.inputs(), @count_inputs(only: none))
  }

  favorite = @sole_doubt()
  @choice.next(favorite, @left.inputs(), @count_inputs(only: favorite))
}

// Reads the favorite, or takes turns if there's none.
fn Choice.next(self, favorite: Operand?, left_inputs: Size, inputs: Size) -> Choice {
  operand = favorite else return @take_turn(left_inputs, inputs)
  Choice { operand, inputs, turn: @turn }
}

// Each operand has as many turns as it has inputs. Taking one turn each would halve an input's
// share of the reads at every operation above it.
fn Choice.take_turn(self, left_inputs: Size, inputs: Size) -> Choice {
  Choice {
    operand: if @turn < left_inputs { :left } else { :right },
    inputs,
    turn: if @turn < inputs - 1 { @turn + 1 } else { 0 },
  }
}

fn Node.inputs(self) -> Size {
  match @feed {
    :nothing => 0
    :source(_) => 1
    :operation(operation) => operation.choice.inputs
  }
}

fn Operation.count_inputs(self, only: Operand?) -> Size {
  match only {
    some(:left) => @left.inputs()
    some(:right) => @right.inputs()
    none => @left.inputs() + @right.inputs()
  }
}

// Returns the operand that makes a doubtful operation so, or none if both do. Neither comes first
// then, since a divisor that can't be told from zero mustn't hide another that is zero.
fn Operation.sole_doubt(self) -> Operand? {
  if @right.range.is_final() { return :left }
  if @left.range is not :doubtful { return :right }
  if @right.range is :doubtful or @has_open_divisor { none } else { :left }
}

// Returns the operand whose inputs leave the result less certain, on average, or none if the widths
// can't tell. An operand that's known exactly is never chosen, nor given turns, unless both are.
//
// Going by an operand's whole width would have a running total read until it's as narrow as the one
// input that's added next, so each operation would double the precision asked of those before it.
fn less_certain(corners: Corners, left_inputs: Size, right_inputs: Size) -> Operand? {
  claim if corners.rows > 1 or corners.columns > 1 {
    (result is some(:right) or corners.rows > 1) and (result is some(:left) or corners.columns > 1)
  }

  // An exact operand has the fewest marks, and one that could be anywhere has the most.
  if corners.rows != 2 or corners.columns != 2 {
    return if corners.rows >= corners.columns { :left } else { :right }
  }

  points = corners.points
  (low_low, low_high, high_low, high_high) = (points[0], points[1], points[2], points[3])

  // An edge along which the bottom reaches zero has no limit, so it's wider than any other. If both
  // operands have one, the right goes first, since it may be a divisor with zero at one end.
  if signs_differ(low_low, low_high) or signs_differ(high_low, high_high) { return :right }
  if signs_differ(low_low, high_low) or signs_differ(low_high, high_high) { return :left }

  by_left = [Edge(low_low, high_low), Edge(low_high, high_high)]
  by_right = [Edge(low_low, low_high), Edge(high_low, high_high)]

  // In a product of two numbers that could each be zero, reading either one narrows all four edges
  // alike. So the widths would choose the same one for ever, though the other may be exactly zero.
  if turns_around(by_left) and turns_around(by_right) { return none }

  // Rather than divide each width by its own count, this multiplies it by the other's.
  if widest(by_left, right_inputs) >= widest(by_right, left_inputs) { :left } else { :right }
}

fn signs_differ(a: Point, b: Point) -> Bool { a.bottom.sign() != b.bottom.sign() }

// How far the result moves between two corners. That's `gap` over a number of about this many bits.
type Edge { gap: Integer, bottom_bits: Size }

fn Edge.new(from: Point, to: Point) -> Edge {
  bottom_bits = from.bottom.magnitude.bit_length() + to.bottom.magnitude.bit_length()
  Edge { gap: from.gap_to(to), bottom_bits }
}

// Returns the base 2 logarithm of `scale` times the edge's length, to within 2.
fn Edge.bits(self, scale: Size) -> Int {
  gap = @gap.mul_int(scale)
  if gap.is_zero() { Int.min_value() } else { gap.magnitude.bit_length() - @bottom_bits }
}

fn widest(edges: [Edge; 2], scale: Size) -> Int { max(edges[0].bits(scale), edges[1].bits(scale)) }

// Returns true if the result rises along one edge and falls along the other.
fn turns_around(edges: [Edge; 2]) -> Bool { edges[0].gap.sign() * edges[1].gap.sign() < 0 }

// Checks that a node knows all that the terms read so far can tell it, and no more. The model is
// schoolbook interval arithmetic on those terms.
import /tests/support/fraction { Fraction }
import ./pattern { Pattern }

type Whole = Int where -2 <= it <= 2
type Term = Int where 1 <= it <= 3
type Terms = List<Term> where it.size <= 3

// An input's terms end with a 2, after the ones here.
type Expression =
  | constant(Whole)
  | input(Whole, Terms)
  | operation(Expression, Operator, Expression)

// The terms read are counted by the path to their input, such as "lr" for left and then right.
type Reads = Map<Text, Int>

type End = lowest | at(Fraction) | highest

// The ends are left out, unless they're equal.
type Known = undefined | doubtful | within(End, End)

fn whole(value: Int) -> Fraction { Fraction.whole(Integer.from_int(value)) }

fn End.sign(self) -> Int {
  match self {
    :lowest => -1
    :at(value) => value.top.sign()
    :highest => 1
  }
}

fn End.compare(self, other: End) -> Int {
  match (self, other) {
    (:at(a), :at(b)) => a.compare(b)
    (:at(_), _) => -other.sign()
    (_, :at(_)) => @sign()
    (_, _) => (@sign() - other.sign()).sign()
  }
}

fn End.add(self, other: End) -> End {
  :at(a) = self else return self
  :at(b) = other else return other
  :at(a.add(b))
}

fn End.mul(self, other: End) -> End {
  if (self, other) is (:at(a), :at(b)) { return :at(a.mul(b)) }
  [End.lowest, :at(whole(0)), :highest][@sign() * other.sign() + 1]
}

fn End.inverse(self, of_zero: End) -> End {
  :at(value) = self else return :at(whole(0))
  :at(value.inverse() else return of_zero)
}

fn product(a: [End], b: [End]) -> Known {
  var ends = a.flat_map(x => b.map(y => x.mul(y)))
  ends.sort_with((x, y) => x.compare(y) < 0)
  :within(ends[0], ends[ends.size - 1])
}

fn apply(left: Known, operator: Operator, right: Known) -> Known {
  if left is :undefined or right is :undefined { return :undefined }
  :within(c, d) = right else return :doubtful
  if operator is :div and c.sign() == 0 and d.sign() == 0 { return :undefined }
  :within(a, b) = left else return :doubtful
  minus_one = End.at(whole(-1))
  match operator {
    :add => :within(a.add(c), b.add(d))
    :sub => :within(a.add(d.mul(minus_one)), b.add(c.mul(minus_one)))
    :mul => product([a, b], [c, d])
    :div if c.sign() < 0 < d.sign() => :doubtful
    :div => product([a, b], [c.inverse(:highest), d.inverse(:lowest)])
  }
}

fn terms_of(first: Whole, rest: Terms) -> List<Int> {
  var terms: List<Int> = [first]
  for term in rest { terms.push(term) }
  terms + [2]
}

fn known(expression: Expression, reads: Reads, path: Str) -> Known {
  match expression {
    :constant(value) => :within(:at(whole(value)), :at(whole(value)))
    :input(first, rest) => {
      count = reads.get(path) else return :within(:lowest, :highest)
      all = terms_of(first, rest)
      var terms = all[..count].map(term => Integer.from_int(term))
      near = End.at(Fraction.from_terms(terms))
      if count == all.size { return :within(near, near) }

      terms[count - 1] = terms[count - 1].add_int(1)
      far = End.at(Fraction.from_terms(terms))
      if near.compare(far) < 0 { :within(near, far) } else { :within(far, near) }
    }
    :operation(left, operator, right) =>
      apply(known(left, reads, "{path}l"), operator, known(right, reads, "{path}r"))
  }
}

fn node_of(expression: Expression) -> Node {
  match expression {
    :constant(value) => Node.exact(Point.of(value, 1))
    :input(first, rest) =>
      Node.reading(:pattern(Frozen.of(Pattern.finite(terms_of(first, rest))), 0))
    :operation(left, operator, right) => Node.combine(node_of(left), operator, node_of(right))
  }
}

fn path_to_read(node: Node) -> Text {
  :operation(operation) = node.feed else return ""
  match operation.choice.operand {
    :left => "l{path_to_read(operation.left)}"
    :right => "r{path_to_read(operation.right)}"
  }
}

fn is_at(point: Point, end: End) -> Bool {
  :at(value) = end else return not point.is_finite() and point.top.sign() == end.sign()
  point.bottom.sign() > 0 and value.compare(Fraction { top: point.top, bottom: point.bottom }) == 0
}

fn agrees(range: Range, model: Known) -> Bool {
  match range {
    :doubtful => model is :doubtful
    :undefined => model is :undefined
    :exactly(point) => model is :within(a, b) and is_at(point, a) and is_at(point, b)
    :between(low, high) =>
      model is :within(a, b) and a.compare(b) < 0 and is_at(low, a) and is_at(high, b)
  }
}

fn agrees_after_every_read(expression: Expression) -> Bool {
  var node = node_of(expression), reads = Reads()
  while agrees(node.range, known(expression, reads, "")) {
    if node.range.is_final() { return true }
    reads.increment(path_to_read(node))
    node.read()
  }

  false
}

test "the range is just what the terms allow" (
  left: Expression,
  operator: Operator,
  right: Expression,
) {
  expect agrees_after_every_read(:operation(left, operator, right))
}

test "that holds of every small expression whose parts have no limits" {
  operator = each(Operator.all)
  (zero, one) = (Expression.constant(0), Expression.constant(1))
  (negative, positive) = (Expression.input(-1, [1]), Expression.input(0, [1]))
  parts = [zero, positive, :operation(one, :div, negative), :operation(one, :div, positive)]
  for a in parts {
    for b in parts {
      inner = Expression.operation(a, operator, b)
      for outer in Operator.all {
        for c in parts {
          expect agrees_after_every_read(:operation(inner, outer, c))
          expect agrees_after_every_read(:operation(c, outer, inner))
        }
      }
    }
  }
}

fn is_in_divisor(expression: Expression, path: Str) -> Bool {
  :operation(left, operator, right) = expression else return false
  if path.starts_with("l") { return is_in_divisor(left, path[1..]) }
  operator is :div or is_in_divisor(right, path[1..])
}

test "zero times a number reads only the inputs of its divisors" (
  left: Expression,
  operator: Operator,
  right: Expression,
) {
  (zero, number) = (Expression.constant(0), Expression.operation(left, operator, right))
  for product in [Expression.operation(zero, :mul, number), :operation(number, :mul, zero)] {
    var node = node_of(product)
    while not node.range.is_final() {
      expect is_in_divisor(product, path_to_read(node))
      node.read()
    }
  }
}

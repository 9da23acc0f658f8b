import ./node { Node }

type Top = Int where -36 <= it <= 36
type Bottom = Int where 1 <= it <= 36

fn reduced(top: Top, bottom: Bottom) -> Node {
  Node.exact(Point.of(top / top.gcd(bottom), bottom / top.gcd(bottom)))
}

test "exact operands in lowest terms give a result in lowest terms" (
  x: (Top, Bottom),
  y: (Top, Bottom),
) {
  for operator in Operator.all {
    range = Node.combine(reduced(x.0, x.1), operator, reduced(y.0, y.1)).range
    if operator is :div and y.0 == 0 {
      expect range is :undefined
    } else {
      expect range is :exactly(point)
        and point.top.magnitude.gcd(point.bottom.magnitude).to_u64() == 1
    }
  }
}

expect exact_result(Point.of(1, 6), :add, Point.of(1, 6)) == :exactly(Point.of(1, 3))

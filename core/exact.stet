// Arithmetic on two numbers that are known exactly. Gosper's method would give the same result, but
// it takes in an operand term by term, and a running total of ratios has thousands of terms.
import big { Nat }
import ./corners { Corners }
import ./form { Form, Operator }
import ./pair { Pair }
import ./point { Point }
import ./range { Range }

// The result is in lowest terms if the operands are, so a long run of operations stays short.
pub fn exact_result(x: Point, operator: Operator, y: Point) -> Range {
  claim result is :undefined or (result is :exactly(_) and result.is_valid())
  claim every a: Pair, b: Pair {
    if Range.exactly(x).holds(a) and Range.exactly(y).holds(b) {
      result.describes(operator.apply(a, b))
    }
  }

  corners = Corners.of(Form.of(operator), :exactly(x), :exactly(y)) else panic("both are known")
  range = corners.range()
  :exactly(value) = range else return range
  factor = common_factor(x, operator, y, value).to_integer()
  reduced = value.without_factor(factor)
  prove every same: Pair {
    if range.holds(same) { Range.exactly(reduced).holds(same) }
  } by {
    prove value.value().gap_to(same) == factor.value() * reduced.value().gap_to(same)
  }

  :exactly(reduced)
}

// Returns a common factor of `value`, which is the schoolbook result for x and y. It's the greatest
// if they're in lowest terms. A gcd of `value`'s own parts would be slow for a long running total,
// whereas each gcd here is quick as long as one operand is short.
fn common_factor(x: Point, operator: Operator, y: Point, value: Point) -> Nat {
  (a, b, c, d) = (x.top.magnitude, x.bottom.magnitude, y.top.magnitude, y.bottom.magnitude)
  match operator {
    // With g = gcd(b, d), a/b ± c/d is g × t over g² × (b/g) × (d/g), where t = a(d/g) ± c(b/g).
    // Neither b/g nor d/g shares a factor with t, so only g² can cancel. It takes the square, and
    // not just g, for 1/6 + 1/6 = 12/36 to lose its factor of 12.
    :add | :sub => value.top.magnitude.gcd(b.gcd(d).pow(2))

    // Each operand's top can only cancel with the other's bottom. A division turns c/d over first.
    :mul => a.gcd(d).mul(c.gcd(b))
    :div => a.gcd(c).mul(b.gcd(d))
  }
}

fn shown(numerator: Int, denominator: Int) -> Text { "{Ratio(numerator, denominator)}" }

test shown {
  6, 4                => "3/2"
  6, -4               => "-3/2"
  -6, -4              => "3/2"
  0, -7               => "0/1"
  Int.min_value(), -1 => "9223372036854775808/1"
}

expect Ratio(1, 0) fails DivisionByZero {}
expect Ratio(0, 0) fails DivisionByZero {}
expect Ratio(-1, 4).to_float() == -0.25

test "ratios compare by value" {
  (a, b, c, d) = (each(-3..=3), each(1..=4), each(-3..=3), each(1..=4))
  expect Ratio(a, b).compare(Ratio(-c, -d)) == (a * d - c * b).sign()
  expect (Ratio(a, b) == Ratio(-c, -d)) == (a * d == c * b)
}

fn shown(numerator: Int, denominator: Int) -> Text { "{Ratio(numerator, denominator)}" }

test shown {
  6, 4                => "3/2"
  6, -4               => "-3/2"
  -6, -4              => "3/2"
  0, -7               => "0/1"
  Int.min_value(), -1 => "9223372036854775808/1"
}

expect Ratio(1, 0) fails DivisionByZero {}
expect Ratio(0, 0) fails DivisionByZero {}
expect Ratio(-1, 4).to_float() == -0.25

test "a float is none only if the value is too large, however long its parts are" {
  long = Integer.from_int(10).pow(400)
  expect Ratio.from_big(long, Integer.from_int(3)).to_float() is none
  expect Ratio.from_big(long.add_int(1), long.mul_int(4)).to_float() == 0.25
}

test "ratios compare by value" {
  (a, b, c, d) = (each(-3..=3), each(1..=4), each(-3..=3), each(1..=4))
  expect Ratio(a, b).compare(Ratio(-c, -d)) == (a * d - c * b).sign()
  expect (Ratio(a, b) == Ratio(-c, -d)) == (a * d == c * b)
}

import confrac { Bounds, DivisionByZero, InvalidTerms, NegativeSquare, Ratio, Unsettled }

expect "{DivisionByZero {}}" == "division by zero"
expect "{NegativeSquare {}}" == "a negative number has no square root"
expect "{InvalidTerms.no_terms}" == "a continued fraction needs at least one term"
expect "{InvalidTerms.empty_cycle}" == "a cycle needs at least one term"
expect "{InvalidTerms.not_positive(2)}" == "term 2 is below 1, and only the whole part may be"
expect "{InvalidTerms.shrinking(0)}" == "item 0 of the cycle has a negative step"

test "an unsettled search shows its bounds" {
  bounds = Bounds.between(Ratio(1, 3), Ratio(2, 3))
  expect "{Unsettled { bounds }}" == "the work limit was reached with the value between 1/3 and 2/3"
  expect "{Unsettled { bounds: :unbounded }}"
    == "the work limit was reached with the value unbounded"
}

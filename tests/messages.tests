import confrac {
  Bounds, DivisionByZero, InvalidPlaces, InvalidRequest, InvalidTerms, NegativeSquare, Ratio,
  Unsettled,
}

expect "{DivisionByZero {}}" == "division by zero"
expect "{NegativeSquare {}}" == "a negative number has no square root"
expect "{InvalidTerms.no_terms}" == "a continued fraction needs at least one term"
expect "{InvalidTerms.empty_cycle}" == "a cycle needs at least one term"
expect "{InvalidTerms.not_positive(2)}" == "term 2 is below 1, and only the whole part may be"
expect "{InvalidTerms.shrinking(0)}" == "item 0 of the cycle has a negative step"
expect "{InvalidRequest.stage_count(4)}" == "a train has 1 to 3 stages, not 4"
expect "{InvalidRequest.tooth_count(-20)}" == "a gear has 1 to 1000 teeth, not -20"
expect "{InvalidRequest.reversed_range}" == "the range's least is above its most"
expect "{InvalidRequest.too_many_sizes}" == "a range has at most 256 sizes"
expect "{InvalidRequest.too_many_gears}" == "a box has at most 50 gears"
expect "{InvalidRequest.too_few_gears}" == "a box needs two gears for each stage"
expect "{InvalidPlaces { places: -1 }}" == "a decimal has 0 to 1000 places, not -1"

test "an unsettled search shows its bounds" {
  bounds = Bounds.between(Ratio(1, 3), Ratio(2, 3))
  expect "{Unsettled { bounds }}" == "the work limit was reached with the value between 1/3 and 2/3"
  expect "{Unsettled { bounds: :unbounded }}"
    == "the work limit was reached with the value unbounded"
}

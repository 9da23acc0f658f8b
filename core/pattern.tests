fn first_terms(pattern: Pattern) -> Text {
  List.filled_by(8, position => pattern.term(position)).filter_map(term => "{try term}").join(" ")
}

fn finite(terms: [Int]) -> Text { first_terms(Pattern.finite(terms)) }

test finite {
  [1]                  => "1"
  [-2, 3]              => "-2 3"
  [0, 1]               => "1"
  [4, 1, 1]            => "4 2"
  [Int.max_value(), 1] => "9223372036854775808"
}

test "each place in a cycle grows by its own step" {
  one = Progression { first: 1 }
  e = Pattern.endless([2], [one, Progression { first: 2, step: 2 }, one])
  expect first_terms(e) == "2 1 2 1 1 4 1 1"
}

test "a cycle may begin with the whole part" {
  counting = Pattern.endless([], [Progression { first: 0, step: 1 }])
  expect first_terms(counting) == "0 1 2 3 4 5 6 7"
}

test "terms that make no continued fraction are refused" {
  expect Pattern.finite([]) fails :no_terms
  expect Pattern.finite([1, 2, 0]) fails :not_positive(2)
  expect Pattern.finite([1, 0, 1]) fails :not_positive(1)
  expect Pattern.endless([1], []) fails :empty_cycle
  expect Pattern.endless([1], [Progression { first: -1, step: 5 }]) fails :not_positive(1)
  expect Pattern.endless([1], [Progression { first: 9, step: -1 }]) fails :shrinking(0)

  zero_comes_back = [Progression { first: 0 }, Progression { first: 3 }]
  expect Pattern.endless([], zero_comes_back) fails :not_positive(2)
}

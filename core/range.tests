fn between(low: (Int, Int), high: (Int, Int)) -> Range {
  :between(Point.of(low.0, low.1), Point.of(high.0, high.1))
}

fn certain_terms(take range: Range) -> List<Int?> {
  var terms = List<Int?>()
  while range.take_term() is some(term) { terms.push(term.to_int()) }
  terms
}

test certain_terms {
  :doubtful                    => []
  :exactly(Point.of(415, 93))  => [4, 2, 6, 7]
  :exactly(Point.of(-14, 6))   => [-3, 1, 2]
  between((1, 1), (2, 1))      => [1]
  between((-1, 1), (0, 1))     => [-1]
  between((99, 50), (101, 50)) => []
  between((1, 1), (1, 0))      => []
  between((7, 5), (10, 7))     => [1, 2, 2]
}

test "a range ends with an exact value's last term, and not before" {
  var range = Range.exactly(Point.of(6, 4))
  _ = range.take_term()
  expect not range.has_ended()
  _ = range.take_term()
  expect range.has_ended()
}

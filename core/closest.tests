fn in_sixtieths(low: Int, high: Int) -> Point? {
  closest_between(Point.of(low, 60), Point.of(high, 60), Limits { top: none, bottom: 5 })
}

// 2/5 ties with 1/3 at 22/60, and with 1/2 at 27/60. It loses both ties.
test in_sixtieths {
  22, 27   => Point.of(2, 5)
  -27, -22 => Point.of(-2, 5)
  21, 27   => none
  22, 28   => none
}

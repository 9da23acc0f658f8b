fn in_sixtieths(low: Int, high: Int) -> Text? {
  var search = Search.new(:range(2, 3), 1)
  best = try search.closest_between(Point.of(low, 60), Point.of(high, 60))
  "{best.gears()}"
}

// The ratios are 2/3, 2/2 and 3/2, which tie at 50/60 and 75/60.
test in_sixtieths {
  50, 75   => "[2, 2]"
  49, 75   => none
  50, 76   => none
  75, 6000 => "[3, 2]"
  -600, 50 => "[2, 3]"
  0, 6000  => none
}

type Sixtieths = Int where -10 <= it <= 200

test "what a search was asked before doesn't change its answer" (values: List<Sixtieths>) {
  fresh = Search.new(:box([2, 3, 3, 4, 5]), 2)
  var used = copy fresh
  for sixtieths in values {
    var unused = copy fresh
    expect used.closest(Point.of(sixtieths, 60)) == unused.closest(Point.of(sixtieths, 60))
  }
}

import ./form { Operator }
import ./helpers { between, corners, exactly }

fn range_of(left: Range, operator: Operator, right: Range) -> Range {
  corners(left, operator, right).range()
}

test range_of {
  between(1, 2), :add, between(10, 20) => between(11, 22)
  between(1, 2), :sub, between(10, 20) => between(-19, -8)
  between(-2, 3), :mul, between(-5, 4) => between(-15, 12)
  between(1, 2), :mul, exactly(0)      => exactly(0)
  between(4, 6), :div, between(-2, -1) => :between(Point.of(-6, 1), Point.of(-4, 2))
  between(1, 2), :div, between(0, 1)   => :between(Point.of(1, 1), Point.of(1, 0))
  between(1, 2), :div, between(-1, 1)  => :doubtful
  exactly(0), :div, between(-1, 1)     => :doubtful
  between(1, 2), :div, exactly(0)      => :undefined
  exactly(0), :div, exactly(0)         => :undefined
}

fn above(low: Int) -> Range { :between(Point.of(low, 1), Point.infinity()) }

test "a range with no limit still has a value" {
  anywhere = Range.anywhere()
  expect range_of(anywhere, each(:add, :sub, :mul), anywhere) == anywhere
  expect range_of(anywhere, :div, anywhere) == :doubtful
  expect range_of(anywhere, :div, exactly(0)) == :undefined
  expect range_of(anywhere, :mul, exactly(0)) == exactly(0)
  expect range_of(above(1), :add, above(2)) == above(3)
  expect range_of(exactly(1), :div, between(-1, 0)) == :between(Point.of(-1, 0), Point.of(-1, 1))
}

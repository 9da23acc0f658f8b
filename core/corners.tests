import ./form { Operator }

fn between(low: Int, high: Int) -> Range { :between(Point.of(low, 1), Point.of(high, 1)) }

fn exactly(value: Int) -> Range { :exactly(Point.of(value, 1)) }

fn corners(left: Range, operator: Operator, right: Range) -> Corners {
  Corners.of(Form.of(operator), left, right) else panic("both ranges are known")
}

fn range_of(left: Range, operator: Operator, right: Range) -> Range {
  corners(left, operator, right).range()
}

test range_of {
  between(1, 2), :add, between(10, 20) => between(11, 22)
  between(1, 2), :sub, between(10, 20) => between(-19, -8)
  between(-2, 3), :mul, between(-5, 4) => between(-15, 12)
  between(1, 2), :mul, exactly(0)      => exactly(0)
  between(4, 6), :div, between(-2, -1) => :between(Point.of(-6, 1), Point.of(-4, 2))
  between(1, 2), :div, between(0, 1)   => :between(Point.of(1, 1), Point.of(1, 0))
  between(1, 2), :div, between(-1, 1)  => :doubtful
  exactly(0), :div, between(-1, 1)     => :doubtful
  between(1, 2), :div, exactly(0)      => :undefined
  exactly(0), :div, exactly(0)         => :undefined
}

fn above(low: Int) -> Range { :between(Point.of(low, 1), Point.infinity()) }

test "a range with no limit still has a value" {
  anywhere = Range.anywhere()
  expect range_of(anywhere, each(:add, :sub, :mul), anywhere) == anywhere
  expect range_of(anywhere, :div, anywhere) == :doubtful
  expect range_of(anywhere, :div, exactly(0)) == :undefined
  expect range_of(anywhere, :mul, exactly(0)) == exactly(0)
  expect range_of(above(1), :add, above(2)) == above(3)
  expect range_of(exactly(1), :div, between(-1, 0)) == :between(Point.of(-1, 0), Point.of(-1, 1))
}

fn side_to_read(left: Range, operator: Operator, right: Range) -> Need {
  corners(left, operator, right).need(1, 1)
}

test side_to_read {
  between(0, 100), :add, between(0, 1)     => :left
  between(0, 1), :add, between(0, 100)     => :right
  between(1, 2), :mul, between(100, 102)   => :left
  exactly(5), :mul, between(1, 2)          => :right
  between(1, 2), :div, exactly(5)          => :left
  between(1, 2), :add, Range.anywhere()    => :right
  between(-100, 100), :div, between(-1, 1) => :right
  between(-9, 9), :mul, between(-1, 2)     => :both
  between(-9, 9), :mul, between(10, 11)    => :left
  between(-9, 9), :add, between(-1, 2)     => :left
}

test "an operand's width is shared among its inputs" {
  sum = corners(between(0, 16), :add, between(0, 1))
  expect sum.need(left_inputs: 4, right_inputs: 1) == :left
  expect sum.need(left_inputs: 64, right_inputs: 1) == :right
  expect sum.need(left_inputs: 64, right_inputs: 64) == :left
}

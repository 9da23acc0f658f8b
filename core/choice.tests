import ./helpers { between, corners, exactly }

fn operand_to_read(left: Range, operator: Operator, right: Range) -> Operand? {
  less_certain(corners(left, operator, right), 1, 1)
}

test operand_to_read {
  between(0, 100), :add, between(0, 1)     => :left
  between(0, 1), :add, between(0, 100)     => :right
  between(1, 2), :mul, between(100, 102)   => :left
  exactly(5), :mul, between(1, 2)          => :right
  between(1, 2), :div, exactly(5)          => :left
  between(1, 2), :add, Range.anywhere()    => :right
  between(-100, 100), :div, between(-1, 1) => :right
  between(-9, 9), :mul, between(-1, 2)     => none
  between(-9, 9), :mul, between(10, 11)    => :left
  between(-9, 9), :add, between(-1, 2)     => :left
}

test "an operand's width is shared among its inputs" {
  sum = corners(between(0, 16), :add, between(0, 1))
  expect less_certain(sum, left_inputs: 4, right_inputs: 1) == :left
  expect less_certain(sum, left_inputs: 64, right_inputs: 1) == :right
  expect less_certain(sum, left_inputs: 64, right_inputs: 64) == :left
}

test "each operand has as many turns as it has inputs" {
  var choice = Choice {}
  for operand in [Operand.left, :left, :right, :left, :left, :right] {
    choice = choice.take_turn(left_inputs: 2, inputs: 3)
    expect choice.operand == operand
  }
}

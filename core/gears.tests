fn box_of(count: Size) -> Gears { :box(List.filled(count, 20)) }

test "a train has 1 to 3 stages" {
  expect Gears.range(12, 127).check(each(1, 2, 3)) succeeds
  stages = each(Int.min_value(), 0, 4, Int.max_value())
  expect Gears.range(12, 127).check(stages) fails :stage_count(given) and given == stages
}

test "a gear has 1 to 1,000 teeth" {
  expect Gears.box([1, 1000]).check(1) succeeds
  expect Gears.box([20, 1001]).check(1) fails :tooth_count(1001)
  expect Gears.box([20, 0, 30]).check(1) fails :tooth_count(0)
  expect Gears.range(0, 20).check(1) fails :tooth_count(0)
  expect Gears.range(900, 1001).check(1) fails :tooth_count(1001)
  expect Gears.range(Int.min_value(), Int.max_value()).check(1) fails :tooth_count(_)
}

test "a range has 1 to 256 sizes" {
  expect Gears.range(20, 20).check(3) succeeds
  expect Gears.range(1, 256).check(3) succeeds
  expect Gears.range(21, 20).check(3) fails :reversed_range
  expect Gears.range(1, 257).check(3) fails :too_many_sizes
}

test "a box has at most 50 gears, and at least two for each stage" {
  stages = each(1, 2, 3)
  expect box_of(each(2 * stages, 50)).check(stages) succeeds
  expect box_of(each(0, 2 * stages - 1)).check(stages) fails :too_few_gears
  expect box_of(51).check(stages) fails :too_many_gears
}

test "the stages are checked first, and then the tooth counts" {
  expect Gears.box([0]).check(4) fails :stage_count(4)
  expect Gears.box([0]).check(1) fails :tooth_count(0)
  expect Gears.range(20, 0).check(1) fails :tooth_count(0)
}

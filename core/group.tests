fn listed(gears: Gears, stages: Int) -> Text {
  all_groups(gears, stages).map(group => group.gears().map(teeth => "{teeth}").join("x")).join(" ")
}

test listed {
  :range(998, 1000), 1  => "998 999 1000"
  :range(1, 2), 3       => "1x1x1 1x1x2 1x2x2 2x2x2"
  :box([4, 2, 3]), 2    => "2x3 2x4 3x4"
  :box([3, 2, 3, 3]), 3 => "2x3x3 3x3x3"
  :box([6, 1, 3, 2]), 2 => "1x2 1x3 2x3 1x6 2x6 3x6"
}

test "groups with the same product and total are in the order of their gears" {
  expect listed(:range(1, 9), 3).contains("2x3x6 1x6x6 2x2x9 1x4x9")
}

test "the largest gears have the largest product" {
  expect all_groups(:range(1000, 1000), 3).map(group => Int(group.product)) == [max_product]
}

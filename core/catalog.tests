import big { Integer }

fn shown(pairing: Pairing?) -> Text {
  if pairing is some(found) { "{found.drivers.gears()}/{found.driven.gears()}" } else { "none" }
}

fn around(gears: Gears, stages: Int, value: Point) -> Text {
  neighbors = Catalog.new(gears, stages).neighbors(value)
  "{shown(neighbors.below)} {shown(neighbors.above)}"
}

test around {
  :range(2, 3), 1, Point.of(5, 4)           => "[2]/[2] [3]/[2]"
  :range(2, 3), 1, Point.of(1, 1)           => "[2]/[2] [3]/[2]"
  :range(2, 3), 1, Point.of(3, 2)           => "[3]/[2] none"
  :range(2, 3), 1, Point.of(0, 1)           => "none [2]/[3]"
  :range(2, 3), 1, Point.of(-7, 1)          => "none [2]/[3]"
  :box([40, 20, 30]), 1, Point.of(1, 1)     => "[30]/[40] [40]/[30]"
  :box([60, 40, 30, 20]), 2, Point.of(1, 1) => "[20, 60]/[30, 40] [30, 60]/[20, 40]"
}

// Returns 3/2 + nudge/2^201.
fn near_three_halves(nudge: Int) -> Point {
  Point { top: Integer.from_int(3).shl(200).add_int(nudge), bottom: Integer.from_int(2).shl(200) }
}

test "a value is on the right side of a ratio that's too near it for an Int to tell" {
  expect around(:range(2, 4), 1, near_three_halves(-1)) == "[4]/[3] [3]/[2]"
  expect around(:range(2, 4), 1, near_three_halves(1)) == "[3]/[2] [4]/[2]"
}

fn closest_train(gears: Gears, top: Int, bottom: Int) -> Text {
  value = Point.of(top, bottom)
  shown(Catalog.new(gears, 1).neighbors(value).closest(value))
}

// The ties go to the fewest teeth, on either side, and then to the smaller ratio.
test closest_train {
  :range(2, 3), 13, 10   => "[3]/[2]"
  :range(2, 3), 5, 4     => "[2]/[2]"
  :range(2, 3), 5, 6     => "[2]/[2]"
  :box([30, 20]), 13, 12 => "[20]/[30]"
  :range(2, 3), 1000, 1  => "[3]/[2]"
  :range(2, 3), -1, 1    => "[2]/[3]"
}

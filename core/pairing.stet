// A train as the search sees it, and how two of them compare.
import ./closest { Limits, closest, is_closer }
import ./group { Group, max_product }
import ./point { Point }

pub data Pairing { drivers: Group, driven: Group }

// Returns the train's ratio, which isn't reduced.
pub fn Pairing.point(self) -> Point { Point.of(@drivers.product, @driven.product) }

pub fn Pairing.gears(self) -> List<Int> { @drivers.gears() + @driven.gears() }

fn Pairing.total_teeth(self) -> Int { @drivers.total_teeth() + @driven.total_teeth() }

// Positive if the other's ratio is larger.
fn Pairing.gap_to(self, other: Pairing) -> Int {
  Int(other.drivers.product) * @driven.product - Int(@drivers.product) * other.driven.product
}

fn Pairing.wins_tie(self, other: Pairing) -> Bool {
  if @total_teeth() != other.total_teeth() { return @total_teeth() < other.total_teeth() }
  if @gap_to(other) != 0 { return @gap_to(other) > 0 }
  if @drivers != other.drivers { return @drivers.gear_order() < other.drivers.gear_order() }
  @driven.gear_order() < other.driven.gear_order()
}

pub fn Pairing.beats(self, other: Pairing, value: Point) -> Bool {
  is_closer(@point(), other.point(), value)
    or (@wins_tie(other) and not is_closer(other.point(), @point(), value))
}

// Where a train's ratio is from the value. One that's equal to it counts as below.
pub type Side = below | above

// Pairs the groups so that a larger mate takes the ratio farther out on this side.
pub fn Side.pair(self, fixed: Group, mate: Group) -> Pairing {
  match self {
    :below => Pairing { drivers: fixed, driven: mate }
    :above => Pairing { drivers: mate, driven: fixed }
  }
}

// Returns true if `a` beats `b` for every value that they're both on this side of.
pub fn Side.prefers(self, a: Pairing, b: Pairing) -> Bool {
  gap = a.gap_to(b)
  if gap == 0 { a.wins_tie(b) } else { (gap > 0) == (self is :above) }
}

type Part = Int where 0 <= it <= max_product

// A small fraction that stands in for a value of any size, so that the search can work in Ints. No
// train's ratio is between the two, and `side` is the side of the value that the fraction is on.
pub type Cut { top: Part, bottom: Part, side: Side }

pub fn Cut.at(value: Point) -> Cut {
  if value.top.negative { return Cut { top: 0, bottom: 1, side: :above } }

  near = closest(value, Limits { top: max_product, bottom: max_product })
  Cut {
    top: near.top.to_int() else panic("it's within the limits"),
    bottom: near.bottom.to_int() else panic("it's within the limits"),
    side: if near.gap_to(value).sign() >= 0 { :below } else { :above },
  }
}

pub fn Cut.side_of(self, pairing: Pairing) -> Side {
  gap = pairing.drivers.product * @bottom - @top * pairing.driven.product
  if gap == 0 { @side } else if gap < 0 { :below } else { :above }
}

// A train as the search sees it, and how two of them compare.
part proofs/pairing

import ./closest { closest, is_closer }
import ./gears { Gears }
import ./group { Group, max_product }
import ./limits { Limits }
import ./pair { Pair }
import ./point { Point }

pub data Pairing { drivers: Group, driven: Group }

pub spec fn Pairing.value(self) -> Pair { Pair { top: @drivers.product, bottom: @driven.product } }

pub spec fn Pairing.fits(self, gears: Gears, stages: Int) -> Bool {
  opaque
  @drivers.size() == stages
    and @driven.size() == stages
    and gears.supply(@drivers.listed() + @driven.listed())
}

pub spec fn Pairing.is_better(self, other: Pairing, value: Pair) -> Bool {
  @value().is_closer(other.value(), value)
    or (@wins_tie(other) and not other.value().is_closer(@value(), value))
}

// Returns the train's ratio, which isn't reduced.
pub fn Pairing.point(self) -> Point {
  claim result.value() == @value()

  Point.of(@drivers.product, @driven.product)
}

pub fn Pairing.gears(self) -> List<Int> { @drivers.gears() + @driven.gears() }

fn Pairing.total_teeth(self) -> Int { @drivers.total_teeth() + @driven.total_teeth() }

// Positive if the other's ratio is larger.
fn Pairing.gap_to(self, other: Pairing) -> Int {
  Int(other.drivers.product) * @driven.product - Int(@drivers.product) * other.driven.product
}

pub fn Pairing.wins_tie(self, other: Pairing) -> Bool {
  if @total_teeth() != other.total_teeth() { return @total_teeth() < other.total_teeth() }
  if @gap_to(other) != 0 { return @gap_to(other) > 0 }
  if @drivers != other.drivers { return @drivers.gear_order() < other.drivers.gear_order() }
  @driven.gear_order() < other.driven.gear_order()
}

pub fn Pairing.beats(self, other: Pairing, value: Point) -> Bool {
  claim result == @is_better(other, value.value())

  is_closer(@point(), other.point(), value)
    or (@wins_tie(other) and not is_closer(other.point(), @point(), value))
}

// Where a train's ratio is from the value. One that's equal to it counts as below.
pub type Side = below | above

// Pairs the groups so that a larger mate takes the ratio farther out on this side.
pub fn Side.pair(self, fixed: Group, mate: Group) -> Pairing {
  match self {
    :below => Pairing { drivers: fixed, driven: mate }
    :above => Pairing { drivers: mate, driven: fixed }
  }
}

// Returns true if `a` beats `b` for every value that they're both on this side of.
pub fn Side.prefers(self, a: Pairing, b: Pairing) -> Bool {
  gap = a.gap_to(b)
  if gap == 0 { a.wins_tie(b) } else { (gap > 0) == (self is :above) }
}

// There's a leader, and this side doesn't prefer the other train to it.
pub spec fn Side.ranks_first(self, leader: Pairing?, other: Pairing) -> Bool {
  leader is some(best) and not @prefers(other, best)
}

type Part = Int where 0 <= it <= max_product

// A small fraction that stands in for a value of any size, so that the search can work in Ints. No
// train's ratio is between the two, and `side` is the side of the value that the fraction is on.
pub type Cut { top: Part, bottom: Part, side: Side }

pub fn Cut.at(value: Point) -> Cut {
  proved require value.value().bottom > 0
  claim every pairing: Pairing {
    (result.side_of(pairing) == :below) == (pairing.value().gap_to(value.value()) >= 0)
  }

  if value.top.negative { return Cut { top: 0, bottom: 1, side: :above } }

  near = closest(value, Limits { top: max_product, bottom: max_product })
  prove every pairing: Pairing { keeps_side(near.value(), pairing.value(), value.value()) } by {
    prove not pairing.value().is_closer(near.value(), value.value())
    nothing_is_between(near.value(), pairing.value(), value.value())
  }

  Cut {
    top: near.top.to_int() else panic("it's within the limits"),
    bottom: near.bottom.to_int() else panic("it's within the limits"),
    side: if near.gap_to(value).sign() >= 0 { :below } else { :above },
  }
}

pub fn Cut.side_of(self, pairing: Pairing) -> Side {
  gap = pairing.drivers.product * @bottom - @top * pairing.driven.product
  if gap == 0 { @side } else if gap < 0 { :below } else { :above }
}

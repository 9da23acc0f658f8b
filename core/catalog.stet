// Finds the trains that are nearest a value, without trying every one.
import ./gears { Gears }
import ./group { Group, all_groups }
import ./pairing { Cut, Pairing, Side }
import ./point { Point }

// Every train that can be built is a pair of these groups.
pub type Catalog { gears: Gears, groups: List<Group> }

// The best trains on each side of a value. One is none if the value is out of reach that way.
pub data Neighbors { below: Pairing?, above: Pairing? }

pub fn Catalog.new(take gears: Gears, stages: Int) -> Catalog {
  Catalog { groups: all_groups(gears, stages), gears }
}

pub fn Catalog.neighbors(self, value: Point) -> Neighbors {
  cut = Cut.at(value)
  Neighbors { below: @nearest(cut, :below), above: @nearest(cut, :above) }
}

// Tries each group with its best mate, which is the first that puts the ratio on this side and that
// there are still gears for. A larger group needs a larger mate, so one pass finds them all.
fn Catalog.nearest(self, cut: Cut, side: Side) -> Pairing? {
  var best: Pairing? = none
  var start = 0
  for fixed in @groups {
    while start < @groups.size and cut.side_of(side.pair(fixed, @groups[start])) != side {
      start += 1
    }

    for mate in @groups[start..] {
      candidate = side.pair(fixed, mate)
      if best is some(leader) and not side.prefers(candidate, leader) { break }
      if @gears.can_supply(candidate.gears()) {
        best = candidate
        break
      }
    }
  }

  best
}

pub fn Neighbors.surround(self, value: Point) -> Bool {
  if @below is some(below) and below.point().gap_to(value).sign() < 0 { return false }
  if @above is some(above) and above.point().gap_to(value).sign() > 0 { return false }
  true
}

pub fn Neighbors.closest(self, value: Point) -> Pairing {
  below = @below else return (@above else panic("a request that's allowed has a train"))
  if @above is some(above) and above.beats(below, value) { above } else { below }
}

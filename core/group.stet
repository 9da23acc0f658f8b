// One side of a train: all its drivers, or all its driven gears.
import ./gears { Gears, max_teeth }

// A gear's teeth, or 0 for a place that a train with fewer stages doesn't use.
type Place = u16 where it <= max_teeth

pub const max_product = max_teeth * max_teeth * max_teeth

type Product = u32 where 1 <= it <= max_product

// A search keeps millions of these, so it isn't a list.
pub type Group { low: Place, middle: Place, high: Place, pub readonly product: Product }
  claim @low <= @middle <= @high
  claim @product == max(@low, 1) * max(@middle, 1) * @high

fn Group.new(low: Place, middle: Place, high: Place) -> Group {
  proved require low <= middle <= high and high >= 1

  Group { low, middle, high, product: u32(max(low, 1)) * max(middle, 1) * high }
}

// Returns the teeth of each gear, in rising order.
pub fn Group.gears(self) -> List<Int> {
  if @middle == 0 { [@high] } else if @low == 0 { [@middle, @high] } else { [@low, @middle, @high] }
}

pub fn Group.total_teeth(self) -> Int { Int(@low) + @middle + @high }

// Orders groups of the same size by the first gear that differs.
pub fn Group.gear_order(self) -> Int { (Int(@low) * 1024 + @middle) * 1024 + @high }

// Orders groups by their products, and then as a tie does. The total settles the last gear.
fn Group.sort_key(self) -> Int {
  ((Int(@product) * 4096 + @total_teeth()) * 1024 + @low) * 1024 + @middle
}

// Returns each group that the gears allow for one side of a train, in the order of `sort_key`.
pub fn all_groups(gears: Gears, stages: Int) -> List<Group> {
  sizes = sizes_of(gears)
  unused: List<Place> = [0]
  var groups = List<Group>()
  for low in if stages >= 3 { sizes } else { unused } {
    for middle in if stages >= 2 { sizes } else { unused } {
      if middle < low { continue }
      for high in sizes {
        if high < middle { continue }
        group = Group.new(low, middle, high)
        if gears.can_supply(group.gears()) { groups.push(group) }
      }
    }
  }

  groups.sort_by_int(group => group.sort_key())
  groups
}

fn sizes_of(gears: Gears) -> List<Place> {
  var sizes = List<Place>()
  for teeth in 1..=max_teeth {
    if gears.can_supply([teeth]) { sizes.push(u16(teeth)) }
  }

  sizes
}

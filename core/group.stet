// One side of a train: all its drivers, or all its driven gears.
import ./gears { Gears, max_teeth }

// A gear's teeth, or 0 for a place that a train with fewer stages doesn't use.
type Place = u16 where it <= max_teeth

pub const max_product = max_teeth * max_teeth * max_teeth

type Product = u32 where 1 <= it <= max_product

// A search keeps millions of these, so it isn't a list.
pub type Group { low: Place, middle: Place, high: Place, pub readonly product: Product }
  claim @low <= @middle <= @high
  claim @product == max(@low, 1) * max(@middle, 1) * @high

pub spec fn Group.size(self) -> Int {
  if @middle == 0 { 1 } else if @low == 0 { 2 } else { 3 }
}

pub spec fn Group.listed(self) -> [Int] { [Int(@low), Int(@middle), Int(@high)][3 - @size()..] }

// One side of a train could use this group, if the other side left it the gears.
pub spec fn Group.fits(self, gears: Gears, stages: Int) -> Bool {
  opaque
  @size() == stages and gears.supply(@listed())
}

// The group has a smaller product than the other, or the same one and wouldn't lose a tie to it.
pub spec fn Group.is_no_later(self, other: Group) -> Bool {
  (@product, @total_teeth(), @gear_order())
    <= (other.product, other.total_teeth(), other.gear_order())
}

pub spec fn are_in_order(groups: [Group]) -> Bool {
  every later in 0..groups.size {
    every earlier in 0..=later { groups[earlier].is_no_later(groups[later]) }
  }
}

// The groups all have this many gears, and none that fits is missing.
pub spec fn are_complete(groups: [Group], gears: Gears, stages: Int) -> Bool {
  (every group in groups { group.size() == stages }) and every group: Group {
    if group.fits(gears, stages) { groups.has(group) }
  }
}

fn Group.new(low: Place, middle: Place, high: Place) -> Group {
  proved require low <= middle <= high and high >= 1

  Group { low, middle, high, product: u32(max(low, 1)) * max(middle, 1) * high }
}

// Returns the teeth of each gear, in rising order.
pub fn Group.gears(self) -> List<Int> {
  claim result == @listed()

  if @middle == 0 { [@high] } else if @low == 0 { [@middle, @high] } else { [@low, @middle, @high] }
}

pub fn Group.total_teeth(self) -> Int { Int(@low) + @middle + @high }

// Orders groups of the same size by the first gear that differs.
pub fn Group.gear_order(self) -> Int { (Int(@low) * 1024 + @middle) * 1024 + @high }

// Orders groups by their products, and then as a tie does. The total settles the last gear.
fn Group.sort_key(self) -> Int {
  ((Int(@product) * 4096 + @total_teeth()) * 1024 + @low) * 1024 + @middle
}

// Returns each group that the gears allow for one side of a train, in the order of `sort_key`.
pub fn all_groups(gears: Gears, stages: Int) -> List<Group> {
  proved require 1 <= stages <= 3
  claim are_complete(result, gears, stages) and are_in_order(result)

  var groups = unsorted_groups(gears, stages)
  groups.sort_by_int(group => group.sort_key())
  groups
}

fn unsorted_groups(gears: Gears, stages: Int) -> List<Group> {
  proved require 1 <= stages <= 3
  claim are_complete(result, gears, stages)

  highs = sizes_of(gears)
  unused: List<Place> = [0]
  middles = if stages >= 2 { highs } else { unused }
  lows = if stages >= 3 { highs } else { unused }
  prove every group: Group {
    if group.fits(gears, stages) {
      lows.has(group.low) and middles.has(group.middle) and highs.has(group.high)
    }
  }

  var groups = List<Group>()
  for i, low in lows {
    invariant every group in groups { group.size() == stages }
    invariant every group: Group {
      if group.fits(gears, stages) { groups.has(group) or lows[i..].has(group.low) }
    }

    for j, middle in middles {
      invariant every group in groups { group.size() == stages }
      invariant every group: Group {
        if group.fits(gears, stages) {
          groups.has(group)
            or lows[i + 1..].has(group.low)
            or (group.low == low and middles[j..].has(group.middle))
        }
      }

      if middle >= low { add_groups(edit groups, gears, stages, low, middle, highs) }
    }
  }

  groups
}

fn add_groups(
  edit groups: List<Group>,
  gears: Gears,
  stages: Int,
  low: Place,
  middle: Place,
  highs: [Place],
) {
  proved require low <= middle and every high in highs { high >= 1 }
  claim every group in old groups { groups.has(group) }
  claim every group in groups {
    (old groups).has(group) or (group.low == low and group.middle == middle)
  }

  claim every group: Group {
    if group.fits(gears, stages)
        and group.low == low
        and group.middle == middle
        and highs.has(group.high) {
      groups.has(group)
    }
  }

  for high in highs {
    if high < middle { continue }
    next = Group.new(low, middle, high)
    if gears.can_supply(next.gears()) { groups.push(next) }
  }
}

fn sizes_of(gears: Gears) -> List<Place> {
  claim every teeth in result { teeth >= 1 }
  claim every teeth: Place {
    if teeth >= 1 and gears.supply([teeth]) { result.has(teeth) }
  }

  var sizes = List<Place>()
  for teeth in 1..=max_teeth {
    if gears.can_supply([teeth]) { sizes.push(u16(teeth)) }
  }

  sizes
}

pub proof fn has_group(gears: [Int]) {
  require 1 <= gears.size <= 3, every teeth in gears { 1 <= teeth <= max_teeth }
  require every at in 1..gears.size { gears[at - 1] <= gears[at] }
  claim any group: Group { group.listed() == gears }

  low = if gears.size >= 3 { gears[gears.size - 3] } else { 0 }
  middle = if gears.size >= 2 { gears[gears.size - 2] } else { 0 }
  prove Group.new(u16(low), u16(middle), u16(gears[gears.size - 1])).listed() == gears
}

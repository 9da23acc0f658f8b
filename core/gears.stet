// The gears that a train may be built from.

pub const max_stages = 3
pub const max_teeth = 1_000
const max_range_sizes = 256
const max_box_gears = 50

// A range has the least and the most teeth, and any number of each size. A box lists each gear.
pub type Gears = range(Int, Int) | box(List<Int>)

// The first two hold the number that's out of range.
pub type InvalidRequest =
  | stage_count(Int)
  | tooth_count(Int)
  | reversed_range
  | too_many_sizes
  | too_many_gears
  | too_few_gears

pub InvalidRequest is Shown {
  fn text(self) -> Text {
    match self {
      :stage_count(stages) => "a train has 1 to {max_stages} stages, not {stages}"
      :tooth_count(teeth) => "a gear has 1 to {max_teeth} teeth, not {teeth}"
      :reversed_range => "the range's least is above its most"
      :too_many_sizes => "a range has at most {max_range_sizes} sizes"
      :too_many_gears => "a box has at most {max_box_gears} gears"
      :too_few_gears => "a box needs two gears for each stage"
    }
  }
}

pub spec fn Gears.are_valid_for(self, stages: Int) -> Bool {
  1 <= stages <= 3 and match self {
    :range(least, most) => 1 <= least <= most <= 1_000 and most - least + 1 <= 256
    :box(gears) => 2 * stages <= gears.size <= 50 and every teeth in gears { 1 <= teeth <= 1_000 }
  }
}

pub fn Gears.check(self, stages: Int) fails InvalidRequest {
  claim succeeds == @are_valid_for(stages)
  claim never panics

  if stages < 1 or stages > max_stages { fail :stage_count(stages) }
  match self {
    :range(least, most) => {
      check_teeth([least, most])
      if least > most { fail :reversed_range }
      if most - least >= max_range_sizes { fail :too_many_sizes }
    }
    :box(gears) => {
      check_teeth(gears)
      if gears.size > max_box_gears { fail :too_many_gears }
      if gears.size < 2 * stages { fail :too_few_gears }
    }
  }
}

fn check_teeth(gears: [Int]) fails InvalidRequest {
  if gears.first_where(teeth => teeth < 1 or teeth > max_teeth) is some(teeth) {
    fail :tooth_count(teeth)
  }
}

// There are enough gears to use all of these at once.
pub spec fn Gears.supply(self, used: [Int]) -> Bool {
  every teeth in used {
    match self {
      :range(least, most) => least <= teeth <= most
      :box(gears) => used.count_of(teeth) <= gears.count_of(teeth)
    }
  }
}

pub fn Gears.can_supply(self, used: [Int]) -> Bool {
  claim result == @supply(used)

  match self {
    :range(least, most) => used.all(teeth => least <= teeth <= most)
    :box(gears) =>
      used.all(teeth => used.count(gear => gear == teeth) <= gears.count(gear => gear == teeth))
  }
}

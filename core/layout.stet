// The rules for the best train, in the terms that claims use. Nothing here is built into a program,
// and the rules share no code with the search.
part proofs/layout

import ./catalog { Catalog }
import ./gears { Gears }
import ./group { Group, has_group }
import ./pair { Pair }
import ./pairing { Pairing }

// The teeth of a train's gears.
pub spec data Layout { drivers: List<Int>, driven: List<Int> }

spec fn product(gears: [Int]) -> Int {
  first = gears.first() else return 1
  first * product(gears[1..])
}

pub spec fn Layout.ratio(self) -> Pair { Pair { top: product(@drivers), bottom: product(@driven) } }

// Each side is in rising order, since the order of a side changes nothing else about a train.
pub spec fn Layout.is_built_from(self, gears: Gears, stages: Int) -> Bool {
  @drivers.size == stages
    and @driven.size == stages
    and (every at in 1..stages {
      @drivers[at - 1] <= @drivers[at] and @driven[at - 1] <= @driven[at]
    })
    and gears.supply(@drivers + @driven)
}

// The first gear that differs is smaller.
spec fn are_smaller(gears: [Int], others: [Int]) -> Bool {
  any at in 0..min(gears.size, others.size) {
    gears[..at] == others[..at] and gears[at] < others[at]
  }
}

spec fn Layout.wins_tie(self, other: Layout) -> Bool {
  teeth = @drivers.sum() + @driven.sum()
  other_teeth = other.drivers.sum() + other.driven.sum()
  if teeth != other_teeth { return teeth < other_teeth }
  if @ratio().gap_to(other.ratio()) != 0 { return @ratio().gap_to(other.ratio()) > 0 }
  if @drivers != other.drivers { return are_smaller(@drivers, other.drivers) }
  are_smaller(@driven, other.driven)
}

spec fn Layout.beats(self, other: Layout, value: Pair) -> Bool {
  opaque
  @ratio().is_closer(other.ratio(), value)
    or (@wins_tie(other) and not other.ratio().is_closer(@ratio(), value))
}

// The train can be built, and no other that can is closer to the value or wins the tie.
pub spec fn Layout.is_best(self, gears: Gears, stages: Int, value: Pair) -> Bool {
  opaque
  @is_built_from(gears, stages) and every other: Layout {
    if other.is_built_from(gears, stages) { not other.beats(self, value) }
  }
}

pub spec fn Layout.of(pairing: Pairing) -> Layout {
  Layout { drivers: pairing.drivers.listed(), driven: pairing.driven.listed() }
}

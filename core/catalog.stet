// Finds the trains that are nearest a value, without trying every one.
import ./gears { Gears }
import ./group { Group, all_groups, are_complete, are_in_order }
import ./pair { Pair }
import ./pairing {
  Cut, Pairing, Side, better_is_transitive, farther_out, later_group, later_mate,
  later_mate_is_no_better,
}
import ./point { Point }

// Every train that can be built is a pair of these groups.
pub type Catalog {
  pub readonly gears: Gears,
  pub readonly stages: ProofOnly<Int>,
  groups: List<Group>,
}
  claim are_complete(@groups, @gears, @stages) and are_in_order(@groups)

// The best trains on each side of a value. One is none if the value is out of reach that way.
pub data Neighbors { below: Pairing?, above: Pairing? }

pub spec fn Catalog.has(self, pairing: Pairing) -> Bool { pairing.fits(@gears, @stages) }

pub spec fn Catalog.has_best(self, best: Pairing, value: Pair) -> Bool {
  @has(best) and every other: Pairing {
    if @has(other) { not other.is_better(best, value) }
  }
}

pub spec fn Catalog.has_closer(self, pairing: Pairing, value: Pair) -> Bool {
  any rival: Pairing {
    @has(rival) and rival.value().is_closer(pairing.value(), value)
  }
}

// One train is the best for a value between the ends, and another is closer to a second value.
pub spec fn Catalog.has_no_best_between(self, low: Pair, high: Pair) -> Bool {
  any best: Pairing, a: Pair, b: Pair {
    a.is_between(low, high)
      and b.is_between(low, high)
      and @has_best(best, a)
      and @has_closer(best, b)
  }
}

// Every other train is farther out than one of the two, or has its ratio and doesn't win the tie.
pub spec fn Catalog.is_split_by(self, neighbors: Neighbors) -> Bool {
  (neighbors.below is not some(below) or @has(below))
    and (neighbors.above is not some(above) or @has(above))
    and every other: Pairing {
      if @has(other) {
        Side.below.ranks_first(neighbors.below, other)
          or Side.above.ranks_first(neighbors.above, other)
      }
    }
}

pub spec fn Neighbors.are_around(self, value: Pair) -> Bool {
  (@below is not some(below) or below.value().gap_to(value) >= 0)
    and (@above is not some(above) or above.value().gap_to(value) <= 0)
}

pub fn Catalog.new(take gears: Gears, stages: Int) -> Catalog {
  proved require 1 <= stages <= 3
  claim result.gears == old gears and result.stages == stages

  Catalog { groups: all_groups(gears, stages), gears, stages: proof_only(stages) }
}

pub fn Catalog.neighbors(self, value: Point) -> Neighbors {
  proved require value.value().bottom > 0
  claim @is_split_by(result) and result.are_around(value.value())

  cut = Cut.at(value)
  Neighbors { below: @nearest(cut, :below), above: @nearest(cut, :above) }
}

// Tries each group with its best mate. A larger group needs a larger mate to keep the ratio on this
// side, so one pass finds them all.
fn Catalog.nearest(self, cut: Cut, side: Side) -> Pairing? {
  claim if result is some(best) { @has(best) and cut.side_of(best) == side }
  claim every other: Pairing {
    if @has(other) and cut.side_of(other) == side { side.ranks_first(result, other) }
  }

  var leader: Pairing? = none
  var start: Size = 0
  for at, fixed in @groups {
    invariant every later in at..@groups.size {
      every k in 0..start { cut.side_of(side.pair(@groups[later], @groups[k])) != side }
    }

    invariant every done in 0..at {
      every k in 0..@groups.size {
        other = side.pair(@groups[done], @groups[k])
        if @has(other) and cut.side_of(other) == side { side.ranks_first(leader, other) }
      }
    }

    start = @first_mate(cut, side, fixed, start)
    prove every later in at..@groups.size {
      every k in 0..start { cut.side_of(side.pair(@groups[later], @groups[k])) != side }
    } by {
      later_group(cut, side, fixed, @groups[later], @groups[k])
    }

    leader = @challenge(leader, side, fixed, start)
  }

  leader
}

// Returns the position of the first mate that puts the ratio on this side.
fn Catalog.first_mate(self, cut: Cut, side: Side, fixed: Group, start: Size) -> Size {
  proved require start <= @groups.size
    and every k in 0..start { cut.side_of(side.pair(fixed, @groups[k])) != side }
  claim result <= @groups.size
  claim every k in 0..@groups.size {
    (cut.side_of(side.pair(fixed, @groups[k])) == side) == (k >= result)
  }

  var at = start
  while at < @groups.size and cut.side_of(side.pair(fixed, @groups[at])) != side { at += 1 }

  prove every k in at..@groups.size { cut.side_of(side.pair(fixed, @groups[k])) == side } by {
    later_mate(cut, side, fixed, @groups[at], @groups[k])
  }

  at
}

// Pairs the group with the first mate from `start` that there are still gears for, and returns the
// better of that train and the leader.
fn Catalog.challenge(self, leader: Pairing?, side: Side, fixed: Group, start: Size) -> Pairing? {
  proved require start <= @groups.size and fixed.size() == @stages
  claim result == leader
    or (result is some(best)
      and @has(best)
      and any k in start..@groups.size { best == side.pair(fixed, @groups[k]) })
  claim every other: Pairing {
    if side.ranks_first(leader, other) { side.ranks_first(result, other) }
  }

  claim every k in start..@groups.size {
    other = side.pair(fixed, @groups[k])
    if @has(other) { side.ranks_first(result, other) }
  }

  for at in start..@groups.size {
    invariant every k in start..at { not @has(side.pair(fixed, @groups[k])) }

    candidate = side.pair(fixed, @groups[at])
    prove every k in at..@groups.size {
      not side.prefers(side.pair(fixed, @groups[k]), candidate)
    } by {
      later_mate_is_no_better(side, fixed, @groups[at], @groups[k])
    }

    if leader is some(best) and not side.prefers(candidate, best) { return leader }
    if @gears.can_supply(candidate.gears()) { return candidate }
  }

  leader
}

pub fn Neighbors.surround(self, value: Point) -> Bool {
  claim result == @are_around(value.value())

  if @below is some(below) and below.point().gap_to(value).sign() < 0 { return false }
  if @above is some(above) and above.point().gap_to(value).sign() > 0 { return false }
  true
}

pub fn Neighbors.closest(self, value: Point) -> Pairing {
  claim @below == result or @above == result
  claim if @below is some(below) { not below.is_better(result, value.value()) }
  claim if @above is some(above) { not above.is_better(result, value.value()) }

  below = @below else return (@above else panic("a request that's allowed has a train"))
  if @above is some(above) and above.beats(below, value) { above } else { below }
}

pub proof fn neighbors_decide(catalog: Catalog, neighbors: Neighbors, best: Pairing, value: Pair) {
  require catalog.is_split_by(neighbors), neighbors.are_around(value), value.bottom > 0
  require neighbors.below == best or neighbors.above == best
  require if neighbors.below is some(below) { not below.is_better(best, value) }
  require if neighbors.above is some(above) { not above.is_better(best, value) }
  claim catalog.has_best(best, value)

  prove every other: Pairing {
    if catalog.has(other) { not other.is_better(best, value) }
  } by {
    if neighbors.below is some(below) and not Side.below.prefers(other, below) {
      farther_out(:below, below, other, value)
      better_is_transitive(best, below, other, value)
    } else if neighbors.above is some(above) {
      farther_out(:above, above, other, value)
      better_is_transitive(best, above, other, value)
    }
  }
}

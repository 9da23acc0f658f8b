// Why the search's comparisons put trains in order.
part of pairing

// The ratio is on the same side of the value as of the near one, or is the near one.
spec fn keeps_side(near: Pair, ratio: Pair, value: Pair) -> Bool {
  (ratio.gap_to(value) >= 0)
    == if ratio.gap_to(near) == 0 { near.gap_to(value) >= 0 } else { ratio.gap_to(near) > 0 }
}

proof fn nothing_is_between(near: Pair, ratio: Pair, value: Pair) {
  require near.bottom > 0, ratio.bottom > 0, value.bottom > 0, not ratio.is_closer(near, value)
  claim keeps_side(near, ratio, value)
}

proof fn distances_differ_by_gap(a: Pair, b: Pair, value: Pair) {
  claim a.gap_to(value) * b.bottom - b.gap_to(value) * a.bottom == value.bottom * a.gap_to(b)
}

proof fn ratios_are_in_order(a: Pairing, b: Pairing, c: Pairing) {
  claim if a.gap_to(b) >= 0 and b.gap_to(c) >= 0 {
    a.gap_to(c) >= 0 and (a.gap_to(c) == 0) == (a.gap_to(b) == 0 and b.gap_to(c) == 0)
  }
}

proof fn ties_are_in_order(a: Pairing, b: Pairing, c: Pairing) {
  claim if not b.wins_tie(a) and not c.wins_tie(b) { not c.wins_tie(a) }

  ratios_are_in_order(a, b, c)
}

pub proof fn later_mate_is_no_better(side: Side, fixed: Group, early: Group, late: Group) {
  require early.is_no_later(late)
  claim not side.prefers(side.pair(fixed, late), side.pair(fixed, early))
}

// A later mate keeps a train on its side.
pub proof fn later_mate(cut: Cut, side: Side, fixed: Group, early: Group, late: Group) {
  require early.is_no_later(late)
  claim if cut.side_of(side.pair(fixed, early)) == side {
    cut.side_of(side.pair(fixed, late)) == side
  }
}

// A mate that's too small for one group is too small for those after it.
pub proof fn later_group(cut: Cut, side: Side, early: Group, late: Group, mate: Group) {
  require early.is_no_later(late), cut.side_of(side.pair(early, mate)) != side
  claim cut.side_of(side.pair(late, mate)) != side
}

// A train that a side doesn't prefer is no better for a value that the leader is on that side of.
pub proof fn farther_out(side: Side, leader: Pairing, other: Pairing, value: Pair) {
  spec gap = leader.value().gap_to(value)

  require value.bottom > 0, not side.prefers(other, leader)
  require if side is :below { gap >= 0 } else { gap <= 0 }

  claim not other.is_better(leader, value)

  distances_differ_by_gap(other.value(), leader.value(), value)
}

pub proof fn better_is_transitive(a: Pairing, b: Pairing, c: Pairing, value: Pair) {
  require not b.is_better(a, value), not c.is_better(b, value)
  claim not c.is_better(a, value)

  ties_are_in_order(a, b, c)
}

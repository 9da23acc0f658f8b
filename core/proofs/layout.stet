// Why the search's best train is the best by the rules.
part of layout

proof fn group_agrees(group: Group) {
  claim group.listed().size == group.size()
  claim product(group.listed()) == group.product and group.listed().sum() == group.total_teeth()
  claim every at in 1..group.size() { group.listed()[at - 1] <= group.listed()[at] }

  prove product(group.listed()) == group.product by { unfold product(group.listed()) 4 }
}

proof fn order_agrees(a: Group, b: Group) {
  require a.size() == b.size()
  claim (a.listed() == b.listed()) == (a == b)
  claim are_smaller(a.listed(), b.listed()) == (a.gear_order() < b.gear_order())
}

pub proof fn pairing_agrees(pairing: Pairing, gears: Gears, stages: Int) {
  claim Layout.of(pairing).ratio() == pairing.value()
  claim Layout.of(pairing).is_built_from(gears, stages) == pairing.fits(gears, stages)

  group_agrees(pairing.drivers)
  group_agrees(pairing.driven)
}

proof fn better_agrees(catalog: Catalog, a: Pairing, b: Pairing, value: Pair) {
  require catalog.has(a), catalog.has(b)
  claim Layout.of(a).beats(Layout.of(b), value) == a.is_better(b, value)

  group_agrees(a.drivers)
  group_agrees(a.driven)
  group_agrees(b.drivers)
  group_agrees(b.driven)
  order_agrees(a.drivers, b.drivers)
  order_agrees(a.driven, b.driven)
  prove Layout.of(a).wins_tie(Layout.of(b)) == a.wins_tie(b)
}

// The search can stand for any train that can be built.
proof fn has_pairing(layout: Layout, gears: Gears, stages: Int) {
  require gears.are_valid_for(stages), layout.is_built_from(gears, stages)
  claim any pairing: Pairing { Layout.of(pairing) == layout }

  has_group(layout.drivers)
  has_group(layout.driven)
  prove every drivers: Group, driven: Group {
    if drivers.listed() == layout.drivers and driven.listed() == layout.driven {
      Layout.of(Pairing { drivers, driven }) == layout
    }
  }
}

pub proof fn best_agrees(catalog: Catalog, best: Pairing, value: Pair) {
  spec (gears, stages) = (catalog.gears, catalog.stages)

  require gears.are_valid_for(stages), catalog.has(best)

  claim Layout.of(best).is_best(gears, stages, value) == catalog.has_best(best, value)

  pairing_agrees(best, gears, stages)
  prove every rival: Pairing {
    Layout.of(rival).is_built_from(gears, stages) == catalog.has(rival)
  }

  prove every rival: Pairing {
    if catalog.has(rival) {
      Layout.of(rival).beats(Layout.of(best), value) == rival.is_better(best, value)
    }
  } by {
    better_agrees(catalog, rival, best, value)
  }

  prove every other: Layout {
    if other.is_built_from(gears, stages) {
      any rival: Pairing { Layout.of(rival) == other }
    }
  } by {
    has_pairing(other, gears, stages)
  }
}

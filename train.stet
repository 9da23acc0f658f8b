// The gear trains that users see.
import ./bounds { Bounds }
import ./core/gears { Gears }
import ./core/layout { Layout, best_agrees, pairing_agrees }
import ./core/pair { Pair }
import ./core/pairing { Pairing }
import ./core/search { Search, best_for_same_value }
import ./ratio { Ratio }

// The teeth of two gears that mesh.
pub data Stage { driver: Int, driven: Int }

pub Stage is Shown {
  fn text(self) -> Text { "{@driver}/{@driven}" }
}

// The drivers and the driven gears are each in rising order. `error` bounds the ratio minus the
// true value, and is never `:unbounded`.
pub data Train { stages: List<Stage>, ratio: Ratio, error: Bounds }

pub Train is Shown {
  fn text(self) -> Text {
    "{@stages.map(stage => stage.text()).join(" x ")} = {@ratio}"
  }
}

internal spec fn Train.layout(self) -> Layout {
  Layout { drivers: @stages.map(stage => stage.driver), driven: @stages.map(stage => stage.driven) }
}

// It can be built from the gears, and its ratio is theirs.
internal spec fn Train.is_built_from(self, gears: Gears, stages: Int) -> Bool {
  @layout().is_built_from(gears, stages) and @ratio.value().gap_to(@layout().ratio()) == 0
}

// It's the best train for this value, and the bounds on its error are true.
internal spec fn Train.is_right_for(self, value: Pair, gears: Gears, stages: Int) -> Bool {
  @layout().is_best(gears, stages, value) and @error.holds(@ratio.value().minus(value))
}

// The train that's best for one value within the bounds isn't the best for another.
internal spec fn leave_train_open(bounds: Bounds, gears: Gears, stages: Int) -> Bool {
  any layout: Layout, a: Pair, b: Pair {
    bounds.holds(a)
      and bounds.holds(b)
      and layout.is_best(gears, stages, a)
      and not layout.is_best(gears, stages, b)
  }
}

// Returns the best train for a value within the bounds, if they settle both it and its error.
internal fn Train.best(edit search: Search, bounds: Bounds, must_be_exact: Bool) -> Train? {
  spec gears = old search.catalog.gears
  spec stages = old search.catalog.stages
  proved require bounds.are_in_order() and search.catalog.gears.are_valid_for(search.catalog.stages)
  claim search.catalog == old search.catalog
  claim if result is none and bounds.are_tight(must_be_exact) {
    leave_train_open(bounds, gears, stages)
  }

  claim if result is some(train) {
    bounds is not :unbounded
      and train.is_built_from(gears, stages)
      and train.error.are_tight(must_be_exact)
  }

  claim if result is some(train) {
    every value: Pair {
      if bounds.holds(value) { train.is_right_for(value, gears, stages) }
    }
  }

  if not bounds.settle_error(must_be_exact) { return none }
  pairing = best_pairing(edit search, bounds) else {
    prove every best: Pairing, value: Pair {
      if search.catalog.has(best) {
        Layout.of(best).is_best(gears, stages, value) == search.catalog.has_best(best, value)
      }
    } by {
      best_agrees(search.catalog, best, value)
    }

    return none
  }

  proof pairing_agrees(pairing, gears, stages)
  ratio = Ratio.reduce(pairing.point()) else panic("every gear has a tooth")
  Train { stages: stages_of(pairing), ratio, error: bounds.subtracted_from(ratio) }
}

fn best_pairing(edit search: Search, bounds: Bounds) -> Pairing? {
  proved require bounds.are_in_order()
  claim search.catalog == old search.catalog
  claim if result is none and bounds is not :unbounded {
    any best: Pairing, a: Pair, b: Pair {
      bounds.holds(a)
        and bounds.holds(b)
        and search.catalog.has_best(best, a)
        and not search.catalog.has_best(best, b)
    }
  }

  claim if result is some(best) {
    search.catalog.has(best) and every value: Pair {
      if bounds.holds(value) { search.catalog.has_best(best, value) }
    }
  }

  match bounds {
    :exactly(exact) => {
      best = search.closest(exact.point())
      prove every value: Pair {
        if bounds.holds(value) { search.catalog.has_best(best, value) }
      } by {
        best_for_same_value(search.catalog, best, exact.value(), value)
      }

      best
    }
    :between(low, high) => search.closest_between(low.point(), high.point())
    :unbounded => none
  }
}

fn stages_of(pairing: Pairing) -> List<Stage> {
  proved require pairing.drivers.size() == pairing.driven.size()
  claim result.map(stage => stage.driver) == pairing.drivers.listed()
  claim result.map(stage => stage.driven) == pairing.driven.listed()

  (drivers, driven) = (pairing.drivers.gears(), pairing.driven.gears())
  List.filled_by(drivers.size, at => Stage { driver: drivers[at], driven: driven[at] })
}

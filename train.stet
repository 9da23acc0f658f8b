// The gear trains that users see.
import ./bounds { Bounds }
import ./core/pairing { Pairing }
import ./core/search { Search }
import ./ratio { Ratio }

// The teeth of two gears that mesh.
pub data Stage { driver: Int, driven: Int }

pub Stage is Shown {
  fn text(self) -> Text { "{@driver}/{@driven}" }
}

// The drivers and the driven gears are each in rising order. `error` bounds the ratio minus the
// true value, and is never `:unbounded`.
pub data Train { stages: List<Stage>, ratio: Ratio, error: Bounds }

pub Train is Shown {
  fn text(self) -> Text {
    "{@stages.map(stage => stage.text()).join(" x ")} = {@ratio}"
  }
}

// Returns the best train for a value within the bounds, if they settle both it and its error.
internal fn Train.best(edit search: Search, bounds: Bounds, must_be_exact: Bool) -> Train? {
  proved require bounds.are_in_order()

  pairing = match bounds {
    :exactly(exact) => search.closest(exact.point())
    :between(low, high) => {
      if must_be_exact or not are_close(low, high) { return none }
      try search.closest_between(low.point(), high.point())
    }
    :unbounded => return none
  }

  ratio = Ratio.reduce(pairing.point()) else panic("every gear has a tooth")
  Train { stages: stages_of(pairing), ratio, error: bounds.subtracted_from(ratio) }
}

// Returns true if the ends are at most 1/10^15 apart.
fn are_close(low: Ratio, high: Ratio) -> Bool {
  width = high.point().sub(low.point())
  width.top.mul_int(1_000_000_000_000_000).compare(width.bottom) <= 0
}

fn stages_of(pairing: Pairing) -> List<Stage> {
  (drivers, driven) = (pairing.drivers.gears(), pairing.driven.gears())
  List.filled_by(drivers.size, at => Stage { driver: drivers[at], driven: driven[at] })
}

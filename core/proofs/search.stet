// Why the ends of some bounds decide the best train for all the values between them.
part of search

proof fn best_between(
  catalog: Catalog,
  best: Pairing,
  low: Pair,
  known: Pair,
  value: Pair,
  high: Pair,
) {
  require low.bottom > 0, high.bottom > 0, known.is_between(low, high), value.is_between(low, high)
  require catalog.has_best(best, known)
  require not catalog.has_closer(best, low), not catalog.has_closer(best, high)
  claim catalog.has_best(best, value)

  prove every rival: Pairing {
    if catalog.has(rival) { not rival.is_better(best, value) }
  } by {
    farther_inside(best.value(), rival.value(), low, known, high)
    farther_inside(best.value(), rival.value(), low, value, high)
  }
}

proof fn beaten_between(catalog: Catalog, best: Pairing, low: Pair, known: Pair, high: Pair) {
  require low.bottom > 0, high.bottom > 0, known.is_between(low, high)
  require catalog.has_best(best, known)
  require catalog.has_closer(best, low) or catalog.has_closer(best, high)
  claim catalog.has_no_best_between(low, high)

  prove every rival: Pairing {
    if catalog.has(rival)
        and (rival.value().is_closer(best.value(), low)
          or rival.value().is_closer(best.value(), high)) {
      catalog.has_no_best_between(low, high)
    }
  } by {
    closer_inside(best.value(), rival.value(), low, known, high)
  }
}

pub proof fn best_for_same_value(catalog: Catalog, best: Pairing, value: Pair, same: Pair) {
  require catalog.has_best(best, value), value.bottom > 0, same.bottom > 0, value.gap_to(same) == 0
  claim catalog.has_best(best, same)

  prove every rival: Pairing {
    if catalog.has(rival) { not rival.is_better(best, same) }
  } by {
    as_close_to_same_value(rival.value(), best.value(), value, same)
  }
}

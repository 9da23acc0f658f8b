// Finds the best train for a value that's known exactly, or only by its bounds.
part proofs/search

import ./catalog { Catalog, Neighbors, neighbors_decide }
import ./closest { as_close_to_same_value, closer_inside, farther_inside, is_closer }
import ./gears { Gears }
import ./pair { Pair }
import ./pairing { Pairing }
import ./point { Point }

// A pass through the catalog is slow, and bounds that close in on a tie stay between the same two
// trains, so the latest two are kept.
pub type Search { pub readonly catalog: Catalog, latest: Neighbors? }
  claim if @latest is some(neighbors) { @catalog.is_split_by(neighbors) }

pub fn Search.new(take gears: Gears, stages: Int) -> Search {
  proved require 1 <= stages <= 3
  claim result.catalog.gears == old gears and result.catalog.stages == stages

  Search { catalog: Catalog.new(gears, stages), latest: none }
}

pub fn Search.closest(edit self, value: Point) -> Pairing {
  proved require value.value().bottom > 0
  claim @catalog == old @catalog and @catalog.has_best(result, value.value())

  neighbors = if @latest is some(kept) and kept.surround(value) {
    kept
  } else {
    @catalog.neighbors(value)
  }

  @latest = neighbors
  best = neighbors.closest(value)
  proof neighbors_decide(@catalog, neighbors, best, value.value())
  best
}

// Returns the train that's best for every value between the ends, or none if they don't share one.
// The ends are left out, so another train may tie with it there.
pub fn Search.closest_between(edit self, low: Point, high: Point) -> Pairing? {
  spec from = low.value()
  spec to = high.value()
  proved require from.bottom > 0 and to.bottom > 0 and from.gap_to(to) > 0
  claim @catalog == old @catalog
  claim if result is some(best) {
    @catalog.has(best) and every value: Pair {
      if value.is_between(from, to) { @catalog.has_best(best, value) }
    }
  }

  claim if result is none { @catalog.has_no_best_between(from, to) }

  inside = low.mediant(high)
  best = @closest(inside)
  prove inside.value().is_between(from, to)
  if @is_beaten(best, low) or @is_beaten(best, high) {
    proof beaten_between(@catalog, best, from, inside.value(), to)
    return none
  }

  prove every value: Pair {
    if value.is_between(from, to) { @catalog.has_best(best, value) }
  } by {
    best_between(@catalog, best, from, inside.value(), value, to)
  }

  best
}

fn Search.is_beaten(edit self, candidate: Pairing, value: Point) -> Bool {
  proved require value.value().bottom > 0
  claim @catalog == old @catalog and result == @catalog.has_closer(candidate, value.value())

  is_closer(@closest(value).point(), candidate.point(), value)
}

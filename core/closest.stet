// Finds the fraction that's closest to another, among those with a small enough top and bottom.
import big { Integer }
import ./convergents { Convergents }
import ./point { Point, scale_and_add }
import ./range { Range }

pub type Limit = Int where it >= 1

// The limit on the top ignores its sign.
pub data Limits { top: Limit?, bottom: Limit }

// A tie goes to the smaller bottom, and then to the one nearer zero. The value's bottom has to be
// positive.
pub fn closest(value: Point, limits: Limits) -> Point {
  size = Point { top: value.top.abs(), bottom: value.bottom }
  best = closest_to_size(size, limits)
  if value.top.negative { Point { top: best.top.neg(), bottom: best.bottom } } else { best }
}

// Returns the fraction that's closest to every value between the ends, or none if they don't share
// one. The ends are left out, so another fraction may tie with it there.
pub fn closest_between(low: Point, high: Point, limits: Limits) -> Point? {
  best = closest(low.mediant(high), limits)
  if is_beaten(best, low, limits) or is_beaten(best, high, limits) { none } else { best }
}

fn is_beaten(candidate: Point, value: Point, limits: Limits) -> Bool {
  is_closer(closest(value, limits), candidate, value)
}

fn closest_to_size(size: Point, limits: Limits) -> Point {
  var tail = Range.exactly(size), given = Convergents.new()
  while tail.take_term() is some(term) {
    if largest_term(given, limits) is some(largest) and largest.compare(term) < 0 {
      // These two are on opposite sides of the value, and nothing between them is small enough.
      other = scale_and_add(largest, given.latest, given.previous)
      return if is_closer(other, given.latest, size) { other } else { given.latest }
    }

    given.push(term)
  }

  given.latest
}

// Returns the largest next term whose ratio is within the limits, or none if any would do.
fn largest_term(given: Convergents, limits: Limits) -> Integer? {
  by_bottom = times_within(limits.bottom, given.latest.bottom, given.previous.bottom)
  top_limit = limits.top else return by_bottom
  by_top = times_within(top_limit, given.latest.top, given.previous.top) else return by_bottom
  if by_bottom is some(times) and times.compare(by_top) < 0 { times } else { by_top }
}

// Returns how many times `step` can be added to `start` within the limit, or none if it's zero.
fn times_within(limit: Limit, step: Integer, start: Integer) -> Integer? {
  Integer.from_int(limit).sub(start).div_rem_floor(step)?.quotient
}

// Either candidate may be infinite, and is then the farther one.
fn is_closer(a: Point, b: Point, target: Point) -> Bool {
  a.gap_to(target).abs().mul(b.bottom).compare(b.gap_to(target).abs().mul(a.bottom)) < 0
}

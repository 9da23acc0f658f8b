// The terms that a number has given, folded into the last two ratios that they make.
import big { Integer }
import ./pair { Pair }
import ./point { Point, blend, scale_and_add }

// `latest` is infinite until there's a term. An odd number of terms reverse the order of tails, so
// that a larger one gives a smaller number.
pub type Convergents {
  pub readonly latest: Point,
  pub readonly previous: Point,
  pub readonly reverse_order: Bool,
}
  // So different tails give different numbers.
  claim @latest.value().gap_to(@previous.value()) == if @reverse_order { 1 } else { -1 }

// The value of the whole number, if this tail follows the terms so far.
pub spec fn Convergents.value_with(self, tail: Pair) -> Pair {
  tail.blend(@latest.value(), @previous.value())
}

// Either there's no term yet, or the tail is above 1, as it is after a true term.
pub spec fn Convergents.can_lead_to(self, tail: Pair) -> Bool {
  if @latest.value().bottom == 0 {
    @latest.value().top == 1 and @previous.value() == Pair { top: 0, bottom: 1 }
  } else {
    @latest.value().bottom > 0 and @previous.value().bottom >= 0 and tail.top > tail.bottom
  }
}

// These are the earlier convergents, with one more term.
pub spec fn Convergents.extend(self, earlier: Convergents, term: Int) -> Bool {
  @latest.value() == earlier.value_with(Pair { top: term, bottom: 1 })
    and @previous.value() == earlier.latest.value()
}

pub fn Convergents.new() -> Convergents {
  claim result.latest.value().bottom == 0
  claim every tail: Pair { result.value_with(tail) == tail and result.can_lead_to(tail) }

  Convergents { latest: Point.infinity(), previous: Point.of(0, 1), reverse_order: false }
}

pub fn Convergents.push(edit self, term: Integer) {
  claim @extend(old self, term.value())
  claim every tail: Pair {
    if (old self).can_lead_to(tail) and tail.has_floor(term.value()) {
      @latest.value().bottom > 0 and @can_lead_to(tail.after(term.value()))
    }
  }

  claim every tail: Pair {
    @value_with(tail.after(term.value())) == (old self).value_with(tail)
  }

  self = Convergents {
    latest: scale_and_add(term, @latest, @previous),
    previous: @latest,
    reverse_order: not @reverse_order,
  }
}

// Returns the value of the whole number, if this tail follows the terms so far.
pub fn Convergents.with_tail(self, tail: Point) -> Point {
  claim result.value() == @value_with(tail.value())

  blend(tail, @latest, @previous)
}

// A true term makes the gap to the value smaller, and the bottom no smaller.
pub proof fn term_improves(before: Convergents, after: Convergents, tail: Pair, term: Int) {
  spec (old_ratio, new_ratio) = (before.latest.value(), after.latest.value())

  require before.can_lead_to(tail), tail.has_floor(term), after.extend(before, term)

  claim if old_ratio.bottom != 0 { new_ratio.is_closer(old_ratio, before.value_with(tail)) }

  if old_ratio.bottom != 0 {
    (value, unit) = (before.value_with(tail), old_ratio.gap_to(before.previous.value()))
    remainder = tail.after(term).bottom
    prove old_ratio.gap_to(value).abs() == tail.bottom
      and new_ratio.gap_to(value).abs() == remainder
    prove new_ratio.bottom >= old_ratio.bottom
  }
}

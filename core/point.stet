// The fractions that the arithmetic works with. They aren't reduced, and they can be infinite.
import big { Integer }

// Stands for top / bottom. 1/0 is infinity, which is what's left of a number after its last term.
pub data Point { top: Integer, bottom: Integer }

pub fn Point.is_finite(self) -> Bool { not @bottom.is_zero() }

// Returns the top of `other - self`. It's positive if other is larger, unless a bottom is negative.
pub fn Point.gap_to(self, other: Point) -> Integer {
  other.top.mul(@bottom).sub(@top.mul(other.bottom))
}

// Finds the best small ratio for √2 + 1/3. This is README.md's first example.
import ../confrac { Number }

fn main() {
  wanted = Number.sqrt(2).add(Number.ratio(1, 3))
  best = wanted.best_ratio(max_denominator: 127, max_numerator: 127)
  Console.print("{best}, which is {best.to_decimal(places: 6)}")
}

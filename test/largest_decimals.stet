// Checks every digit of a very large ratio's decimals, to the most places.
import big { Integer }
import confrac { Bounds, Ratio }

data WrongAnswer {}

const whole_digits = 100_000

fn main() {
  ratio = Ratio.from_big(Integer.from_int(10).pow(whole_digits).mul_int(-2), Integer.from_int(3))
  start = Clock.monotonic()
  (nearest, bounds) = (ratio.to_decimal(1000), Bounds.exactly(ratio).to_decimal(1000))
  Console.print("{whole_digits} digits and 1000 places, in {Clock.monotonic() - start}")

  sixes = "-{"6".repeat(whole_digits)}.{"6".repeat(999)}"
  if nearest != "{sixes}7" or bounds != "between {sixes}7 and {sixes}6" { fail WrongAnswer {} }
}

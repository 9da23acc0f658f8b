// Checks every digit of a very large ratio's decimals, to the most places.
import big { Integer }
import confrac { Bounds, Ratio }
import /tests/support/script { Timer, check }

const whole_digits = 100_000

fn main() {
  ratio = Ratio.from_big(Integer.from_int(10).pow(whole_digits).mul_int(-2), Integer.from_int(3))
  timer = Timer.start()
  (nearest, bounds) = (ratio.to_decimal(1000), Bounds.exactly(ratio).to_decimal(1000))
  timer.finish("{whole_digits} digits and 1000 places")

  sixes = "-{"6".repeat(whole_digits)}.{"6".repeat(999)}"
  check(nearest == "{sixes}7" and bounds == "between {sixes}7 and {sixes}6")
}

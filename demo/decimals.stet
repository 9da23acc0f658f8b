// Shows a train's ratio and error in decimals, to hold against the tolerance on a drawing.
import ../confrac { Number }

fn main() {
  wanted = Number.sqrt(2).add(Number.ratio(1, 3))
  train = wanted.best_train(stages: 3, gears: :range(12, 127))
  Console.print("{train}")
  Console.print("ratio: {train.ratio.to_decimal(places: 9)}")
  Console.print("error: {train.error.to_decimal(places: 15)}")
}

// Chooses a gear train from a range of sizes, and another from a lathe's box of gears.
import ../confrac { Number }

fn main() {
  // Two stages, from as many gears as it takes with 12 to 127 teeth.
  wanted = Number.sqrt(2).add(Number.ratio(1, 3))
  Console.print("{wanted.best_train(stages: 2, gears: :range(12, 127))}")

  // Three stages, from the gears that came with a lathe.
  owned: List<Int> = [20, 20, 25, 30, 35, 40, 45, 50, 55, 60, 65, 70, 75]
  train = Number.ratio(40, 127).best_train(stages: 3, gears: :box(owned))
  Console.print("{train}, with an error of {train.error}")
  for stage in train.stages { Console.print("  {stage.driver} drives {stage.driven}") }
}
